import test_tabs { BrowserTab, css, role }
import ../pages { column, go_to, on_card, open_empty, open_two_chains, to_download }
import ../rules/copies
import ../rules/lesson { Lesson }

with test_tabs

const first_list: Str = """
  Math; Fractions; 30; 60
  English; Greetings; 10 MB; 60 min
  Math; Decimals; 10; 60;;

  math; Percentages; 10,5; 60
  English; Numbers; 25; 60; ; https://example.org/numbers
  """

fn open_usual() -> BrowserTab {
  tab = open_two_chains()
  go_to(tab, "Board")
  tab
}

fn paste(tab: BrowserTab, text: Str) {
  tab.click(role(:button, "Paste a list"))
  tab.type("Your list", text)
}

fn told(tab: BrowserTab) -> Text { tab.texts(css(".verdict")).join(" ") }

fn bad_lines(tab: BrowserTab) -> List<Text> { tab.texts(css(".mistakes strong")) }

fn saved_lessons(tab: BrowserTab) -> List<Lesson> {
  board = copies.read_board(tab.stored(:unsent, "board") else "") else panic("it's saved")
  board.course.lessons
}

test "a list fills an empty board, changes nothing the second time, and one Undo takes it back" {
  (tab, text) = (open_empty(), first_list.replace(";", each(";", "\t")))
  paste(tab, text)
  expect told(tab) == "5 new, 0 changed, 0 unchanged." and saved_lessons(tab).is_empty()
  tab.click("Apply the list")
  expect column(tab, "wanted") == ["Fractions", "Greetings", "Decimals", "Percentages", "Numbers"]
  expect on_card(tab, "Percentages", ".facts span") == ["Math", "10.5 MB", "1 h"]
  expect saved_lessons(tab).map(it => it.needs) == [[], [], [1], [3], [2]]
  expect saved_lessons(tab)[4].link == "https://example.org/numbers"
  go_to(tab, "Download list")
  expect to_download(tab) == ["Fractions", "Greetings", "Decimals"]

  go_to(tab, "Board")
  paste(tab, text)
  expect told(tab) == "0 new, 0 changed, 5 unchanged. Nothing would change."
  expect tab.is_disabled("Apply the list")
  tab.click("Cancel")
  tab.click("Undo the last change")
  expect saved_lessons(tab).is_empty() and tab.is_disabled("Undo the last change")
}

test "every bad line is named with its reason, and the text stays to be corrected" {
  (tab, text) = (
    open_usual(),
    """
      Math; Ratios; 8; 40

      Math; Angles; 1,200; 40
      Math; Area; 8
      Math; Volume; 8; 40; Cubes
      Math; ratios; 9; 40
      Math; Maps; 8; 40; -; ftp://example.org/maps
      """,
  )
  before = saved_lessons(tab)
  paste(tab, text)
  expect told(tab) == "5 lines need correcting first."
  expect bad_lines(tab) == ["Line 3", "Line 4", "Line 5", "Line 6", "Line 7"]
  expect tab.texts(css(".mistakes p")) == [
    "The size has to be from 0.01 to 100000 MB, with two decimals at most.",
    "The minutes are missing.",
    "The earlier lesson “Cubes” isn't on your board or in the list.",
    "Line 1 is already this lesson.",
    "The link has to be a web address that begins with https:// or http://.",
  ]
  expect tab.is_disabled("Apply the list") and tab.value("Your list") == text
  expect saved_lessons(tab) == before

  tab.type("Your list", "Math; Fractions; 30; 60; Percentages")
  expect tab.texts(css(".mistakes p"))
    == ["It would need “Percentages”, and so the earlier lessons would go round in a circle."]
  tab.type("Your list", "Math; Ratios; 8; 40")
  expect bad_lines(tab).is_empty() and not tab.is_disabled("Apply the list")
}

test "a list isn't lost to a stray Escape or a reload, and an empty box just closes" {
  tab = open_usual()
  paste(tab, " \n")
  expect told(tab) == "" and tab.is_disabled("Apply the list")
  tab.press("escape")
  expect tab.count(css("dialog")) == 0

  paste(tab, "Art; Clay")
  tab.press("escape")
  tab.click("Keep typing")
  expect tab.value("Your list") == "Art; Clay"
  tab.reload()
  expect tab.browser_messages() == ["Leave site?"]
}

test "the box's own example can be pasted" {
  tab = open_empty()
  tab.click(role(:button, "Paste a list"))
  tab.type("Your list", tab.texts(css(".format code")).join("\n"))
  expect told(tab) == "3 new, 0 changed, 0 unchanged."
}
