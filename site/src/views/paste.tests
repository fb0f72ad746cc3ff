import test_tabs { BrowserTab, css, open_blank_tab, open_tab, role }
import ../pages {
  choose, choose_file, column, data_used, enter, fill_in, go_to, on_card, open_empty, open_pasted,
  open_two_chains, paste, saved_board, saved_text, space_field, to_download,
}

with test_tabs

const first_list: Str = """
  Math; Fractions; 30; 60
  English; Greetings; 10 MB; 60 min
  Math; Decimals; 10; 60;;

  math; Percentages; 10,5; 60
  English; Numbers; 25; 60; ; https://example.org/numbers
  """

fn open_usual() -> BrowserTab {
  tab = open_two_chains()
  go_to(tab, "Board")
  tab
}

fn rewrite(tab: BrowserTab, text: Str) {
  tab.type("Your list", "")
  tab.paste("Your list", text)
}

fn told(tab: BrowserTab) -> Text { tab.texts(css(".verdict")).join(" ") }

fn bad_lines(tab: BrowserTab) -> List<Text> { tab.texts(css(".mistakes strong")) }

test "a list fills an empty board, changes nothing the second time, and one Undo takes it back" {
  (tab, text) = (open_empty(), first_list.replace(";", each(";", "\t")))
  paste(tab, text)
  expect told(tab) == "5 new, 0 changed, 0 unchanged."
    and saved_board(tab).course.lessons.is_empty()
  tab.click("Apply the list")
  expect column(tab, "wanted") == ["Fractions", "Greetings", "Decimals", "Percentages", "Numbers"]
  expect on_card(tab, "Percentages", ".facts span") == ["Math", "10.5 MB", "1 h"]
  expect saved_board(tab).course.lessons.map(it => it.needs) == [[], [], [1], [3], [2]]
  expect saved_board(tab).course.lessons[4].link == "https://example.org/numbers"
  go_to(tab, "Download list")
  expect to_download(tab) == ["Fractions", "Greetings", "Decimals"]

  go_to(tab, "Board")
  paste(tab, text)
  expect told(tab) == "0 new, 0 changed, 5 unchanged. Nothing would change."
  expect tab.is_disabled("Apply the list")
  tab.click("Cancel")
  tab.click("Undo the last change")
  expect saved_board(tab).course.lessons.is_empty() and tab.is_disabled("Undo the last change")
}

test "a lesson that she knows already goes to Learned, with no file" {
  tab = open_empty()
  paste(tab, first_list)
  for title in ["Fractions", "Numbers", "Numbers"] { tab.click("I know this already: {title}") }

  // The tick stays with its lesson while the text is being corrected.
  rewrite(tab, "Art\n{first_list}")
  rewrite(tab, "\n{first_list}")
  expect tab.is_checked("I know this already: Fractions")
  tab.click("Apply the list")
  expect column(tab, "learned") == ["Fractions"]
    and saved_board(tab).course.lessons[0].status == :deleted
  go_to(tab, "Download list")
  expect to_download(tab) == ["Greetings", "Decimals", "Percentages"]
  expect tab.value(space_field) == "50" and data_used(tab).is_empty()
  go_to(tab, "Make room")
  expect not tab.is_visible("I deleted it: Fractions")
}

test "the preview says what each new lesson needs, and from which other subject" {
  (tab, text) = (
    open_usual(),
    """
      Science; Speed; 5; 30; Units + decimals
      Science; Units; 5; 30; -
      Science; Review; 1; 10; -
      Math; Review; 1; 10; Percentages
      Science; Test; 1; 10; Review
      """,
  )
  paste(tab, text)
  expect tab.texts(css(".added strong")) == ["Speed", "Units", "Review", "Review", "Test"]
  expect tab.texts(css(".added li:first-child .facts > *")) == ["Science", "5 MB", "30 min"]
  expect tab.texts(css(".added p")) == [
    "Needs “Units” and “Decimals” (Math)",
    "Needs nothing",
    "Needs nothing",
    "Needs “Percentages”",
    "Needs “Review”",
  ]

  rewrite(tab, "{text}\nEnglish; Quiz; 1; 10; Review")
  expect bad_lines(tab) == ["Line 6"]
    and tab.texts(css(".mistakes p"))
      == ["The earlier lesson “Review” could be either of two. Rename one of them."]
  rewrite(tab, text.replace("Units; 5; 30; -", "Units; 5; 30"))
  expect bad_lines(tab) == ["Line 1", "Line 2"]
}

test "a corrected list shows each change from old to new, and keeps her progress" {
  set_time_limit(120s)
  tab = open_two_chains()
  tab.click(role(:checkbox, "Fractions"))
  go_to(tab, "Board")
  tab.click("Start: Fractions")
  tab.click("50% done: Fractions")
  choose(tab, "Fractions", "Keep for reference")
  tab.press("escape")
  choose(tab, "Greetings", "Move to Learned")
  paste(tab, """
    MATH; fractions; 45; 80
    Math; Mixed numbers; 5; 60
    Math; Décimals; 12; 60
    English; Greetings; 99; 99
    English; Numbers; 25; 60
    """)

  expect told(tab) == "1 new, 2 changed, 2 unchanged."
  expect tab.texts(css(".kept li")) == ["“Fractions” keeps its 30 MB, though the list says 45 MB."]
  expect tab.texts(css(".changed strong, .changed p")) == [
    "Fractions",
    "Time: 1 h → 1 h 20 min",
    "Decimals",
    "Size: 10 MB → 12 MB",
    "Needs: “Fractions” → “Fractions” and “Mixed numbers”",
  ]

  tab.click("Apply the list")
  expect column(tab, "studying") == ["Fractions"]
  expect on_card(tab, "Fractions", ".facts span, .badge")
    == ["Math", "30 MB", "40 min left", "Reference"]
  expect on_card(tab, "Decimals", ".facts span, .needs")
    == ["Math", "12 MB", "1 h", "After “Fractions” and “Mixed numbers”"]
  expect on_card(tab, "Greetings", ".facts span") == ["English", "10 MB", "1 h"]
  expect column(tab, "wanted") == ["Decimals", "Percentages", "Numbers", "Mixed numbers"]
  go_to(tab, "Download list")
  expect tab.value(space_field) == "20" and data_used(tab) == ["30 MB used"]
  expect to_download(tab) == ["Mixed numbers", "Decimals"]
}

test "this trip's download keeps its size back in Wanted, and a dash takes no prerequisite away" {
  tab = open_two_chains()
  tab.click(role(:checkbox, "Greetings"))
  go_to(tab, "Board")
  choose(tab, "Greetings", "Move to Wanted")
  paste(tab, "English; Greetings; 40; 60\nMath; Decimals; 10; 60; -")
  expect told(tab) == "0 new, 0 changed, 2 unchanged. Nothing would change."
  expect tab.texts(css(".kept li")) == ["“Greetings” keeps its 10 MB, though the list says 40 MB."]
  tab.click("Cancel")
  expect on_card(tab, "Decimals", ".needs") == ["After “Fractions”"]
  go_to(tab, "Download list")
  expect data_used(tab) == ["10 MB used"]
}

test "the preview follows what another tab does to the board" {
  set_time_limit(120s)
  (tab, other) = (open_usual(), open_tab("/"))
  paste(tab, "Art; Clay; 1; 30\nArt; Dye; 1; 30; Numbers\nMath; Fractions; 45; 60; ; http://a.pe")
  for title in ["Clay", "Dye"] { tab.click("I know this already: {title}") }

  expect tab.texts(css(".changed p")) == ["Size: 30 MB → 45 MB", "Link: none → http://a.pe"]
  other.click("I have it: Fractions")
  other.click(role(:button, "Add a lesson"))
  fill_in(other, "clay", "Art", "1", "30")
  other.click("Save")
  expect told(tab) == "1 new, 1 changed, 1 unchanged." and tab.count(css(".kept li")) == 1

  choose(other, "Numbers", "Remove from the board")
  expect bad_lines(tab) == ["Line 2"] and tab.is_disabled("Apply the list")
  other.click("Undo the last change")
  tab.click("Apply the list")
  expect column(other, "learned") == ["Dye"] and column(other, "wanted").last() == "clay"
  expect on_card(other, "Fractions", ".facts span") == ["Math", "30 MB", "1 h"]
}

test "it's in Spanish too, and fits a small phone" {
  tab = open_blank_tab()
  tab.set_language("es-PE")
  tab.resize(320, 640)
  tab.visit("/")
  tab.click(role(:button, "Pegar una lista"))
  long = "W".repeat(60)
  tab.type(
    "Tu lista",
    "{long}; {long}; 1; 1; Fracciones\nLetras; El Qhapaq Nan (video); 1; 1; ; http://a.pe/{long}",
  )
  expect told(tab) == "1 nueva, 1 con cambios, 0 sin cambios."
  expect not tab.overflows_horizontally(css("dialog"))
  button = tab.bounding_box(role(:button, "Aplicar la lista"))
  expect button.y + button.height <= 640.0
  tab.type("Tu lista", "A; {long}; 1; 1; {long}s")
  expect bad_lines(tab) == ["Línea 1"] and not tab.overflows_horizontally(css("dialog"))
}

test "every bad line is named with its reason, and the text stays to be corrected" {
  (tab, text) = (
    open_usual(),
    """
      Math; Ratios; 8; 40

      Math; Angles; 1,200; 40
      Math; Area; 8
      Math; Volume; 8; 40; Cubes
      Math; ratios; 9; 40
      Math; Maps; 8; 40; -; ftp://example.org/maps
      """,
  )
  before = saved_board(tab).course.lessons
  paste(tab, text)
  expect told(tab) == "5 lines need correcting first."
  expect bad_lines(tab) == ["Line 3", "Line 4", "Line 5", "Line 6", "Line 7"]
  expect tab.texts(css(".mistakes p")) == [
    "The size has to be from 0.01 to 100000 MB, with two decimals at most.",
    "The minutes are missing.",
    "The earlier lesson “Cubes” isn't on your board or in the list.",
    "Line 1 is already this lesson.",
    "The link has to be a web address that begins with https:// or http://.",
  ]
  expect tab.is_disabled("Apply the list") and tab.value("Your list") == text
  expect saved_board(tab).course.lessons == before

  rewrite(tab, "Math; Fractions; 30; 60; Percentages")
  expect tab.texts(css(".mistakes p"))
    == ["It would need “Percentages”, and so the earlier lessons would go round in a circle."]
  rewrite(tab, "Math; Ratios; 8; 40")
  expect bad_lines(tab).is_empty() and not tab.is_disabled("Apply the list")
}

test "a list isn't lost to a stray Escape or a reload, and an empty box just closes" {
  tab = open_usual()
  paste(tab, " \n")
  expect told(tab) == "" and tab.is_disabled("Apply the list")
  tab.press("escape")
  expect tab.count(css("dialog")) == 0

  paste(tab, "Art; Clay")
  tab.press("escape")
  tab.click("Keep typing")
  expect tab.value("Your list") == "Art; Clay"
  tab.reload()
  expect tab.browser_messages() == ["Leave site?"]
}

test "the box's own example can be pasted" {
  tab = open_empty()
  tab.click(role(:button, "Paste a list"))
  rewrite(tab, tab.texts(css(".format code")).join("\n"))
  expect told(tab) == "3 new, 0 changed, 0 unchanged."
}

test "Tab leaves the box, and its text as it was" {
  tab = open_empty()
  paste(tab, "Art; Clay; 1; 30")
  for _ in 0..2 { tab.press("tab") }

  expect tab.value("Your list") == "Art; Clay; 1; 30"
  expect tab.is_focused("I know this already: Clay")
}

test "600 lines make six chains of 100, and one more is a mistake" {
  set_time_limit(120s)
  tab = open_empty()
  text =
    List.filled_by(600, at => "Subject {at % 6}; Lesson {at / 6}; {1 + at % 37}; 45").join("\n")
  paste(tab, "{text}\nArt; Clay; 1; 30")
  expect bad_lines(tab) == ["Line 601"] and tab.is_disabled("Apply the list")
  expect tab.texts(css(".mistakes p")) == ["It would take your board past 600 lessons."]
  rewrite(tab, text)
  expect told(tab) == "600 new, 0 changed, 0 unchanged."
  tab.click("Apply the list")
  expect column(tab, "wanted").size == 600
  for at, lesson in saved_board(tab).course.lessons {
    expect lesson.needs == if at < 6 { [] } else { [lesson.id - 6] }
  }
}

const incas: List<Text> = [
  "Social Studies; The Incas; 10; 60",
  "Social  Studies; The Conquest; 10; 60",
  "Math; Fractions; 10; 60",
]

test "a doubled space makes neither a second subject nor a second lesson" {
  tab = open_empty()
  paste(tab, incas.join("\n"))
  tab.click("Apply the list")
  expect on_card(tab, "The Conquest", ".needs") == ["After “The Incas”"]
  go_to(tab, "Download list")
  enter(tab, space_field, "20")
  expect to_download(tab) == ["The Incas", "Fractions"]
  go_to(tab, "Board")
  paste(tab, "Social Studies; The  Incas; 10; 60")
  expect told(tab) == "0 new, 0 changed, 1 unchanged. Nothing would change."
}

test "a board or a copy that has both spellings opens with all its lessons, and one subject" {
  tab = open_pasted([incas[0], "History; The Conquest; 10; 60", incas[2]])
  saved = saved_text(tab).replace("History", "Social  Studies")
  if each(true, false) {
    tab.store(:unsent, "board", saved)
  } else {
    choose_file(tab, saved)
    tab.click("Replace it")
  }

  go_to(tab, "Download list")
  expect to_download(tab) == ["The Incas", "The Conquest", "Fractions"]
  expect tab.texts(css(".backups .subject")) == ["Social Studies", "Math"]
}
