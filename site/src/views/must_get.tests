import test_tabs { BrowserTab, css, in_row, open_blank_tab, open_tab, role, wait }
import ../pages {
  choose, choose_file, choose_on_board, column, data_field, data_used, enter, go_to, mark, must_get,
  on_card, open_pasted, open_volcanoes, space_field, switch_to_spanish, to_download,
}

with test_tabs

fn marked_cards(tab: BrowserTab) -> List<Text> {
  go_to(tab, "Board")
  titles = tab.texts(css(".lesson:has(.must-get) h3"))
  go_to(tab, "Download list")
  titles
}

fn marked_rows(tab: BrowserTab, panel: Str) -> List<Text> {
  tab.texts(css("{panel} li:has(.must-get) strong"))
}

const unmarked_list: List<Text> = ["Fractions", "Decimals", "Greetings"]

test "a marked lesson goes before more hours, until it's cleared or that's undone" {
  tab = open_volcanoes()
  expect to_download(tab) == unmarked_list
  mark(tab, "Volcanoes")
  expect to_download(tab) == ["Volcanoes", "Greetings"]
  expect tab.texts(css(".total")) == ["2 lessons to get · 45 MB · 1 h 30 min"]
  expect marked_rows(tab, ".checklist") == ["Volcanoes"] and marked_cards(tab) == ["Volcanoes"]
  go_to(tab, "Board")
  expect column(tab, "wanted").last() == "Volcanoes"
  go_to(tab, "Download list")
  if each(true, false) { mark(tab, "Volcanoes") } else { tab.click("Undo the last change") }
  expect to_download(tab) == unmarked_list and marked_cards(tab).is_empty()
}

fn open_with_full_days() -> BrowserTab {
  tab = open_volcanoes()
  enter(tab, "Days between trips", "2")
  for title in ["Fractions", "Greetings"] { choose_on_board(tab, title, "Move to On my phone") }

  enter(tab, space_field, "100")
  tab
}

test "a marked lesson is listed even when her days are full" {
  tab = open_with_full_days()
  expect to_download(tab).is_empty()
  mark(tab, "Volcanoes")
  expect to_download(tab) == ["Volcanoes"]
}

test "she isn't told that she needs nothing while a marked lesson doesn't fit" {
  tab = open_with_full_days()
  tab.click("Start the data count again")
  enter(tab, space_field, "30")
  expect tab.texts(css(".total")) == ["You don't need to download anything this time."]
  mark(tab, "Volcanoes")
  expect tab.texts(css(".total"))
    == ["A lesson that you must get can't be downloaded this time. The reason is below."]
  expect tab.texts(css(".left-out .hint")).last() == "Adding it would take 5 MB more space."
}

fn reason(tab: BrowserTab, title: Str) -> List<Text> { tab.texts(in_row(title, css(".hint"))) }

test "a marked lesson says what it would take together with the lesson that it rests on" {
  tab = open_pasted([
    "Math; Fractions; 1; 60",
    "English; Greetings; 1; 60",
    "Science; Rocks; 20; 30",
    "Science; Volcanoes; 35; 30",
  ])

  enter(tab, "Days between trips", "2")
  for title in ["Fractions", "Greetings"] { choose_on_board(tab, title, "Move to On my phone") }

  tab.click("Start the data count again")
  enter(tab, space_field, "50")
  mark(tab, "Volcanoes")
  expect to_download(tab).is_empty()
  expect reason(tab, "Volcanoes") == ["With “Rocks”, it would take 5 MB more space."]
  enter(tab, data_field, "52")
  expect reason(tab, "Volcanoes")
    == ["With “Rocks”, it would take 3 MB more data and 5 MB more space."]
  for field in [data_field, space_field] { enter(tab, field, "55") }

  expect to_download(tab) == ["Rocks", "Volcanoes"]
}

test "a marked lesson is counted beside only the marked ones that are listed ahead of it" {
  tab = open_pasted(
    ["Math; Fractions; 30; 60", "English; Greetings; 10; 60", "Science; Volcanoes; 35; 30"],
    space: 30,
  )

  mark(tab, "Volcanoes")
  expect to_download(tab) == ["Fractions"]
  expect reason(tab, "Volcanoes") == ["Adding it would take 5 MB more space."]
  expect reason(tab, "Greetings") == ["Adding it would take 10 MB more space."]
  mark(tab, "Greetings")
  expect to_download(tab) == ["Greetings"]
  expect reason(tab, "Volcanoes") == ["Adding it would take 15 MB more space."]
  enter(tab, space_field, "45")
  expect to_download(tab) == ["Greetings", "Volcanoes"]
}

test "a marked lesson goes before a second subject" {
  tab = open_volcanoes()
  enter(tab, space_field, "40")
  expect to_download(tab) == ["Fractions", "Greetings"]
  mark(tab, "Volcanoes")
  expect to_download(tab) == ["Volcanoes"]
  expect tab.has_text(css(".backups"), "You'll have nothing else to turn to.")
}

test "marked lessons go by their order in Wanted, and not by when they were marked" {
  tab = open_volcanoes()
  enter(tab, space_field, "80")
  for title in ["Volcanoes", "Greetings"] { mark(tab, title) }

  expect to_download(tab) == ["Greetings", "Volcanoes", "Fractions"]
}

test "a marked lesson keeps its line and its mark through a tick and an untick" {
  tab = open_volcanoes()
  mark(tab, "Volcanoes")
  tab.click(role(:checkbox, "Volcanoes"))
  expect tab.texts(css(".checklist strong")) == ["Volcanoes", "Greetings"]
  expect to_download(tab) == ["Greetings"] and marked_rows(tab, ".checklist") == ["Volcanoes"]
  expect tab.value(space_field) == "15" and data_used(tab) == ["35 MB used"]
  tab.click(role(:checkbox, "Volcanoes"))
  expect to_download(tab) == ["Volcanoes", "Greetings"] and marked_cards(tab) == ["Volcanoes"]
}

fn expect_smaller_volcanoes(tab: BrowserTab) {
  expect marked_cards(tab) == ["Volcanoes"]
  expect to_download(tab) == ["Volcanoes", "Greetings", "Numbers"]
}

test "a mark stays through a pasted list, a reload, a copy and the next trip" {
  set_time_limit(120s)
  tab = open_volcanoes()
  mark(tab, "Volcanoes")
  go_to(tab, "Board")
  tab.click(role(:button, "Paste a list"))
  tab.paste("Your list", "Science; Volcanoes; 15; 30")
  tab.click("Apply the list")
  expect_smaller_volcanoes(tab)
  tab.reload()
  expect_smaller_volcanoes(tab)

  tab.click(role(:button, "Your board"))
  tab.click("Save a copy")
  other = open_tab("/", browser: "another phone")
  choose_file(other, tab.downloads()[0].body)
  expect_smaller_volcanoes(other)
  other.close()

  wait(24h)
  expect tab.value("Next day in town") == "6"
  expect_smaller_volcanoes(tab)
}

test "a mark goes once she has learned the lesson" {
  tab = open_volcanoes()
  mark(tab, "Volcanoes")
  for item in ["Move to Learned", "Move to Wanted"] { choose_on_board(tab, "Volcanoes", item) }

  expect marked_cards(tab).is_empty() and to_download(tab) == unmarked_list
}

test "a marked lesson says so on its card, and in its row, whether it's listed or left out" {
  tab = open_volcanoes()
  for title in ["Fractions", "Numbers"] { mark(tab, title) }

  expect marked_rows(tab, ".checklist") == ["Fractions"]
  expect marked_rows(tab, ".left-out") == ["Numbers"]
  expect tab.texts(css(".must-get")) == ["Must get", "Must get"]
  go_to(tab, "Board")
  expect on_card(tab, "Fractions", ".badge") == ["In the list", "Must get"]
  expect on_card(tab, "Numbers", ".badge") == ["Must get"]
}

test "one Undo takes back clearing a mark, and another takes back setting it" {
  tab = open_volcanoes()
  for _ in 0..2 { mark(tab, "Volcanoes") }

  expect marked_cards(tab).is_empty()
  tab.click("Undo the last change")
  expect marked_cards(tab) == ["Volcanoes"]
  tab.click("Undo the last change")
  expect marked_cards(tab).is_empty() and tab.is_disabled("Undo the last change")
}

test "the menu of a lesson that's on her phone can clear its mark, but not set it" {
  tab = open_volcanoes()
  mark(tab, "Volcanoes")
  choose_on_board(tab, "Volcanoes", "Move to On my phone")
  expect marked_cards(tab) == ["Volcanoes"]
  mark(tab, "Volcanoes")
  expect marked_cards(tab).is_empty()
  go_to(tab, "Board")
  tab.click("More for Volcanoes")
  expect tab.is_visible("Keep for reference") and not tab.is_visible(must_get)
}

test "an edit keeps a mark, even one that another tab set while the form was open" {
  (tab, other) = (open_volcanoes(), open_tab("/"))
  choose(other, "Volcanoes", "Edit")
  mark(tab, "Volcanoes")
  other.type("Minutes to study", "45")
  other.click("Save")
  expect on_card(other, "Volcanoes", ".facts span") == ["Science", "35 MB", "45 min"]
  expect marked_cards(tab) == ["Volcanoes"]
}

test "the mark is in Spanish too" {
  tab = open_blank_tab()
  tab.set_language("es-PE")
  tab.visit("/")
  tab.click("Más opciones para Sistemas de ecuaciones")
  tab.click(role(:menuitemcheckbox, "Imprescindible"))
  expect tab.texts(css(".must-get")) == ["Imprescindible"]
}

test "what a marked lesson would take is in Spanish too" {
  set_time_limit(120s)
  tab = open_pasted(["Science; Rocks; 20; 30", "Science; Volcanoes; 35; 30"], data: 52, space: 50)
  mark(tab, "Volcanoes")
  switch_to_spanish(tab)
  expect reason(tab, "Volcanoes")
    == ["Junto con “Rocks”, harían falta 3 MB más de datos y 5 MB más de espacio."]
}
