import test_tabs { BrowserTab, css, open_blank_tab, open_tab, role }
import ../pages { choose, choose_on_board, column, go_to, on_card, open_volcanoes }

with test_tabs

const must_get = role(:menuitemcheckbox, "Must get")

fn mark(tab: BrowserTab, title: Str) {
  go_to(tab, "Board")
  tab.click("More for {title}")
  tab.click(must_get)
  tab.press("escape")
  go_to(tab, "Download list")
}

fn marked_cards(tab: BrowserTab) -> List<Text> {
  go_to(tab, "Board")
  titles = tab.texts(css(".lesson:has(.must-get) h3"))
  go_to(tab, "Download list")
  titles
}

fn marked_rows(tab: BrowserTab, panel: Str) -> List<Text> {
  tab.texts(css("{panel} li:has(.must-get) strong"))
}

test "a marked lesson says so on its card, and in its row, whether it's listed or left out" {
  tab = open_volcanoes()
  for title in ["Fractions", "Numbers"] { mark(tab, title) }

  expect marked_rows(tab, ".checklist") == ["Fractions"]
  expect marked_rows(tab, ".left-out") == ["Numbers"]
  expect tab.texts(css(".must-get")) == ["Must get", "Must get"]
  go_to(tab, "Board")
  expect on_card(tab, "Fractions", ".badge") == ["In the list", "Must get"]
  expect on_card(tab, "Numbers", ".badge") == ["Must get"]
}

test "one Undo takes back clearing a mark, and another takes back setting it" {
  tab = open_volcanoes()
  for _ in 0..2 { mark(tab, "Volcanoes") }

  expect marked_cards(tab).is_empty()
  tab.click("Undo the last change")
  expect marked_cards(tab) == ["Volcanoes"]
  tab.click("Undo the last change")
  expect marked_cards(tab).is_empty() and tab.is_disabled("Undo the last change")
}

test "the menu of a lesson that's on her phone can clear its mark, but not set it" {
  tab = open_volcanoes()
  mark(tab, "Volcanoes")
  choose_on_board(tab, "Volcanoes", "Move to On my phone")
  expect marked_cards(tab) == ["Volcanoes"]
  mark(tab, "Volcanoes")
  expect marked_cards(tab).is_empty()
  go_to(tab, "Board")
  tab.click("More for Volcanoes")
  expect tab.is_visible("Keep for reference") and not tab.is_visible(must_get)
}

test "an edit keeps a mark, even one that another tab set while the form was open" {
  (tab, other) = (open_volcanoes(), open_tab("/"))
  choose(other, "Volcanoes", "Edit")
  mark(tab, "Volcanoes")
  other.type("Minutes to study", "45")
  other.click("Save")
  expect on_card(other, "Volcanoes", ".facts span") == ["Science", "35 MB", "45 min"]
  expect marked_cards(tab) == ["Volcanoes"]
}

test "the mark is in Spanish too" {
  tab = open_blank_tab()
  tab.set_language("es-PE")
  tab.visit("/")
  tab.click("Más opciones para Sistemas de ecuaciones")
  tab.click(role(:menuitemcheckbox, "Imprescindible"))
  expect tab.texts(css(".must-get")) == ["Imprescindible"]
}
