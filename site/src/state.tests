import test_tabs { open_tab }
import ./pages { column }

with test_tabs

test "changes are undone one at a time" {
  tab = open_tab("/")
  expect tab.is_disabled("Undo the last change")
  tab.click("Start: Past simple")
  tab.click("Start: Photosynthesis")
  tab.click("Undo the last change")
  expect column(tab, "on_phone") == ["Photosynthesis"]
  tab.click("Undo the last change")
  expect column(tab, "on_phone").size == 2 and tab.is_disabled("Undo the last change")
}

test "a notice's Undo goes once it would undo something else" {
  tab = open_tab("/")
  tab.click("Start: Past simple")
  expect tab.is_visible("Undo")
  tab.click("I'm stuck: Linear equations")
  expect not tab.is_visible("Undo")
}

test "two tabs keep each other's changes, and one can't undo the other's" {
  (first, second) = (open_tab("/"), open_tab("/"))
  first.click("Start: Past simple")
  second.click("Start: Photosynthesis")
  expect column(first, "studying").size == 3 and column(second, "studying").size == 3
  expect first.is_disabled("Undo the last change") and not first.is_visible("Undo")
}
