import test_tabs { BrowserTab, css, open_blank_tab, open_tab, role, wait }
import ./pages { choose, choose_file, column, fill_in, go_to, saved_text }

with test_tabs

test "changes are undone one at a time" {
  tab = open_tab("/")
  expect tab.is_disabled("Undo the last change")
  tab.click("Start: Past simple")
  tab.click("Start: Photosynthesis")
  tab.click("Undo the last change")
  expect column(tab, "on_phone") == ["Photosynthesis"]
  tab.click("Undo the last change")
  expect column(tab, "on_phone").size == 2 and tab.is_disabled("Undo the last change")
}

test "a notice's Undo goes once it would undo something else" {
  tab = open_tab("/")
  tab.click("Start: Past simple")
  expect tab.is_visible("Undo")
  tab.click("I'm stuck: Linear equations")
  expect not tab.is_visible("Undo")
}

test "saving a lesson as it was doesn't offer to undo the change before" {
  tab = open_tab("/")
  tab.click(role(:button, "Add a lesson"))
  fill_in(tab, "Clay", "Art", "1", "30")
  tab.click("Save")
  choose(tab, "Fractions", "Edit")
  tab.click("Save")
  expect tab.is_visible("Saved “Fractions”.") and not tab.is_visible("Undo")
}

// Some of these change nothing, or nothing the second time.
type Deed = save_as_it_was | respell_subject | correct_time | open_same_copy | move_on

fn carry_out(tab: BrowserTab, deed: Deed) {
  match deed {
    :save_as_it_was | :respell_subject | :correct_time => {
      choose(tab, "Fractions", "Edit")
      if deed == :respell_subject { tab.type("Subject", "MATH") }
      if deed == :correct_time { tab.type("Minutes to study", "61") }
      tab.press_in("Title", "enter")
    }
    :open_same_copy => {
      choose_file(tab, saved_text(tab))
      tab.click("Replace it")
    }
    :move_on => tab.click("Start: {column(tab, "on_phone")[0]}")
  }
}

test "a notice offers Undo just when its deed changed the board, and takes back that alone" {
  set_time_limit(120s)
  (tab, deed) = (open_tab("/"), each(Deed.all))
  tab.click("Keep this one")
  carry_out(tab, deed)
  wait(1s)
  before = saved_text(tab)
  carry_out(tab, deed)
  expect tab.is_visible("Undo") == (saved_text(tab) != before)
  if tab.is_visible("Undo") { tab.click("Undo") }
  expect saved_text(tab) == before
}

test "two tabs keep each other's changes, and one can't undo the other's" {
  (first, second) = (open_tab("/"), open_tab("/"))
  first.click("Start: Past simple")
  second.click("Start: Photosynthesis")
  expect column(first, "studying").size == 3 and column(second, "studying").size == 3
  expect first.is_disabled("Undo the last change") and not first.is_visible("Undo")
}

// The tests' clock starts on Monday, March 1, at 9:00 in UTC.
test "just after midnight, Today is the new day" {
  tab = open_tab("/")
  wait(50s)
  tab.reload()
  go_to(tab, "Download list")
  wait(15h - 40s)
  tab.type("Next day in town", "Today")
  expect tab.has_text(css(".outlook"), "You're in town today.")
}

test "the page's date turns at her own midnight, whenever it was opened" {
  (zone, until_midnight) = each(("America/Lima", 20h), ("Asia/Kathmandu", 9h + 15m))
  opened_before = each(7s, 61s, 10m + 30s)
  tab = open_blank_tab()
  tab.set_time_zone(zone)
  tab.visit("/")
  wait(until_midnight - opened_before)
  tab.reload()
  wait(opened_before - 2s)
  expect tab.texts(css(".calendar .date b"))[0] == "1"
  wait(3s)
  expect tab.texts(css(".calendar .date b"))[0] == "2"
}
