// Whole uses of the page, each from a pasted list. The first begins with README.md's example.
import test_tabs { BrowserTab, css, in_row, open_tab, role, wait }
import ./pages {
  choose, choose_file, choose_on_board, column, data_field, data_used, enter, fill_in, free_space,
  go_to, mark, on_card, open_pasted, paste, space_field, to_download,
}

with test_tabs

const fractions: Text = "Math; Fractions; 10; 60"
const decimals: Text = "Math; Decimals; 10; 60"
const greetings: Text = "English; Greetings; 10; 60"

fn total(tab: BrowserTab) -> Text { tab.texts(css(".total")).join(" ") }

fn outlook(tab: BrowserTab) -> Text { tab.texts(css(".outlook h2")).join(" ") }

fn press_boxes(tab: BrowserTab, titles: [Text]) {
  for title in titles { tab.click(role(:checkbox, title)) }
}

// Presses these buttons of a lesson's card in turn, and comes back to the list.
fn press_on_board(tab: BrowserTab, title: Str, buttons: [Text]) {
  go_to(tab, "Board")
  for button in buttons {
    tab.click("{button}: {title}")
    wait(1s)
  }

  go_to(tab, "Download list")
}

test "she goes from one trip to the next, and makes room for the second" {
  set_time_limit(120s)
  tab = open_tab("/")
  tab.click("Start my own board")
  enter(tab, data_field, "200")
  enter(tab, space_field, "50")
  enter(tab, "Days between trips", "3")
  paste(tab, """
    Math; Fractions; 30; 60
    Math; Decimals; 10; 60
    Math; Percentages; 10; 60
    English; Greetings; 10; 60
    English; Numbers; 25; 60
    """)

  tab.click("Apply the list")
  go_to(tab, "Download list")
  list = to_download(tab)
  expect list == ["Fractions", "Decimals", "Greetings"]
  expect total(tab) == "3 lessons to get · 50 MB · 3 h"
  expect outlook(tab) == "After this trip, you'll have enough work until Thursday, Mar 4"
  press_boxes(tab, list)
  expect free_space(tab) == 0.0
  for title in list { press_on_board(tab, title, ["Start", "Learned"]) }

  go_to(tab, "Board")
  choose(tab, "Decimals", "Keep for reference")
  tab.press("escape")
  go_to(tab, "Download list")
  wait(72h)
  expect data_used(tab).is_empty() and to_download(tab).is_empty()
  expect outlook(tab) == "After this trip, you'll be 3 h short before Sunday, Mar 7"
  expect tab.has_text(css(".advice"), "would make room for 2 h more")
  go_to(tab, "Make room")
  expect tab.texts(css(".deletable strong")) == ["Fractions", "Greetings"]
  tab.click("I deleted them all")
  go_to(tab, "Download list")
  expect free_space(tab) == 40.0 and to_download(tab) == ["Percentages", "Numbers"]
  expect outlook(tab) == "After this trip, you'll be 1 h short before Sunday, Mar 7"
}

test "a finished list opens again for as long as she's stuck" {
  tab = open_pasted([fractions, decimals, greetings, "Science; Volcanoes; 35; 420"], space: 100)
  mark(tab, "Volcanoes")
  press_boxes(tab, ["Volcanoes", "Fractions"])
  press_on_board(tab, "Volcanoes", ["Start"])
  expect total(tab) == "That's everything for this trip."
  press_on_board(tab, "Volcanoes", ["I'm stuck"])
  expect to_download(tab) == ["Decimals", "Greetings"]
  press_on_board(tab, "Volcanoes", ["I get it now"])
  expect total(tab) == "That's everything for this trip."
}

test "a stuck lesson that's moved to On my phone no longer holds up a marked one" {
  tab = open_pasted([fractions, decimals, greetings])
  press_on_board(tab, "Fractions", ["I have it", "Start", "I'm stuck"])
  mark(tab, "Decimals")
  expect to_download(tab) == ["Greetings"]
  expect tab.texts(in_row("Decimals", css(".hint"))) == ["It has to wait for “Fractions”."]
  choose_on_board(tab, "Fractions", "Move to On my phone")
  expect to_download(tab) == ["Decimals", "Greetings"]
}

test "a copy has both the order that she studies in and the one that she downloads in" {
  set_time_limit(120s)
  tab = open_pasted([fractions, greetings, "Art; Clay; 10; 60"])
  press_boxes(tab, ["Fractions", "Greetings", "Clay"])
  go_to(tab, "Board")
  choose(tab, "Clay", "Put it first")
  tab.click(role(:button, "Your board"))
  tab.click("Save a copy")
  other = open_tab("/", browser: "another phone")
  choose_file(other, tab.downloads()[0].body)
  for it in [tab, other] {
    expect column(it, "on_phone") == ["Clay", "Fractions", "Greetings"]
    expect it.texts(css(".today-panel strong")) == ["Clay", "Fractions"]
  }

  go_to(other, "Download list")
  expect other.texts(css(".checklist strong")) == ["Fractions", "Greetings", "Clay"]
  press_boxes(other, ["Clay", "Greetings", "Fractions"])
  go_to(other, "Board")
  expect column(other, "wanted") == ["Fractions", "Greetings", "Clay"]
}

test "two subjects today come before a full week, until she marks a lesson" {
  tab = open_pasted(
    [
      "Math; Fractions; 1; 60",
      "Math; Decimals; 10; 210",
      "Science; Speed; 10; 210; Fractions",
      "English; Greetings; 20; 15",
    ],
    space: 21,
  )

  tab.type("Next day in town", "Thursday, Mar 4")
  press_on_board(tab, "Fractions", ["I have it"])
  expect to_download(tab) == ["Greetings"]
  expect outlook(tab) == "After this trip, you'll be 6 h 45 min short before Thursday, Mar 11"
  expect tab.texts(css(".backups .subject")) == ["English"]
  expect tab.texts(css(".backups .alert")) == [
    "You'll have nothing else to turn to. “Decimals” would give you another subject. "
      + "Adding it would take 10 MB more space.",
  ]

  mark(tab, "Decimals")
  expect to_download(tab) == ["Decimals", "Speed"]
  expect outlook(tab) == "After this trip, you'll have enough work until Thursday, Mar 11"
}

test "a learned lesson that she wants again counts for the time that was left" {
  tab = open_pasted(["Math; Fractions; 10; 120", greetings])
  press_on_board(tab, "Fractions", ["I have it", "Start", "75% done", "Learned"])
  go_to(tab, "Make room")
  tab.click("I deleted it: Fractions")
  choose_on_board(tab, "Fractions", "Move to Wanted")
  expect to_download(tab) == ["Fractions", "Greetings"]
  expect on_card(tab, "Fractions", ".facts span") == ["Math", "10 MB", "30 min left"]
  expect total(tab) == "2 lessons to get · 20 MB · 1 h 30 min"
  expect free_space(tab) == 200.0 and data_used(tab) == ["10 MB used"]
}

test "titles that differ only in a tilde are one lesson to a list, but two to the form" {
  (tab, line) = (open_pasted(["Lengua; Sílabas con N; 10; 60"]), "Lengua; Sílabas con Ñ; 10; 60")
  go_to(tab, "Board")
  paste(tab, line)
  expect tab.texts(css(".verdict")) == ["0 new, 0 changed, 1 unchanged. Nothing would change."]
  tab.click("Cancel")
  tab.click(role(:button, "Add a lesson"))
  fill_in(tab, "Sílabas con Ñ", "Lengua", "5", "30")
  tab.click("Save")
  go_to(tab, "Download list")
  expect to_download(tab) == ["Sílabas con N", "Sílabas con Ñ"]
  expect total(tab) == "2 lessons to get · 15 MB · 1 h 30 min"
  go_to(tab, "Board")
  paste(tab, line)
  expect tab.has_text(css(".mistakes p"), "Two lessons on your board have this subject and title.")
}

test "too little data and no data at all get different advice" {
  tab = open_pasted(["Math; Fractions; 1; 60", greetings], data: 6)
  expect to_download(tab) == ["Fractions"]
  expect tab.texts(css(".advice")) == ["More data or smaller lessons would help."]
  enter(tab, data_field, "0")
  expect to_download(tab).is_empty()
  expect tab.texts(css(".advice"))
    == ["Nothing can be downloaded until you say how much data you have."]
}
