import test_tabs { BrowserTab, css, open_tab }
import ../pages { enter, open_at, space_field }

with test_tabs

fn day(tab: BrowserTab, number: Int) -> Text {
  tab.attribute(css(".calendar li:nth-child({number}) .sittings"), "aria-label") else ""
}

test "the outlook says how much is missing, and the calendar shows where" {
  tab = open_tab("/")
  expect tab.texts(css(".outlook h2"))
    == ["After this trip, you'll be 1 h 20 min short before Wednesday, Mar 10"]
  expect tab.texts(css(".outlook hgroup p")) == [
    "You're in town in 2 days. Your phone has 2 h of work that you can do. The list adds 5 h 40 min.",
  ]

  expect tab.texts(css(".calendar .town b")) == ["3", "10"] and tab.count(css(".calendar li")) == 10
  expect day(tab, 1) == "Linear equations, 35 min; Past simple, 25 min"
  expect day(tab, 3) == "Systems of equations, 1 h"
  expect day(tab, 8) == "Listening: at the market, 40 min"
  expect day(tab, 9) == "nothing to study"
}

test "each day's lessons can be read without a mouse" {
  tab = open_tab("/")
  expect not tab.has_text(css(".outlook"), "Linear equations, 35 min")
  tab.press_in(css(".outlook summary"), "enter")
  days = tab.texts(css(".outlook details li"))
  expect days[0] == "Monday, Mar 1: Linear equations, 35 min; Past simple, 25 min"
  expect days.size == 9 and days[8] == "Tuesday, Mar 9: nothing to study"
}

test "a day's bars are as tall as their share of it, and striped until they're downloaded" {
  tab = open_tab("/")
  whole = tab.bounding_box(css(".calendar li:nth-child(4) .sittings")).height
  bars = tab.bounding_boxes(css(".calendar li:nth-child(4) .coming"))
  expect bars.map(bar => (60.0 * bar.height / whole).round()) == [15.0, 45.0]
  expect tab.count(css(".calendar li:nth-child(-n+2) .coming")) == 0
}

test "with enough room, there's enough work" {
  tab = open_at("Download list")
  enter(tab, space_field, "130")
  expect tab.texts(css(".outlook h2"))
    == ["After this trip, you'll have enough work until Wednesday, Mar 10"]
}

test "it says so if her phone's work won't last until the trip" {
  tab = open_at("Download list")
  expect not tab.has_text(css(".outlook"), "That runs out before you get there.")
  tab.type("Next day in town", "Thursday, Mar 4")
  expect tab.has_text(css(".outlook"), "That runs out before you get there.")
  expect day(tab, 3) == "nothing to study"
}
