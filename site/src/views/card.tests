import test_tabs { css, open_tab }
import ../pages { choose, column, on_card }

with test_tabs

test "a lesson's buttons take it all the way across the board" {
  tab = open_tab("/")
  tab.click("I have it: Telling a story")
  expect tab.is_visible("“Telling a story” is on your phone, and used 6.5 MB of this trip's data.")
  tab.click("Start: Telling a story")
  expect column(tab, "studying") == ["Linear equations", "Telling a story"]
  tab.click("Learned: Telling a story")
  expect column(tab, "learned").has("Telling a story")
}

test "a card names the prerequisites that aren't learned yet" {
  tab = open_tab("/")
  expect on_card(tab, "Quadratic equations", ".needs")
    == ["After “Systems of equations” and “Graphing lines”"]
  choose(tab, "Graphing lines", "Move to Learned")
  expect on_card(tab, "Quadratic equations", ".needs") == ["After “Systems of equations”"]
  expect on_card(tab, "Graphing lines", ".badge") == ["Not on my phone"]
}

test "marking progress changes the time that's left, and can be taken back" {
  tab = open_tab("/")
  for (pressed, left) in [(75, "18 min left"), (25, "53 min left"), (25, "1 h 10 min")] {
    tab.click("{pressed}% done: Linear equations")
    expect tab.texts(css("[data-status=studying] .facts span")) == ["Math", "24 MB", left]
  }
}

test "a lesson can be put first, even if it's first already" {
  tab = open_tab("/")
  for _ in 0..2 {
    choose(tab, "Speed and motion", "Put it first")
    expect column(tab, "wanted")[..2] == ["Speed and motion", "Systems of equations"]
  }
}

test "removing a prerequisite asks first, and Undo brings back what needed it" {
  tab = open_tab("/")
  choose(tab, "Past simple", "Remove from the board")
  expect tab.is_visible("“Telling a story” will need “Present simple” instead.")
  tab.click("Cancel")
  expect column(tab, "on_phone").has("Past simple")
  choose(tab, "Past simple", "Remove from the board")
  tab.click("Remove")
  expect column(tab, "on_phone") == ["Photosynthesis"]
  tab.click("Undo")
  expect on_card(tab, "Telling a story", ".needs") == ["After “Past simple”"]
}

test "a double tap moves one lesson, and not the next as well" {
  tab = open_tab("/")
  pressed = tab.bounding_box("Start: Past simple")
  tab.double_click("Start: Past simple")
  expect tab.bounding_box("Start: Photosynthesis").overlaps(pressed)
  expect column(tab, "on_phone") == ["Photosynthesis"]
}
