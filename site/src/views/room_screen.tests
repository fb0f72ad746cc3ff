import test_tabs { BrowserTab, css, open_tab }
import ../pages { choose, column, go_to, open_at }

with test_tabs

fn suggested(tab: BrowserTab) -> List<Text> { tab.texts(css(".deletable strong")) }

test "it suggests the learned lessons, and accounts for all the room" {
  tab = open_at("Make room")
  expect suggested(tab) == ["Fractions", "Present simple"]
  expect tab.has_text(css(".deletable"), "These are learned, and take 40 MB.")
  expect tab.is_visible("You may want to look back at it for “Linear equations”.")
  expect tab.texts(css(".kept strong")) == ["Algebra formula sheet"]
  expect tab.texts(css(".usage dd")) == ["90 MB", "40 MB", "0.8 MB", "45 MB"]
}

test "keeping a lesson takes it out of the suggestions, and out of deleting them all" {
  tab = open_at("Make room")
  tab.click("Keep: Fractions")
  tab.click("Stop keeping: Algebra formula sheet")
  expect suggested(tab) == ["Algebra formula sheet", "Present simple"]
  tab.click("I deleted them all")
  expect tab.is_visible("That frees 14.8 MB.") and suggested(tab).is_empty()
  expect tab.texts(css(".usage dd")) == ["104.8 MB", "0 MB", "26 MB", "45 MB"]
}

test "a lesson is suggested only while it's learned, and stays learned once it's deleted" {
  tab = open_tab("/")
  tab.click("Learned: Linear equations")
  choose(tab, "Fractions", "Move to Studying")
  go_to(tab, "Make room")
  expect suggested(tab) == ["Linear equations", "Present simple"]
  tab.click("I deleted it: Linear equations")
  go_to(tab, "Board")
  expect column(tab, "learned").has("Linear equations")
  expect not tab.is_visible("After “Linear equations”") and tab.is_visible("After “Past simple”")
}

test "following the advice to delete fills the gap, as it said" {
  tab = open_tab("/")
  expect tab.has_text(css(".advice"), "would make room for 1 h 20 min more.")
  tab.click("See what can go")
  tab.click("I deleted them all")
  go_to(tab, "Download list")
  expect tab.count(css(".outlook .enough")) == 1 and tab.count(css(".advice")) == 0
}

test "the picture of the phone is drawn to scale" {
  tab = open_at("Make room")

  // Each has 2px extra.
  heights = tab.bounding_boxes(css(".phone span")).map(share => share.height - 2.0)
  expect heights.map(height => (90.0 * height / heights[0]).round()) == [90.0, 40.0, 1.0, 45.0]
}
