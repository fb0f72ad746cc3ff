import test_tabs { BrowserTab, css, open_tab, role }
import ../pages {
  choose, column, data_field, data_used, enter, free_space, go_to, open_at, open_two_chains,
  saved_text, space_field, to_download,
}

with test_tabs

// With 90 MB free, these six give 340 minutes, and no other choice gives as many.
const example_list: List<Text> = [
  "Systems of equations", "Telling a story", "Graphing lines", "How potatoes survive frost",
  "Deep Rivers, chapter 1", "Listening: at the market",
]

test "the list and its totals are those worked out by hand, and the board marks its lessons" {
  tab = open_tab("/")
  expect tab.texts(css(".lesson:has(.badge.primary) h3")) == example_list
  expect tab.texts(css("[role=tab] .count")) == ["6", "2"]
  go_to(tab, "Download list")
  expect to_download(tab) == example_list
  expect tab.texts(css(".total")) == ["6 lessons to get · 79.9 MB · 5 h 40 min"]
  expect tab.texts(css("#data .key span")) == ["79.9 MB in the list", "70.1 MB to spare"]
  expect tab.texts(css("#space .key span")) == ["79.9 MB in the list", "10.1 MB to spare"]
}

test "a tick spends data and space and moves nothing in the list, and unticking takes it back" {
  tab = open_at("Download list")
  tab.type("Next day in town", "Today")

  // Today, the two hours on her phone count toward the week, so the last lesson isn't needed.
  before = example_list[..5]
  expect to_download(tab) == before
  tab.click(role(:checkbox, "Graphing lines"))
  expect tab.texts(css(".checklist strong")) == before
  expect tab.texts(css("#data .key span"))
    == ["21 MB used", "43.9 MB in the list", "85.1 MB to spare"]
  expect free_space(tab) == 69.0
  tab.click(role(:checkbox, "Graphing lines"))
  expect to_download(tab) == before and free_space(tab) == 90.0
  expect tab.texts(css("#data .key span")) == ["64.9 MB in the list", "85.1 MB to spare"]
}

test "ticking everything puts it on the phone, and doesn't lead to a second list" {
  tab = open_at("Download list")
  for title in example_list { tab.click(role(:checkbox, title)) }

  expect tab.texts(css(".total")) == ["That's everything for this trip."]
  go_to(tab, "Board")
  expect column(tab, "on_phone").size == 8
}

test "a download that's marked on the board counts too, and can't be unticked once it's begun" {
  tab = open_tab("/")
  choose(tab, "Speed and motion", "Move to Studying")
  go_to(tab, "Download list")
  expect data_used(tab) == ["38 MB used"]
  expect tab.is_disabled(role(:checkbox, "Speed and motion"))
}

test "an empty list says why" {
  tab = open_at("Download list")
  enter(tab, data_field, "1")
  expect tab.has_text(css(".total"), "None of the lessons that you want can be downloaded")
  enter(tab, "Minutes of study a day", "5")
  expect tab.texts(css(".total")) == ["You don't need to download anything this time."]
}

test "a lesson's link can be opened from the list, and is copied with it" {
  tab = open_tab("/")
  choose(tab, "Deep Rivers, chapter 1", "Edit")
  tab.type("Link to download it (optional)", "https://example.org/rivers.pdf")
  tab.click("Save")
  go_to(tab, "Download list")
  enter(tab, data_field, "6")
  expect tab.attribute("Open: Deep Rivers, chapter 1", "href") == "https://example.org/rivers.pdf"
  tab.click("Copy")
  expect tab.copied() == """
    1. How potatoes survive frost (Science, 4.2 MB)
    2. Deep Rivers, chapter 1 (Humanities, 1.2 MB)
       https://example.org/rivers.pdf

    """
}

const early_note: List<Text> = [
  "Your trip is on Wednesday, Mar 3. Ticks count against its data, and may change the list.",
]

fn open_two_days_early() -> BrowserTab {
  tab = open_two_chains(days_to_trip: 2)
  enter(tab, "Days between trips", "2")
  enter(tab, space_field, "200")
  tab
}

test "in town early, she can say so beside the list, which then stays put" {
  tab = open_two_days_early()
  expect to_download(tab) == ["Fractions", "Greetings"] and tab.texts(css(".early p")) == early_note
  tab.click("I'm in town today")
  expect tab.value("Next day in town") == "0" and tab.is_focused(css(".checklist"))
  expect tab.count(css(".early")) == 0 and to_download(tab) == ["Fractions", "Greetings"]
  for title in ["Fractions", "Greetings"] { tab.click(role(:checkbox, title)) }

  expect tab.texts(css(".total")) == ["That's everything for this trip."]
  expect data_used(tab) == ["40 MB used"]
}

test "a tick doesn't mean that she's in town, and the button does just what Today does" {
  tab = open_two_days_early()
  for title in ["Fractions", "Greetings"] { tab.click(role(:checkbox, title)) }

  expect tab.value("Next day in town") == "2" and tab.texts(css(".early p")) == early_note
  tab.click("I'm in town today")
  pressed = saved_text(tab)
  tab.click("Undo the last change")
  tab.type("Next day in town", "Today")
  expect saved_text(tab) == pressed
}

test "the note shows as long as the checklist has lines, even if they're all ticked" {
  tab = open_two_days_early()
  enter(tab, data_field, "0")
  expect tab.count(css(".checklist li")) == 0 and tab.count(css(".early")) == 0
  enter(tab, data_field, "10")
  tab.click(role(:checkbox, "Greetings"))
  expect to_download(tab).is_empty() and tab.texts(css(".early p")) == early_note
}
