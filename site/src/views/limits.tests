import test_tabs { becomes_true, css, open_blank_tab, role, wait }
import ../pages {
  data_field, data_used, enter, free_space, go_to, open_at, open_two_chains, space_field,
  to_download,
}

with test_tabs

test "with room for more, the list stops at enough, unless she asks to get ahead" {
  tab = open_at("Download list")
  enter(tab, data_field, "500")
  enter(tab, space_field, "500")
  expect tab.texts(css(".total")) == ["7 lessons to get · 125.9 MB · 7 h 10 min"]
  tab.click("Use spare data to get ahead")
  expect tab.texts(css(".total")) == ["9 lessons to get · 348.9 MB · 9 h"]
}

test "a limit that makes no sense changes nothing" {
  tab = open_at("Download list")
  for (field, text) in [
    (data_field, "-5"),
    (space_field, "lots"),
    ("Days between trips", "0"),
    ("Minutes of study a day", ""),
  ] {
    enter(tab, field, text)
    expect tab.texts(css(".total")) == ["6 lessons to get · 79.9 MB · 5 h 40 min"]
  }

  expect tab.is_visible("Days between trips: enter a number from 1 to 60.")
  expect tab.is_disabled("Undo the last change")
}

test "the data and the free space read with no spare zeros" {
  tab = open_two_chains()
  expect tab.value(data_field) == "200" and tab.value(space_field) == "50"
  enter(tab, space_field, "12.5")
  tab.reload()
  go_to(tab, "Download list")
  expect tab.value(space_field) == "12.5"
  for (typed, shown) in [("0.00", "0"), (" 10.05 ", "10.05"), ("10,50", "10.5"), ("100", "100")] {
    enter(tab, data_field, typed)
    expect tab.value(data_field) == shown
  }
}

test "a bad amount is told the range, and changes nothing" {
  set_time_limit(120s)
  (tab, field) = (open_two_chains(), each(data_field, space_field))
  notice = "{field}: enter a number from 0 to 1,000,000, with two decimals at most."
  for typed in ["lots", "lots", "", "-5", "1000000.01", "1.000", "1,00,0"] {
    enter(tab, field, typed)
    expect tab.is_visible(notice)
    expect tab.value(data_field) == "200" and tab.value(space_field) == "50"
    tab.click("Dismiss")
    expect becomes_true(5s, () => not tab.is_visible(notice))
  }

  expect tab.is_disabled("Undo the last change")
}

test "thousands can be grouped as they are on her phone" {
  (language, typed, shown) = each(
    ("en-US", "1,000,000", "1000000"),
    ("es-PE", "1,200.5", "1200.5"),
    ("es-ES", "12.000,5", "12000.5"),
    ("es-ES", "1,200", "150"),
  )
  tab = open_blank_tab()
  tab.set_language(language)
  tab.visit("/")
  go_to(tab, if language == "en-US" { "Download list" } else { "Descargas" })
  tab.type(css("#data input"), typed)
  tab.press_in(css("#data input"), "enter")
  expect tab.value(css("#data input")) == shown
}

test "going over the allowance empties the list, and the count can be started again" {
  tab = open_at("Download list")
  tab.click(role(:checkbox, "Systems of equations"))
  enter(tab, data_field, "30")
  expect tab.is_visible("You've downloaded 2 MB more than your data allows.")
  expect to_download(tab).is_empty()
  tab.click("Start the data count again")
  expect tab.texts(css("#data .key span")) == ["26.9 MB in the list", "3.1 MB to spare"]
}

// The tests' clock starts on Monday, March 1, at 9:00.
test "the day after a trip, the next one is a week on, with all its data" {
  tab = open_at("Download list")
  tab.type("Next day in town", "Today")
  tab.click(role(:checkbox, "Graphing lines"))
  wait(14h)
  expect data_used(tab) == ["21 MB used"]
  wait(2h)
  expect data_used(tab).is_empty() and tab.value("Next day in town") == "6"
  expect free_space(tab) == 69.0
  tab.click(role(:checkbox, "Telling a story"))
  expect data_used(tab) == ["6.5 MB used"]
}

test "the next trip has all its data too if she chooses its day before leaving town" {
  tab = open_at("Download list")
  tab.type("Next day in town", "Today")
  tab.click(role(:checkbox, "Graphing lines"))
  tab.type("Next day in town", "Thursday, Mar 4")
  wait(16h)
  expect data_used(tab).is_empty() and tab.value("Next day in town") == "2"
}

test "the data gauge is drawn to scale" {
  tab = open_at("Download list")
  tab.click(role(:checkbox, "Graphing lines"))
  whole = tab.bounding_box(css("#data .gauge")).width

  // The bars slide to their new widths.
  expect becomes_true(5s, () => {
    bars = tab.bounding_boxes(css("#data .gauge span"))
    bars.map(bar => (150.0 * bar.width / whole).round()) == [21.0, 59.0, 70.0]
  })
}
