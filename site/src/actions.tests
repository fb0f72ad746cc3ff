import test_tabs { BrowserTab, css, open_tab, role }
import ./pages {
  choose, choose_file, column, free_space, go_to, mark, open_pasted, saved_board, space_field,
  to_download,
}
import ./rules/copies
import ./rules/drawn { years_board }

with test_tabs

test "a download is marked as extra only if it wasn't in the list, whether pressed or dragged" {
  tab = open_tab("/")
  tab.click("I have it: Telling a story")
  tab.drag(css("h3", text: "Systems of equations"), css("h3", text: "Photosynthesis"))
  tab.click("I have it: Speed and motion")
  tab.drag(css("h3", text: "Quadratic equations"), css("h3", text: "Photosynthesis"))
  expect saved_board(tab).trip.downloads.map(it => it.is_extra) == [false, false, true, true]
}

// On this board, a new search after each tick would end on other lessons.
test "a year's list stays put on the page as it's ticked, and through a reload" {
  set_time_limit(120s)
  tab = open_tab("/")
  choose_file(tab, copies.write(years_board(1)))
  go_to(tab, "Download list")
  tab.type("Next day in town", "Today")
  list = to_download(tab)
  for at, title in list {
    tab.click(role(:checkbox, title))
    expect to_download(tab) == list[at + 1..]
  }

  tab.reload()
  go_to(tab, "Download list")
  expect list.size > 5 and tab.texts(css(".checklist li.done strong")) == list
}

test "moving an older lesson back to Wanted frees nothing, and says what to do about that" {
  tab = open_tab("/")
  choose(tab, "Past simple", "Move to Wanted")
  expect tab.is_visible(
    "“Past simple” is wanted again. If you delete its file, look up your free space again."
  )
  go_to(tab, "Download list")
  expect free_space(tab) == 90.0
}

// Drops a lesson just inside the top or the bottom of a column.
fn drop_in(tab: BrowserTab, title: Str, stage: Str, is_on_top: Bool = false) {
  target = css("[data-stage={stage}] .sortable")
  go_to(tab, "Board")
  tab.hover(css("h3", text: title))
  tab.pointer_down()
  box = tab.bounding_box(target)
  tab.point_at(target, box.width / 2.0, if is_on_top { 5.0 } else { box.height - 5.0 })
  tab.pointer_up()
}

fn expect_finished(tab: BrowserTab) {
  go_to(tab, "Download list")
  expect tab.texts(css(".total")) == ["That's everything for this trip."]
}

test "dragging the listed lessons to her phone finishes the list, wherever she drops them" {
  set_time_limit(120s)
  tab = open_pasted(
    ["Math; Algebra; 5; 240", "English; Reading; 5; 180"]
      + List.filled_by(3, at => "Art; Video {at + 1}; 60; 20")
  )

  tab.resize(1280, 1600)
  expect to_download(tab) == ["Algebra", "Reading"]
  drop_in(tab, "Algebra", "on_phone")
  go_to(tab, "Download list")
  expect to_download(tab) == ["Reading"]

  is_on_top = each(false, true)
  drop_in(tab, "Reading", "on_phone", is_on_top: is_on_top)
  expect column(tab, "on_phone")
    == if is_on_top { ["Reading", "Algebra"] } else { ["Algebra", "Reading"] }
  expect_finished(tab)
  drop_in(tab, "Algebra", "studying")
  expect column(tab, "studying") == ["Algebra"]
  expect_finished(tab)
  tab.reload()
  expect_finished(tab)
}

test "starting a lesson that she had to get leaves a finished list finished" {
  tab = open_pasted(
    [
      "Math; Fractions; 10; 60",
      "Math; Decimals; 10; 60",
      "English; Greetings; 10; 60",
      "Science; Volcanoes; 35; 420",
    ],
    space: 100,
  )

  mark(tab, "Volcanoes")
  expect to_download(tab) == ["Volcanoes", "Fractions"]
  for title in ["Volcanoes", "Fractions"] { tab.click(role(:checkbox, title)) }

  go_to(tab, "Board")
  tab.click("Start: Volcanoes")
  expect_finished(tab)
}
