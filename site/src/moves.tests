import test_tabs { BrowserTab, css, open_tab, role }
import ./pages { choose, choose_file, go_to, space_field, to_download }
import ./rules/board { Board }
import ./rules/copies
import ./rules/drawn { years_board }

with test_tabs

fn saved_board(tab: BrowserTab) -> Board {
  tab.click(role(:button, "Your board"))
  tab.click("Save a copy")
  [file] = tab.downloads() else panic("there should be one download")
  copies.read_board(file.body.utf8_lossy()) else panic("a copy should read back")
}

test "a download is marked as extra only if it wasn't in the list, whether pressed or dragged" {
  tab = open_tab("/")
  tab.click("I have it: Telling a story")
  tab.drag(css("h3", text: "Systems of equations"), css("h3", text: "Photosynthesis"))
  tab.click("I have it: Speed and motion")
  tab.drag(css("h3", text: "Quadratic equations"), css("h3", text: "Photosynthesis"))
  expect saved_board(tab).trip.downloads.map(it => it.is_extra) == [false, false, true, true]
}

// On this board, a new search after each tick would end on other lessons.
test "a year's list stays put on the page as it's ticked, and through a reload" {
  set_time_limit(120s)
  tab = open_tab("/")
  choose_file(tab, copies.write(years_board(1)))
  go_to(tab, "Download list")
  tab.type("Next day in town", "Today")
  list = to_download(tab)
  for at, title in list {
    tab.click(role(:checkbox, title))
    expect to_download(tab) == list[at + 1..]
  }

  tab.reload()
  go_to(tab, "Download list")
  expect list.size > 5 and tab.texts(css(".checklist li.done strong")) == list
}

test "moving an older lesson back to Wanted frees nothing, and says what to do about that" {
  tab = open_tab("/")
  choose(tab, "Past simple", "Move to Wanted")
  expect tab.is_visible(
    "“Past simple” is wanted again. If you delete its file, look up your free space again."
  )
  go_to(tab, "Download list")
  expect tab.value(space_field).to_float() == 90.0
}
