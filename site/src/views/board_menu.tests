import test_tabs { css, open_blank_tab, open_tab, role }
import ../pages {
  choose, choose_file, column, data_field, enter, fill_in, go_to, pick_need, saved_text,
  space_field, to_download,
}

with test_tabs

test "she can start her own board, and get a first list from it" {
  tab = open_tab("/")
  tab.click("Start my own board")
  expect tab.count(css(".lesson")) == 0 and tab.count(css(".example")) == 0
  enter(tab, space_field, "100")
  tab.click(role(:button, "Add a lesson"))
  fill_in(tab, "Angles", "Geometry", "20", "60")
  tab.click("Save and add another")
  fill_in(tab, "Triangles", "Geometry", "5", "60")
  pick_need(tab, "Angles")
  tab.click("Save")
  tab.click("Set your limits")
  enter(tab, data_field, "24")
  expect to_download(tab) == ["Angles"]
  enter(tab, data_field, "25")
  expect to_download(tab) == ["Angles", "Triangles"]
  expect tab.has_text(css(".backups"), "You'll have nothing else to turn to.")
  expect tab.texts(css(".advice")) == ["Add more lessons to fill the gap."]
}

test "every tab of an empty board has something to say" {
  tab = open_tab("/")
  tab.click("Start my own board")
  expect tab.is_visible("Set up your board") and tab.count(css(".stage .hint")) == 4
  go_to(tab, "Download list")
  expect tab.has_text(css(".total"), "There's nothing to download yet.")
  go_to(tab, "Make room")
  expect tab.has_text(css(".deletable"), "Nothing can go yet.")
}

test "her own board is only replaced if she says so, and even that can be undone" {
  tab = open_tab("/")
  tab.click("Keep this one")
  for (answer, left) in [("Cancel", 16), ("Replace it", 0)] {
    tab.click(role(:button, "Your board"))
    tab.click("Start a new board")
    expect tab.is_visible("Its 16 lessons will be taken off.")
    tab.click(answer)
    expect tab.count(css(".lesson")) == left
  }

  tab.click("Undo")
  expect tab.count(css(".lesson")) == 16
}

test "an example that she has written her own lesson over isn't replaced without a question" {
  tab = open_tab("/")
  choose(tab, "Fractions", "Edit")
  fill_in(tab, "Clay", "Art", "1", "30")
  tab.click("Save")
  tab.click(role(:button, "Your board"))
  tab.click("Start a new board")
  expect tab.is_visible("Replace your board?") and column(tab, "learned").has("Clay")
}

test "a copy opens on another phone" {
  tab = open_tab("/")
  tab.click("Start: Photosynthesis")
  tab.click("I have it: Speed and motion")
  tab.click(role(:button, "Your board"))
  tab.click("Save a copy")
  [file] = tab.downloads() else panic("there should be one download")
  expect file.name == "market-day-2027-03-01.json"
  expect file.body.utf8_lossy() == saved_text(tab)

  other = open_tab("/", browser: "another phone")
  choose_file(other, file.body)
  expect column(other, "studying") == ["Linear equations", "Photosynthesis"]
}

test "a file that isn't a board changes nothing" {
  tab = open_tab("/")
  choose_file(tab, `{"course": 3}`)
  expect tab.is_visible("That file isn't a copy of a board.") and tab.count(css(".lesson")) == 16
}

test "she's told if what was saved can't be read" {
  tab = open_tab("/")
  expect tab.count(css(".alert.danger")) == 0
  tab.store(:unsent, "board", "scribble")
  tab.reload()
  expect tab.has_text(css(".alert.danger"), "couldn't be read")
}
