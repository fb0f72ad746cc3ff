// The free space that the page shows, as she ticks lessons off, types over it and changes her mind.
import test_tabs { BrowserTab, css, open_tab, role }
import ./pages {
  choose, choose_file, choose_on_board, data_used, enter, free_space, go_to, open_two_chains,
  space_field, to_download,
}

with test_tabs

fn press_box(tab: BrowserTab, title: Str) { tab.click(role(:checkbox, title)) }

fn set_size(tab: BrowserTab, title: Str, size: Str) {
  go_to(tab, "Board")
  choose(tab, title, "Edit")
  enter(tab, "Size in MB", size)
  go_to(tab, "Download list")
}

fn is_told_to_look(tab: BrowserTab) -> Bool {
  tab.screen().contains("look up your free space again")
}

test "taking back a download gives back no space that she has typed over since" {
  (tab, is_untick) = (open_two_chains(), each(true, false))
  expect to_download(tab) == ["Fractions", "Decimals", "Greetings"]
  press_box(tab, "Fractions")
  expect free_space(tab) == 20.0
  enter(tab, space_field, "50")
  if is_untick {
    press_box(tab, "Fractions")
  } else {
    choose_on_board(tab, "Fractions", "Move to Wanted")
  }

  expect free_space(tab) == 50.0 and is_told_to_look(tab)
  expect data_used(tab) == if is_untick { [] } else { ["30 MB used"] }
  expect to_download(tab) == ["Fractions", "Decimals", "Greetings"]
}

test "a reload keeps track of which ticks came after she typed her free space" {
  tab = open_two_chains()
  press_box(tab, "Fractions")
  enter(tab, space_field, "50")
  press_box(tab, "Greetings")
  expect free_space(tab) == 40.0
  tab.reload()
  go_to(tab, "Download list")
  press_box(tab, "Greetings")
  expect free_space(tab) == 50.0 and not is_told_to_look(tab)
  press_box(tab, "Fractions")
  expect free_space(tab) == 50.0 and is_told_to_look(tab)
}

test "a mistyped size costs no room once it's put right" {
  tab = open_two_chains()
  press_box(tab, "Greetings")
  expect free_space(tab) == 40.0
  set_size(tab, "Greetings", "100")
  expect free_space(tab) == 0.0 and tab.count(css("#space .warning")) == 1
  set_size(tab, "Greetings", "10")
  expect free_space(tab) == 40.0 and tab.count(css("#space .warning")) == 0
  expect to_download(tab) == ["Fractions", "Decimals"]
  set_size(tab, "Greetings", "4")
  expect free_space(tab) == 46.0
  press_box(tab, "Greetings")
  expect free_space(tab) == 50.0 and not is_told_to_look(tab)
}

test "a smaller size gives back only what was taken since she typed, and a deletion gives it all" {
  tab = open_two_chains()
  press_box(tab, "Fractions")
  enter(tab, space_field, "18")
  set_size(tab, "Fractions", "40")
  expect free_space(tab) == 8.0
  set_size(tab, "Fractions", "5")
  expect free_space(tab) == 18.0
  choose_on_board(tab, "Fractions", "Move to Learned")
  go_to(tab, "Make room")
  tab.click("I deleted it: Fractions")
  go_to(tab, "Download list")
  expect free_space(tab) == 23.0
}

test "moving this trip's download back frees all of it, and Undo makes that possible again" {
  tab = open_two_chains()
  press_box(tab, "Fractions")
  enter(tab, space_field, "50")
  tab.click("Undo the last change")
  choose_on_board(tab, "Fractions", "Move to Wanted")
  expect free_space(tab) == 50.0 and tab.is_visible("“Fractions” moved to Wanted.")
}

test "typing the very figure that the field shows counts as typing it" {
  (tab, key) = (open_two_chains(), each("enter", "tab"))
  press_box(tab, "Fractions")
  tab.type(space_field, tab.value(space_field))
  tab.press_in(space_field, key)
  press_box(tab, "Fractions")
  expect free_space(tab) == 20.0 and is_told_to_look(tab)
}

test "passing through the field without typing doesn't" {
  tab = open_two_chains()
  press_box(tab, "Fractions")
  tab.press_in(space_field, "tab")
  press_box(tab, "Fractions")
  expect free_space(tab) == 50.0 and not is_told_to_look(tab)
}

test "an untick keeps to any figure that she enters, and ignores what isn't a figure" {
  set_time_limit(120s)
  (tab, key) = (open_two_chains(), each("enter", "tab"))
  for (text, left) in [("20", 20.0), ("20.00", 20.0), ("0", 0.0), ("lots", 50.0), ("", 50.0)] {
    enter(tab, space_field, "50")
    press_box(tab, "Fractions")
    tab.type(space_field, text)
    tab.press_in(space_field, key)
    press_box(tab, "Fractions")
    expect free_space(tab) == left
  }
}

// She had ticked Fractions, which left 5 MB too little, and has learned Greetings.
const earlier_board: Str = `{"course":{"lessons":[`
  + `{"id":1,"title":"Fractions","subject":"Math","size":30,"minutes":60,"status":"on_phone"},`
  + `{"id":2,"title":"Greetings","subject":"English","size":10,"minutes":60,"status":"learned"}`
  + `],"next_id":3},"space":-5,"daily_minutes":60,`
  + `"trip":{"day":"2027-03-01","allowance":200,"downloads":[{"lesson":1,"size":30}]}}`

test "an earlier release's board or copy opens as if she had just typed the space that it shows" {
  (tab, is_copy) = (open_tab("/"), each(true, false))
  if is_copy { choose_file(tab, earlier_board) } else { tab.store(:unsent, "board", earlier_board) }
  go_to(tab, "Download list")
  expect free_space(tab) == 0.0 and tab.count(css("#space .warning")) == 0
  press_box(tab, "Fractions")
  expect free_space(tab) == 0.0 and is_told_to_look(tab)
  go_to(tab, "Make room")
  tab.click("I deleted it: Greetings")
  go_to(tab, "Download list")
  expect free_space(tab) == 10.0
}
