// The free space that the page shows, as she ticks lessons off, types over it and changes her mind.
import test_tabs { BrowserTab, css, role }
import ./pages { choose_on_board, enter, go_to, open_two_chains, space_field, to_download }

with test_tabs

fn free_space(tab: BrowserTab) -> Text { tab.value(space_field) }

fn data_used(tab: BrowserTab) -> List<Text> { tab.texts(css("#data .key .used")) }

fn press_box(tab: BrowserTab, title: Str) { tab.click(role(:checkbox, title)) }

fn is_told_to_look(tab: BrowserTab) -> Bool {
  tab.screen().contains("look up your free space again")
}

test "taking back a download gives back no space that she has typed over since" {
  (tab, is_untick) = (open_two_chains(), each(true, false))
  expect to_download(tab) == ["Fractions", "Decimals", "Greetings"]
  press_box(tab, "Fractions")
  expect free_space(tab) == "20.00"
  enter(tab, space_field, "50")
  if is_untick {
    press_box(tab, "Fractions")
  } else {
    choose_on_board(tab, "Fractions", "Move to Wanted")
  }

  expect free_space(tab) == "50.00" and is_told_to_look(tab)
  expect data_used(tab) == if is_untick { [] } else { ["30 MB used"] }
  expect to_download(tab) == ["Fractions", "Decimals", "Greetings"]
}

test "a reload keeps track of which ticks came after she typed her free space" {
  tab = open_two_chains()
  press_box(tab, "Fractions")
  enter(tab, space_field, "50")
  press_box(tab, "Greetings")
  expect free_space(tab) == "40.00"
  tab.reload()
  go_to(tab, "Download list")
  press_box(tab, "Greetings")
  expect free_space(tab) == "50.00" and not is_told_to_look(tab)
  press_box(tab, "Fractions")
  expect free_space(tab) == "50.00" and is_told_to_look(tab)
}
