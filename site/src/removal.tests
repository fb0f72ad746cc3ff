// What becomes of the lessons that needed one that she removes.
import test_tabs { BrowserTab, css, in_row, open_tab }
import ./pages {
  choose, enter, go_to, on_card, open_two_chains, pick_need, space_field, to_download,
}

with test_tabs

fn needs_of(tab: BrowserTab, title: Str) -> List<Text> { on_card(tab, title, ".needs") }

test "a removed lesson's prerequisites take its place, until that's undone" {
  tab = open_two_chains()
  enter(tab, space_field, "25")
  expect to_download(tab) == ["Greetings"]
  go_to(tab, "Board")
  choose(tab, "Decimals", "Remove from the board")
  expect tab.is_visible("“Percentages” will need “Fractions” instead.")
  tab.click("Remove")
  go_to(tab, "Download list")
  expect to_download(tab) == ["Greetings"]
  expect tab.texts(in_row("Percentages", css(".hint"))) == ["It has to wait for “Fractions”."]
  tab.click("Undo the last change")
  go_to(tab, "Board")
  expect needs_of(tab, "Percentages") == ["After “Decimals”"]
}

test "removing a learned lesson asks nothing, and passes nothing down" {
  tab = open_two_chains()
  enter(tab, space_field, "25")
  go_to(tab, "Board")
  choose(tab, "Decimals", "Move to Learned")
  choose(tab, "Decimals", "Remove from the board")
  expect tab.count(css("dialog")) == 0 and needs_of(tab, "Percentages").is_empty()
  go_to(tab, "Download list")
  expect to_download(tab) == ["Percentages", "Greetings"]
}

test "the question names no prerequisites if the lesson has none" {
  tab = open_two_chains()
  go_to(tab, "Board")
  choose(tab, "Fractions", "Remove from the board")
  expect tab.is_visible("It's needed for “Decimals”, which will then be suggested without it.")
}

test "a form that was open in another tab doesn't save over what a removal passed down" {
  (tab, other) = (open_two_chains(), open_tab("/"))
  go_to(tab, "Board")
  choose(tab, "Percentages", "Edit")
  pick_need(tab, "Greetings")
  choose(other, "Decimals", "Remove from the board")
  other.click("Remove")
  tab.press_in("Title", "enter")
  expect needs_of(other, "Percentages") == ["After “Fractions” and “Greetings”"]
}

type Picking = never_picks | picks_first | picks_between | picks_last

test "an open form keeps what's passed down a chain, whenever she picks another prerequisite" {
  set_time_limit(120s)
  (tab, other, picking) = (open_tab("/"), open_tab("/"), each(Picking.all))
  choose(tab, "Speed and motion", "Edit")
  for (moment, title) in [
    (Picking.picks_first, "Graphing lines"),
    (:picks_between, "Linear equations"),
  ] {
    if picking == moment { pick_need(tab, "The cell") }
    choose(other, title, "Remove from the board")
    other.click("Remove")
  }

  if picking == :picks_last { pick_need(tab, "The cell") }
  tab.press_in("Title", "enter")

  // A card only names what isn't learned.
  for title in ["Fractions", "The cell"] { choose(tab, title, "Move to Wanted") }

  picked = if picking == :never_picks { "" } else { " and “The cell”" }
  expect needs_of(tab, "Speed and motion") == ["After “Fractions”{picked}"]
}
