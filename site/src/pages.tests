// Helpers that the page's tests share.
import test_tabs { BrowserTab, css, in_row, open_blank_tab, open_tab, role }
import time
import ./rules/board { Board }
import ./rules/copies
import ./rules/course { Course }
import ./rules/pasting
import ./rules/samples { two_chains, with_volcanoes }
import ./rules/trip { Amount, Trip, days_after }

pub fn column(tab: BrowserTab, stage: Str) -> List<Text> {
  tab.texts(css("[data-stage={stage}] .lesson h3"))
}

// What a lesson's card says, in the parts that match `selector`.
pub fn on_card(tab: BrowserTab, title: Str, selector: Str) -> List<Text> {
  tab.texts(in_row(title, css(selector)))
}

pub fn choose(tab: BrowserTab, title: Str, item: Str) {
  tab.click("More for {title}")
  tab.click(item)
}

pub fn fill_in(tab: BrowserTab, title: Str, subject: Str, size: Str, minutes: Str) {
  tab.type("Title", title)
  tab.type("Subject", subject)
  tab.type("Size in MB", size)
  tab.type("Minutes to study", minutes)
}

pub fn pick_need(tab: BrowserTab, title: Str) {
  tab.type("Earlier lessons that it needs", title)
  tab.click(role(:option, title))
}

pub fn paste(tab: BrowserTab, text: Str) {
  tab.click(role(:button, "Paste a list"))
  tab.paste("Your list", text)
}

pub fn choose_file(tab: BrowserTab, contents: [u8]) {
  tab.add_file("board.json", "application/json", contents)
  tab.click(role(:button, "Your board"))
  tab.type(css("input[type=file]"), "board.json")
}

// The page hears this as it would another tab's save.
pub fn put_board(tab: BrowserTab, board: Board) { tab.store(:unsent, "board", copies.write(board)) }

pub fn saved_text(tab: BrowserTab) -> Text { tab.stored(:unsent, "board") else panic("it's saved") }

pub fn saved_board(tab: BrowserTab) -> Board {
  copies.read_board(saved_text(tab)) else panic("what's saved should read back")
}

pub fn go_to(tab: BrowserTab, name: Str) { tab.click(css("[role=tab] span", text: name)) }

pub fn open_at(name: Str) -> BrowserTab {
  tab = open_tab("/")
  go_to(tab, name)
  tab
}

pub fn open_phone(width: Int = 320, height: Int = 640) -> BrowserTab {
  tab = open_blank_tab()
  tab.add_touch_screen()
  tab.resize(width, height)
  tab.visit("/")
  tab
}

// The tests' clock starts on Monday, March 1.
fn today() -> time.Date { time.Date.of(2027, 3, 1) else panic("no such day") }

// It has the same limits as the two chains.
pub fn open_empty() -> BrowserTab {
  tab = open_tab("/")
  put_board(tab, Board(Course(), Trip(today(), 200), 50, 60))
  tab
}

pub fn open_two_chains(days_to_trip: Int = 0) -> BrowserTab {
  open_list_of(two_chains(days_after(today(), days_to_trip)))
}

pub fn open_volcanoes() -> BrowserTab { open_list_of(with_volcanoes(today())) }

// The trip is today, and the board has just these lines.
pub fn pasted(lines: [Text], data: Amount = 200, space: Amount = 200) -> Board {
  var board = Board(Course(), Trip(today(), data), space, 60)
  pasting.apply(edit board, lines.join("\n"), Set())
  board
}

pub fn open_pasted(lines: [Text], data: Amount = 200, space: Amount = 200) -> BrowserTab {
  open_list_of(pasted(lines, data: data, space: space))
}

fn open_list_of(board: Board) -> BrowserTab {
  tab = open_tab("/")
  put_board(tab, board)
  go_to(tab, "Download list")
  tab
}

// Does what's in a lesson's menu on the board, and comes back to the list.
pub fn choose_on_board(tab: BrowserTab, title: Str, item: Str) {
  go_to(tab, "Board")
  choose(tab, title, item)
  go_to(tab, "Download list")
}

pub const must_get = role(:menuitemcheckbox, "Must get")

// Sets or clears a lesson's Must get mark, and comes back to the list.
pub fn mark(tab: BrowserTab, title: Str) {
  go_to(tab, "Board")
  tab.click("More for {title}")
  tab.click(must_get)
  tab.press("escape")
  go_to(tab, "Download list")
}

// This comes back to the list too.
pub fn switch_to_spanish(tab: BrowserTab) {
  tab.click(role(:button, "Your board"))
  tab.click("Español")
  go_to(tab, "Descargas")
}

pub fn enter(tab: BrowserTab, field: Str, text: Str) {
  tab.type(field, text)
  tab.press_in(field, "enter")
}

// The lessons in the download list that aren't ticked yet.
pub fn to_download(tab: BrowserTab) -> List<Text> {
  tab.texts(css(".checklist li:not(.done) strong"))
}

pub fn data_used(tab: BrowserTab) -> List<Text> { tab.texts(css("#data .key .used")) }

pub fn free_space(tab: BrowserTab) -> F64? { tab.value(space_field).to_float() }

pub const data_field = "Data for each trip, in MB"
pub const space_field = "Free space on your phone now, in MB"
