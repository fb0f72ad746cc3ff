// Helpers that the page's tests share.
import test_tabs { BrowserTab, css, in_row, role }

pub fn column(tab: BrowserTab, stage: Str) -> List<Text> {
  tab.texts(css("[data-stage={stage}] .lesson h3"))
}

// What a lesson's card says, in the parts that match `selector`.
pub fn on_card(tab: BrowserTab, title: Str, selector: Str) -> List<Text> {
  tab.texts(in_row(title, css(selector)))
}

pub fn choose(tab: BrowserTab, title: Str, item: Str) {
  tab.click("More for {title}")
  tab.click(item)
}

pub fn fill_in(tab: BrowserTab, title: Str, subject: Str, size: Str, minutes: Str) {
  tab.type("Title", title)
  tab.type("Subject", subject)
  tab.type("Size in MB", size)
  tab.type("Minutes to study", minutes)
}

pub fn pick_need(tab: BrowserTab, title: Str) {
  tab.type("Earlier lessons that it needs", title)
  tab.click(role(:option, title))
}
