// Helpers that the page's tests share.
import test_tabs { BrowserTab, css, in_row }

pub fn column(tab: BrowserTab, stage: Str) -> List<Text> {
  tab.texts(css("[data-stage={stage}] .lesson h3"))
}

// What a lesson's card says, in the parts that match `selector`.
pub fn on_card(tab: BrowserTab, title: Str, selector: Str) -> List<Text> {
  tab.texts(in_row(title, css(selector)))
}

pub fn choose(tab: BrowserTab, title: Str, item: Str) {
  tab.click("More for {title}")
  tab.click(item)
}
