// Helpers that the page's tests share.
import test_tabs { BrowserTab, css }

pub fn column(tab: BrowserTab, stage: Str) -> List<Text> {
  tab.texts(css("[data-stage={stage}] .lesson h3"))
}
