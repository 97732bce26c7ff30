// Steps that the page tests share.
import test_tabs { BrowserTab, becomes_true, css, open_tab }

pub fn open_game() -> BrowserTab {
  tab = open_tab("/")
  tab.set_frame_rate(10)
  tab
}

pub fn text_of(tab: BrowserTab, selector: Str) -> Text { tab.texts(css(selector)).join("|") }

pub fn click_and_treat(tab: BrowserTab, times: Int = 1) {
  for _ in 0..times {
    tab.click(css(".clicker"))
    tab.click("Treat")
  }
}

pub fn wait_to_see(tab: BrowserTab, text: Str) {
  expect becomes_true(2m, () => tab.is_visible(text))
}
