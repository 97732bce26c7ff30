// Steps that the page tests share.
import json
import test_tabs { BrowserTab, becomes_true, css, open_tab }
import ./game { Saved }
import ./rules/practice { Progress }
import ./rules/training { Training }

// It's muted, since a test that makes a sound has to run in Chromium, which is slower.
pub fn open_game() -> BrowserTab {
  tab = open_tab("/")
  tab.set_frame_rate(5)
  tab.store(:local, "grand-finale-muted", "true")
  tab
}

// Opens the page on a rat with this training, for whom the click has its full value.
pub fn open_with(training: Training) -> BrowserTab {
  tab = open_game()
  tab.store(:local, "grand-finale", json.encode(Saved {
    progress: Progress { training, click_value: 100 },
  }))

  tab
}

pub fn text_of(tab: BrowserTab, selector: Str) -> Text { tab.texts(css(selector)).join("|") }

pub fn click_and_treat(tab: BrowserTab, times: Int = 1) {
  for _ in 0..times {
    tab.click(css(".clicker"))
    tab.click("Treat")
  }
}

pub fn wait_to_see(tab: BrowserTab, text: Str) {
  expect becomes_true(2m, () => tab.is_visible(text))
}
