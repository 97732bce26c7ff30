// Steps that the page tests share.
import json
import test_tabs { BrowserTab, becomes_true, css, open_tab, wait }
import ./game { Saved }
import ./rules/helpers as rats
import ./rules/pay { Coins }
import ./rules/practice { Progress }
import ./rules/tour { Town }
import ./rules/training { Training }

// It's muted, since a test that makes a sound has to run in Chromium, which is slower.
pub fn open_game() -> BrowserTab {
  tab = open_tab("/")
  tab.set_frame_rate(5)
  tab.store(:local, "grand-finale-muted", "true")
  tab
}

// Opens the page on a rat with this training, for whom the click has its full value.
pub fn open_with(training: Training) -> BrowserTab {
  tab = open_game()
  tab.store(:local, "grand-finale", json.encode(Saved {
    progress: Progress { training, click_value: 100 },
  }))

  tab
}

// Pearl on day 5, with a full pocket. Any shows before this town that `takings` lacks paid nothing.
pub fn save_in(
  town: Town,
  takings: [Coins] = [],
  training: Training = rats.star_training(),
) -> Saved {
  tour = rats.tour_in(town, takings: takings)
  Saved { rat: :pearl, progress: Progress { training, click_value: 100, pocket: 12, day: 5, tour } }
}

// Fills in, from a new Fig's, each part that the game has always written and `sketch` lacks.
pub fn whole_save(sketch: Str) -> Text {
  var save = json.Tree.read_json(sketch) else panic("it isn't JSON")
  fig = json.Tree.read_json(json.encode(Saved {})) else panic("it's always JSON")
  if save.get("rat") is none { _ = save.put("rat", :text("fig")) }
  for name in ["training", "click_value", "pocket", "day", "props"] {
    if save.get("progress")?.get(name) is not none { continue }
    _ = save.put_at(["progress", name], fig.get("progress")?.get(name) else panic("she has it"))
  }

  save.json()
}

pub fn open_saved(contents: Saved) -> BrowserTab { open_save(json.encode(contents)) }

pub fn read_save(tab: BrowserTab) -> Saved {
  json.try_decode<Saved>(tab.stored(:local, "grand-finale") else "") else panic("it's unreadable")
}

// Opens the page with this text already saved.
pub fn open_save(text: Str) -> BrowserTab {
  tab = open_game()
  tab.store(:local, "grand-finale", text, is_heard: false)
  tab.reload()
  tab
}

pub fn text_of(tab: BrowserTab, selector: Str) -> Text { tab.texts(css(selector)).join("|") }

pub fn click_and_treat(tab: BrowserTab, times: Int = 1) {
  for _ in 0..times {
    tab.click(css(".clicker"))
    tab.click("Treat")
  }
}

pub fn wait_to_see(tab: BrowserTab, text: Str) {
  expect becomes_true(2m, () => tab.is_visible(text))
}

pub fn cue_show(tab: BrowserTab) {
  tab.click(css(".open-show"))
  tab.click("Give the cue")
}

pub fn wait_for_review(tab: BrowserTab) {
  expect becomes_true(2m, () => tab.count(css("#cost")) == 1)
}

// Each of the twelve shows' coins, and the total.
pub fn ledger(tab: BrowserTab) -> Text {
  "{tab.texts(css(".takings td:not(:first-child)")).join(" ")} = {text_of(tab, "#total")}"
}

pub fn look_away(tab: BrowserTab, time: Duration) {
  tab.hide()
  wait(time)
  tab.show()
}

// Each way that a trainer can change what's saved.
pub type Change = teach | treat | prop | day | rat

pub fn make_change(tab: BrowserTab, change: Change) {
  match change {
    :teach => {
      expect becomes_true(1m, () => tab.count(css(".caption")) == 1)
      click_and_treat(tab, times: 2)
    }
    :treat => tab.click("Treat")
    :prop => tab.click("drum")
    :day => {
      for _ in 0..20 { tab.press("t") }
      tab.click(css(".placard button"))
    }
    :rat => {
      tab.click("New rat")
      tab.click(offer_of_new_rat(tab) else panic("it didn't ask"))
    }
  }
}

// The label of the button that retires the rat, if that question is open.
pub fn offer_of_new_rat(tab: BrowserTab) -> Text? {
  tab.texts(css("dialog button")).first_where(label => label.starts_with("Meet "))
}
