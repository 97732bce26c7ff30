// Steps that the page tests share.
import json
import test_tabs { BrowserTab, becomes_true, css, open_tab, role, wait }
import ./rules/helpers as rats
import ./rules/pay { Coins }
import ./rules/progress { Progress }
import ./rules/save_format { Saved, Stored }
import ./rules/tour { Town }
import ./rules/training { Training }

// Players' saves are under this key, so the tests don't take it from the code.
const save_key = "grand-finale"

// It's muted, since a test that makes a sound has to run in Chromium, which is slower.
pub fn open_game(browser: Str = "tab") -> BrowserTab {
  tab = open_tab("/", browser: browser)
  tab.set_frame_rate(5)
  set_muted(tab, true)
  tab
}

// These two load the page with something already saved.
pub fn open_with(contents: Saved) -> BrowserTab { open_with_text(rats.save_text(contents)) }

pub fn open_with_text(text: Str) -> BrowserTab {
  tab = open_game()
  set_saved_text(tab, text, is_heard: false)
  tab.reload()
  tab
}

pub fn saved_text(tab: BrowserTab) -> Text? { tab.stored(:local, save_key) }

pub fn read_save(tab: BrowserTab) -> Saved {
  Stored.read(saved_text(tab) else "")?.contents() else panic("it's unreadable")
}

// To the page, these three are another tab's writes.
pub fn set_saved_text(tab: BrowserTab, text: Str?, is_heard: Bool = true) {
  tab.store(:local, save_key, text, is_heard: is_heard)
}

pub fn write_save(tab: BrowserTab, contents: Saved, is_heard: Bool = true) {
  set_saved_text(tab, rats.save_text(contents), is_heard: is_heard)
}

pub fn set_muted(tab: BrowserTab, is_muted: Bool) {
  tab.store(:local, "{save_key}-muted", "{is_muted}")
}

// The unreadable text that the page kept when it saved over it.
pub fn unread_text(tab: BrowserTab) -> Text? { tab.stored(:local, "{save_key}.unread") }

pub fn erase_unread_text(tab: BrowserTab) { tab.store(:local, "{save_key}.unread", none) }

// Fig on day 1, for whom the click has its full value.
pub fn save_at_home(training: Training) -> Saved {
  Saved { progress: Progress { training, click_value: 100 } }
}

// Pearl on day 5, with a full pocket. Any shows before this town that `takings` lacks paid nothing.
pub fn save_in(
  town: Town,
  takings: [Coins] = [],
  training: Training = rats.star_training(),
) -> Saved {
  tour = rats.tour_in(town, takings: takings)
  progress = Progress { training, click_value: 100, pocket: 12, day: 5, tour, treats_given: 80 }
  Saved { rat: :pearl, progress }
}

// Fills in, from a new Fig's, each part that the game has always written and `sketch` lacks.
pub fn whole_save(sketch: Str) -> Text {
  var save = json.Tree.read_json(sketch) else panic("it isn't JSON")
  fig = json.Tree.read_json(rats.save_text(Saved {})) else panic("it's always JSON")
  if save.get("rat") is none { _ = save.put("rat", :text("fig")) }
  for name in ["training", "click_value", "pocket", "day", "props"] {
    if save.get("progress")?.get(name) is not none { continue }
    _ = save.put_at(["progress", name], fig.get("progress")?.get(name) else panic("she has it"))
  }

  save.json()
}

pub fn text_of(tab: BrowserTab, selector: Str) -> Text { tab.texts(css(selector)).join("|") }

// The day and the rat, the click's value, the pocket, and the town if she's on tour.
pub fn figures(tab: BrowserTab) -> Text { text_of(tab, "#day, #click-value, #pocket, #town") }

// They're found by the role that has a screen reader speak them.
pub fn alerts(tab: BrowserTab) -> List<Text> { tab.texts(role(:alert)).filter(text => text != "") }

pub fn click_and_treat(tab: BrowserTab, times: Int = 1) {
  for _ in 0..times {
    tab.click(css(".clicker"))
    tab.click("Treat")
  }
}

pub fn wait_to_see(tab: BrowserTab, text: Str) {
  expect becomes_true(2m, () => tab.is_visible(text))
}

pub fn cue_show(tab: BrowserTab) {
  tab.click(css(".open-show"))
  tab.click("Give the cue")
}

pub fn wait_for_review(tab: BrowserTab) {
  expect becomes_true(2m, () => tab.count(css("#cost")) == 1)
}

// Only a show at home ends with the offer of an encore.
pub fn watch_show(tab: BrowserTab) {
  cue_show(tab)
  wait_for_review(tab)
  expect tab.is_visible("Encore") == (tab.count(css("#town")) == 0)
}

// Each of the twelve shows' coins, and the total.
pub fn ledger(tab: BrowserTab) -> Text {
  "{tab.texts(css(".takings td:not(:first-child)")).join(" ")} = {text_of(tab, "#total")}"
}

pub fn look_away(tab: BrowserTab, time: Duration) {
  tab.hide()
  wait(time)
  tab.show()
}

pub fn save_file(tab: BrowserTab) -> Text {
  tab.click("Save to a file")
  (tab.downloads().last() else panic("nothing was downloaded")).text()
}

pub fn choose_file(tab: BrowserTab, contents: [u8], name: Str = "rat.json") {
  tab.add_file(name, "application/json", contents)
  tab.type(css("#her-file input"), name)
}

pub fn load_file(tab: BrowserTab, contents: Str) {
  choose_file(tab, contents)
  tab.click(css("dialog .danger"))
}

pub fn is_asking(tab: BrowserTab) -> Bool { tab.count(css("dialog .danger")) == 1 }

// Each way that a trainer can change what's saved.
pub type Change = teach | treat | prop | day | rat

pub fn make_change(tab: BrowserTab, change: Change) {
  match change {
    :teach => {
      expect becomes_true(1m, () => tab.count(css(".caption")) == 1)
      click_and_treat(tab, times: 2)
    }
    :treat => tab.click("Treat")
    :prop => tab.click("drum")
    :day => {
      for _ in 0..20 { tab.press("t") }
      tab.click(css(".placard button"))
    }
    :rat => {
      tab.click("New rat")
      tab.click(offer_of_new_rat(tab) else panic("it didn't ask"))
    }
  }
}

// The label of the button that retires the rat, if that question is open.
pub fn offer_of_new_rat(tab: BrowserTab) -> Text? {
  tab.texts(css("dialog button")).first_where(label => label.starts_with("Meet "))
}
