// Saving her to a file, and loading her from one.
import test_tabs { BrowserTab, becomes_true, css, wait }
import ../game { Saved }
import ../helpers { open_game, open_saved, text_of }
import ../rules/helpers as rats { pearl_on_day_two, pearls_file }

with test_tabs

fn open_pearl() -> BrowserTab {
  open_saved(Saved { rat: :pearl, progress: pearl_on_day_two() })
}

fn save_file(tab: BrowserTab) -> Text {
  tab.click("Save to a file")
  (tab.downloads().last() else panic("nothing was downloaded")).text()
}

test "saving downloads her, changes nothing, and leaves her move fresh in her mind" {
  tab = open_pearl()
  expect becomes_true(1m, () => tab.count(css(".caption")) == 1)
  (screen, stored) = (tab.screen(), tab.stored(:local, "grand-finale"))
  (move, place) = (text_of(tab, ".caption strong"), tab.attribute(css(".rat"), "transform"))
  tab.press_in("Save to a file", each("enter", "space"))
  expect tab.downloads().map(file => (file.name, file.text()))
    == [("pearl-day-2.json", pearls_file)]
  expect tab.screen() == screen and tab.stored(:local, "grand-finale") == stored
  expect tab.attribute(css(".rat"), "transform") == place
  wait(200ms)
  tab.press("c")
  expect tab.texts(css("#last-click b")).first() == move
}

test "a file doesn't excuse an unpaid click, which can still be paid in the game" {
  tab = open_pearl()
  tab.press("c")
  expect save_file(tab) == pearls_file.replace(`value":100`, `value":88`)
  tab.press("t")
  expect text_of(tab, "#click-value, .news") == "100|Click, then food. She connects the two."
}

test "the file has her as she is now, even if the browser has refused to save her" {
  tab = open_pearl()
  tab.set_storage_full(true)
  tab.press("t")
  expect save_file(tab) == pearls_file.replace(`:9,`, `:8,`).replace(":31", ":32")
}

test "files aren't offered during a show" {
  tab = open_game()
  expect tab.is_visible("Save to a file")
  tab.click("Open the show anyway")
  expect not tab.is_visible("Save to a file")
}
