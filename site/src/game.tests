// Saves that can and can't be read.
import test_tabs { BrowserTab, css, role }
import ./helpers { click_and_treat, make_change, open_game, open_save, text_of }

with test_tabs

const fresh_start = "Day 1 with Fig|0|20"

fn figures(tab: BrowserTab) -> Text { text_of(tab, "#day, #click-value, #pocket") }

// It's found by the role that has a screen reader speak it.
fn has_notice(tab: BrowserTab) -> Bool {
  alerts = tab.texts(role(:alert)).filter(text => text != "")
  if alerts.is_empty() { return false }
  expect alerts == ["Your saved rat couldn’t be read, so you’re starting afresh with Fig."]
  true
}

test "an unreadable save is announced and kept, and training goes on under the notice" {
  old_text = `{"rat":"pearl","progress":{"pocket":999}}`
  tab = open_save(old_text)
  expect figures(tab) == fresh_start and has_notice(tab)
  click_and_treat(tab)
  expect figures(tab) == "Day 1 with Fig|30|19" and has_notice(tab)
  expect tab.stored(:local, "grand-finale.unread") == old_text
  tab.reload()
  expect figures(tab) == "Day 1 with Fig|30|19" and not has_notice(tab)
}

test "a save that turns unreadable is announced too, and the keyboard dismisses the notice" {
  tab = open_game()
  expect not has_notice(tab)
  make_change(tab, :rat)
  expect figures(tab) == "Day 1 with Biscuit|0|20" and not has_notice(tab)
  tab.store(:local, "grand-finale", "not json")
  expect figures(tab) == fresh_start and has_notice(tab)
  tab.press_in("Dismiss", each("enter", "space"))
  expect not has_notice(tab) and not tab.is_visible("Dismiss")
  tab.press("c")
  tab.press("t")
  expect figures(tab) == "Day 1 with Fig|30|19"
}
