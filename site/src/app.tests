import test_tabs { css, open_tab, wait }
import ./helpers {
  click_and_treat, figures, open_game, saved_text, set_saved_text, text_of, whole_save,
}

with test_tabs

test "the rat explores the stage by herself" {
  tab = open_tab("/")
  at_first = tab.attribute(css(".rat"), "transform")
  wait(3s)
  expect tab.attribute(css(".rat"), "transform") != at_first
}

test "a reload keeps her progress, and doesn't excuse an unpaid click" {
  tab = open_game()
  click_and_treat(tab, times: 2)
  tab.reload()
  expect text_of(tab, "#click-value, #pocket") == "51|18"
  tab.press("c")
  tab.reload()
  expect text_of(tab, "#click-value, #pocket") == "44|18"
}

test "two tabs train the same rat" {
  first = open_game()
  second = open_game()
  click_and_treat(first)
  click_and_treat(second)
  expect text_of(first, "#click-value, #pocket") == "51|18"
}

test "a save that breaks the rules gives a fresh start" {
  tab = open_game()
  click_and_treat(tab)
  set_saved_text(tab, whole_save(`{"progress": {"pocket": 999}}`))
  tab.reload()
  expect text_of(tab, "#click-value, #pocket") == "0|20"
}

test "no shortcut that's pressed in a show changes the rehearsal" {
  tab = open_game()
  if each(false, true) { tab.click("Pause") }
  rehearsal = tab.screen()
  tab.click("Open the show anyway")
  tab.press(commands[each(0..commands.size)].keys)
  tab.click("Back to rehearsal")
  expect tab.screen() == rehearsal and saved_text(tab) is none
}

test "muting is remembered" {
  tab = open_tab("/")
  expect tab.attribute("Mute", "aria-pressed") == "false"
  tab.click("Mute")
  tab.reload()
  expect tab.attribute("Mute", "aria-pressed") == "true"
}

test "both screens fit a phone, with the clicker in sight below the stage" {
  tab = open_game()
  tab.resize(360, 640)
  click_and_treat(tab, times: 3)
  expect not tab.overflows_horizontally(css("html"))
  clicker = tab.bounding_box(css(".clicker"))
  expect tab.bounding_box(css(".stage")).y >= 0.0 and clicker.y + clicker.height < 640.0
  tab.click("Open the show anyway")
  expect not tab.overflows_horizontally(css("html"))
  expect tab.bounding_box(css(".stage")).y >= 0.0
}

test "pressing things at random breaks nothing" {
  set_time_limit(120s)
  open_game().run_random_steps(60)
}

test "the game goes on when nothing can be saved" {
  tab = open_game()
  click_and_treat(tab)
  tab.set_storage_full(true)
  click_and_treat(tab)
  expect text_of(tab, "#click-value, #pocket") == "51|18"
  tab.click("New rat")
  tab.click("Meet Biscuit")
  expect figures(tab) == "Day 1 with Biscuit|0|20"
}
