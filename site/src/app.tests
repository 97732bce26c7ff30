import test_tabs { css, open_tab, wait }
import ./helpers { click_and_treat, open_game, saved_text }

with test_tabs

test "the rat explores the stage by herself" {
  tab = open_tab("/")
  at_first = tab.attribute(css(".rat"), "transform")
  wait(3s)
  expect tab.attribute(css(".rat"), "transform") != at_first
}

test "no shortcut that's pressed in a show changes the rehearsal" {
  tab = open_game()
  if each(false, true) { tab.click("Pause") }
  rehearsal = tab.screen()
  tab.click("Open the show anyway")
  tab.press(commands[each(0..commands.size)].keys)
  tab.click("Back to rehearsal")
  expect tab.screen() == rehearsal and saved_text(tab) is none
}

test "muting is remembered" {
  tab = open_tab("/")
  expect tab.attribute("Mute", "aria-pressed") == "false"
  tab.click("Mute")
  tab.reload()
  expect tab.attribute("Mute", "aria-pressed") == "true"
}

test "both screens fit a phone, with the clicker in sight below the stage" {
  tab = open_game()
  tab.resize(360, 640)
  click_and_treat(tab, times: 3)
  expect not tab.overflows_horizontally(css("html"))
  clicker = tab.bounding_box(css(".clicker"))
  expect tab.bounding_box(css(".stage")).y >= 0.0 and clicker.y + clicker.height < 640.0
  tab.click("Open the show anyway")
  expect not tab.overflows_horizontally(css("html"))
  expect tab.bounding_box(css(".stage")).y >= 0.0
}

test "pressing things at random breaks nothing" {
  set_time_limit(120s)
  open_game().run_random_steps(60)
}
