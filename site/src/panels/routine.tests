import test_tabs { css, wait }
import ../helpers { open_game, open_with, save_at_home, text_of, wait_to_see }
import ../rules/helpers as rats
import ../rules/training { Training }

with test_tabs

test "each step shows her skill, her odds, its link and its superstitions" {
  var training = Training()
  rats.reward(edit training, :cue, :attempt(:tug, 100))
  rats.reward(edit training, :after_turn, :attempt(:reach, 45))
  rats.reward(edit training, :after_turn, :fidget(:twirl))
  rats.reward(edit training, :after_reach, :attempt(:tug, 100), times: 2)
  tab = open_with(save_at_home(training))
  expect text_of(tab, ".skill") == "20%|45%|100%"

  // The right trick holds 96 of 492 tickets, 96 of 492, and 400 of 636.
  expect text_of(tab, ".chance") == "20% likely|20% likely|63% likely"
  expect tab.attribute(css(".step-tug .right"), "style")?.contains("63") == true
  expect text_of(tab, ".linked h2") == "3. Tug"
  expect [".step-reach .blocked", ".blocked"].map(it => tab.count(css(it))) == [1, 1]
  expect text_of(tab, ".step-reach .superstition") == "Superstition: twirls first"
  expect tab.count(css(".superstition")) == 1
}

test "a switch puts its prop away, and that's remembered" {
  tab = open_game()
  tab.click("drum")
  tab.click("bell")
  tab.reload()
  expect not tab.is_checked("drum") and tab.is_checked("safe")
  expect [".drum", ".sheet", ".bell.raised", ".safe"].map(it => tab.count(css(it))) == [0, 1, 1, 1]
  tab.click("drum")
  expect [".drum", ".sheet"].map(it => tab.count(css(it))) == [1, 0]
}

test "she stops a trick whose prop is put away in the middle of it" {
  tab = open_game()
  tab.click("drum")
  tab.click("bell")
  wait_to_see(tab, "No closer")
  tab.click("safe")
  for _ in 0..40 {
    expect not text_of(tab, ".caption").contains("%")
    wait(500ms)
  }
}

test "clicking a closer try moves her usual try up to it" {
  tab = open_with(save_at_home(Training()))
  tab.click("drum")
  tab.click("bell")
  wait_to_see(tab, "Closer than usual!")
  shown = text_of(tab, ".caption strong")
  tab.press("c")
  expect shown == "Tug " + text_of(tab, ".step-tug .skill") and shown != "Tug 20%"
}
