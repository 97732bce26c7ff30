import test_tabs { BrowserTab, becomes_true, css, wait }
import ../helpers {
  click_and_treat, open_game, open_with, open_with_text, save_in, set_saved_text, text_of,
  whole_save,
}
import ../rules/helpers as rats

with test_tabs

test "the first lesson ends when the click is worth 60, and the next asks for its prop" {
  tab = open_game()
  click_and_treat(tab, times: 2)
  expect text_of(tab, "#lesson") == "Make the click mean food"
  expect not tab.is_visible("Set out just the safe")
  click_and_treat(tab)
  expect text_of(tab, "#lesson") == "Shape the tug"
  expect text_of(tab, "li.done") == "Make the click mean food"
  tab.click("Set out just the safe")
  expect ["drum", "bell", "safe"].map(prop => tab.is_checked(prop)) == [false, false, true]
}

test "doing just what the page says takes a new rat through every lesson" {
  set_time_limit(300s)
  tab = open_game()
  click_and_treat(tab, times: 3)
  var seen = Set<Text>()
  while not seen.has("Show night") {
    while tab.count(css(".placard")) > 0 { tab.click(css(".placard button")) }
    while tab.count(css(".clicker.now")) == 0 { wait(1s) }
    click_and_treat(tab)
    seen.add(text_of(tab, "#lesson"))
  }

  expect seen.size == 6
  expect text_of(tab, ".skill") == "100%|100%|100%"
  expect tab.count(css(".linked")) == 2
  tab.click("Raise the curtain")
  expect tab.is_focused("Give the cue")
}

test "home from Upper Attic, the coach's words, props and glow mend one link at a time" {
  set_time_limit(120s)
  training = rats.master_with([
    (:cue, :trick(:reach), 100),
    (:after_reach, :trick(:turn), 100),
    (:after_turn, :trick(:tug), 100),
  ])
  tab = open_with(save_in(:upper_attic, training: training))
  for label in ["Go home", "End the tour"] { tab.click(label) }
  for (lesson, props, words, move) in [
    ("Lesson 4 of 7|Link reach to tug", "the bell and the safe", "open the safe", "Tug"),
    ("Lesson 5 of 7|Shape the turn", "just the drum", "each fuller turn", "Turn"),
    ("Lesson 6 of 7|Link turn to reach", "the drum and the bell", "last trick was a turn", "Reach"),
  ] {
    tab.click("Set out {props}")
    expect text_of(tab, ".advice small, #lesson") == lesson and tab.has_text(css(".advice"), words)
    while text_of(tab, ".advice small, #lesson") == lesson {
      expect not tab.is_visible("Go on tour")
      expect becomes_true(1m, () => tab.count(css(".clicker.now")) == 1)
      wait(600ms)
      expect text_of(tab, ".caption strong") == "{move} 100%"
      click_and_treat(tab)
    }
  }

  expect tab.is_visible("Go on tour") and tab.is_visible("Set out every prop")
}

fn calls_it_a_noise(tab: BrowserTab) -> Bool { tab.has_text(css(".advice"), "noise") }

fn calls_it_weak(tab: BrowserTab) -> Bool { tab.has_text(css(".advice"), "weak") }

test "the coach calls the click a noise at first, and weak once it has been paid" {
  tab = open_game()
  expect tab.has_text(css(".advice"), "so far the click is only a noise") and not calls_it_weak(tab)
  click_and_treat(tab)
  expect text_of(tab, "#click-value") == "30" and calls_it_weak(tab) and not calls_it_a_noise(tab)
  click_and_treat(tab, times: 2)
  expect text_of(tab, "#click-value, #lesson") == "66|Shape the tug"
  tab.press("c")
  wait(3.3s)
  expect text_of(tab, "#click-value, #lesson") == "58|Make the click mean food"
  expect calls_it_weak(tab) and not calls_it_a_noise(tab)
}

test "at every value of the click, the coach's words fit the figure that's shown" {
  set_time_limit(120s)
  tab = open_game()
  for value in 0..=100 {
    set_saved_text(tab, whole_save("\{\"progress\":\{\"click_value\":{value}}}"))
    expect text_of(tab, "#click-value") == "{value}"
    expect (text_of(tab, "#lesson") == "Make the click mean food") == (value < 60)
    expect calls_it_a_noise(tab) == (value == 0)
    expect calls_it_weak(tab) == (1 <= value <= 59)
    if 1 <= value <= 59 {
      expect tab.has_text(css(".advice"), "The click means something to her, but it’s weak.")
      expect tab.has_text(css(".advice"), "Clicks with treats will bring its value to 60.")
    }
  }
}

test "a click that's still owed its treat is described at the value that's shown" {
  tab = open_with_text(whole_save(`{"progress":{"click_value":1}}`))
  tab.press("c")
  expect text_of(tab, "#click-value") == "1" and calls_it_weak(tab) and not calls_it_a_noise(tab)
  wait(3.3s)
  expect text_of(tab, "#click-value") == "0" and calls_it_a_noise(tab) and not calls_it_weak(tab)
}
