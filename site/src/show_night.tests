import json
import test_tabs { BrowserTab, becomes_true, css, wait }
import ./helpers {
  Change, click_and_treat, cue_show, look_away, make_change, open_game, open_with, save_at_home,
  text_of, wait_to_see, watch_show,
}
import ./rules/helpers as rats
import ./rules/moves { Prompt }
import ./rules/performance { Phase }
import ./rules/training { Training }

with test_tabs

test "a star waits for her cue, and then opens the safe for full marks" {
  tab = open_with(save_at_home(rats.star_training()))
  click_and_treat(tab, times: 2)
  tab.click("Open the show")
  wait(5s)
  expect text_of(tab, "#score") == "0 of 3 steps in order" and tab.count(css("li, .safe.open")) == 0
  tab.click("Give the cue")
  wait_to_see(tab, "1 of 3 steps in order")
  expect text_of(tab, ".won") == "Turn" and not tab.is_visible("Give the cue")
  wait_to_see(tab, "2 of 3 steps in order")
  expect tab.count(css(".ringing")) == 1
  wait_to_see(tab, "Encore")
  expect text_of(tab, "#score") == "3 of 3 steps in order"
  expect text_of(tab, ".counts b") == "Turn 100%|Reach 100%|Tug 100%"
  expect text_of(tab, "#cost") == "Trained in 1 day, on 2 treats."
  expect tab.count(css(".safe.open")) == 1 and tab.count(css(".confetti")) > 0

  tab.click("Encore")
  expect text_of(tab, "#score") == "0 of 3 steps in order" and tab.count(css(".safe.open")) == 0
}

test "an untrained rat potters about until the music runs out" {
  tab = open_game()
  watch_show(tab)
  expect text_of(tab, "h2, #score") == "Rat seen on stage|0 of 3 steps in order"
  expect tab.count(css("li")) == 12 and tab.count(css(".safe.open, .won")) == 0
}

test "opening the safe out of order scores nothing" {
  var training = Training()
  rats.reward(edit training, :cue, :attempt(:tug, 100), times: 10)
  tab = open_with(save_at_home(training))
  watch_show(tab)
  expect text_of(tab, "h2, #score") == "Fig skips to the cheese|0 of 3 steps in order"
  expect text_of(tab, ".out_of_order b") == "Tug 100%"
  expect tab.count(css(".safe.open")) == 1 and tab.count(css(".confetti")) == 0
}

test "her superstitious twirls come on stage with her" {
  var training = rats.star_training()
  for prompt in Prompt.all {
    rats.reward(edit training, prompt, :fidget(:twirl), times: 6)
  }

  tab = open_with(save_at_home(training))
  watch_show(tab)
  expect tab.texts(css(".superstition b")).has("Twirl")
  expect tab.has_text(css(".story"), "Nobody asked for the twirl")
}

test "the keys do nothing in a show, and a treat after it can't pay for a click before it" {
  tab = open_with(save_at_home(Training()))
  tab.press("c")
  tab.click("Open the show anyway")
  tab.click("Give the cue")
  tab.press("t")
  tab.press("c")
  tab.click("Back to rehearsal")
  tab.press("t")
  expect text_of(tab, "#click-value, #pocket") == "88|19"
}

test "a paused rehearsal is still paused after a show" {
  tab = open_game()
  tab.press("p")
  tab.click("Open the show anyway")
  tab.press("p")
  tab.click("Back to rehearsal")
  expect tab.is_visible("Paused.")
}

// When each act of a clean run comes to its height, in milliseconds from the cue, and when it's
// over. She sits for 1300, walks for 666, 726 and 641, and each trick peaks 525 into its 1500.
const clean_run: List<(Int, Text)> = [
  (2491, "1 of 3 steps in order"),
  (4717, "2 of 3 steps in order"),
  (6858, "3 of 3 steps in order"),
  (7833, "Encore"),
]

// At 50 frames a second, each of her four beats can end up to 20 milliseconds late.
fn expect_clean_run_on_time(tab: BrowserTab, already_played: Int = 0) {
  var played = already_played
  for (due, sight) in clean_run {
    wait(Duration.from_ms(due - 40 - played))
    expect not tab.is_visible(sight)
    wait(140ms)
    expect tab.is_visible(sight)
    played = due + 100
  }
}

fn open_star_show(is_paused: Bool, is_slow: Bool) -> BrowserTab {
  tab = open_with(save_at_home(rats.star_training()))
  tab.set_frame_rate(50)
  if is_paused { tab.click("Pause") }
  if is_slow { tab.click("Slow") }
  tab.click("Open the show")
  wait(1s)
  tab
}

test "a show plays at its own pace, whether or not the rehearsal is paused or slow" {
  (is_paused, is_slow) = (each(false, true), each(false, true))
  tab = open_star_show(is_paused, is_slow)
  tab.click("Give the cue")
  expect_clean_run_on_time(tab)
}

test "a show waits while its tab is hidden, all but a quarter of a second" {
  tab = open_star_show(false, false)
  tab.click("Give the cue")
  look_away(tab, each(2s, 1m))
  expect_clean_run_on_time(tab, already_played: 250)
}

test "a show plays to its end with the sound on" {
  set_time_limit(120s)
  tab = open_with(save_at_home(rats.star_training()))
  tab.click("Mute")
  expect tab.attribute("Mute", "aria-pressed") == "false"
  click_and_treat(tab)
  watch_show(tab)
  expect text_of(tab, "#score") == "3 of 3 steps in order"
}

test "at every moment, the scoreboard counts the listed moves that were done in order" {
  var training = rats.star_training()
  rats.reward(edit training, :after_turn, :attempt(each(:reach, :tug), 100), times: 12)
  tab = open_with(save_at_home(training))
  cue_show(tab)
  routine: List<Text> = ["Turn 100%", "Reach 100%", "Tug 100%"]
  while not tab.is_visible("Encore") {
    wait(400ms)
    var steps = 0
    for move in tab.texts(css("li b")) {
      if routine.get(steps) == move { steps += 1 }
    }

    expect text_of(tab, "#score") == "{steps} of 3 steps in order"
    expect tab.count(css(".won")) == steps and tab.count(css(".counts")) == steps
  }
}

test "an encore is drawn afresh" {
  tab = open_game()
  watch_show(tab)
  first_show = text_of(tab, "li b")
  tab.click("Encore")
  tab.click("Give the cue")
  wait_to_see(tab, "Encore")
  expect tab.count(css("li")) == 12 and text_of(tab, "li b") != first_show
}

test "a new rat from another tab doesn't perform with the old one's training" {
  tab = open_with(save_at_home(rats.star_training()))
  tab.click("Open the show")
  make_change(open_game(), :rat)
  tab.click("Give the cue")
  wait_to_see(tab, "Encore")
  expect text_of(tab, "#day, h2, #score")
    == "Day 1 with Biscuit|Rat seen on stage|0 of 3 steps in order"
}

test "whatever another tab does, and whenever, the show is that of the rat as she is now" {
  set_time_limit(120s)
  tab = open_with(save_at_home(rats.star_training()))
  tab.click("Open the show")
  (phase, change) = (each(Phase.all), each(Change.all))
  if phase != :waiting {
    tab.click("Give the cue")
    wait_to_see(tab, if phase == :over { "Encore" } else { "1 of 3 steps in order" })
  }

  other = open_game()

  // A star has nothing left to learn but a quirk.
  if change == :teach {
    for prop in ["drum", "bell", "safe"] { other.click(prop) }
  }

  make_change(other, change)
  needs_cue = phase == :waiting or change is :teach | :rat
  expect tab.is_visible("Give the cue") == needs_cue
  if needs_cue { tab.click("Give the cue") }
  wait_to_see(tab, "Encore")
  expect text_of(tab, "li b").contains("100%") == (change != :rat)
}

test "each listed move has its true mark, in words" {
  set_time_limit(120s)

  // She often loses her way, her tug can fall short, and only her twirl after the reach is a
  // ritual.
  tab = open_with(
    save_at_home(
      json.decode<Training>(
        `{"skills":[100,100,90],"habits":[[50,30,0,14,0,0,0],[0,70,0,14,0,0,0],[60,0,0,60,14,0,0]]}`
      )
    )
  )
  routine: List<Text> = ["Turn 100%", "Reach 100%", "Tug 100%"]
  var labels = Set<Text>()
  for _ in 0..5 {
    watch_show(tab)
    var steps = 0, is_after_reach = false, expected = List<Text>()
    for move in tab.texts(css("li b")) {
      label = match routine.find(move) {
        some(step) if step == steps => "counts"
        some(step) => if step < steps { "done already" } else { "out of order" }
        none if move.ends_with("%") => "unfinished"
        none => if move == "Twirl" and is_after_reach { "superstition" } else { "distracted" }
      }

      if label == "counts" { steps += 1 }
      if routine.has(move) { is_after_reach = move == "Reach 100%" }
      expected.push(label)
      labels.add(label)
    }

    expect tab.texts(css("li span")) == expected
    tab.click("Back to rehearsal")
  }

  expect labels.size == 6
}

fn next_eight_moves(tab: BrowserTab) -> List<Text> {
  var moves = List<Text>()
  for _ in 0..8 {
    for captions in [0, 1] {
      expect becomes_true(1m, () => tab.count(css(".caption")) == captions)
    }

    moves.push(text_of(tab, ".caption strong"))
  }

  moves
}

test "the rehearsal after each show is drawn afresh" {
  tab = open_game()
  var runs = Set<List<Text>>()
  for _ in 0..2 {
    for label in ["Open the show anyway", "Back to rehearsal"] { tab.click(label) }
    runs.add(next_eight_moves(tab))
  }

  expect runs.size == 2
}
