// Which sounds are played, and when.
import test_tabs { BrowserTab, wait }
import ./helpers {
  click_and_treat, cue_show, open_with, save_at_home, set_muted, text_of, wait_to_see,
}
import ./rules/helpers as rats
import ./rules/progress { Progress }
import ./rules/save_format { Saved }

with test_tabs, Speaker = FakeSpeaker {}

data FakeSpeaker {}

FakeSpeaker is Speaker {
  fn is_allowed(self) -> Bool { true }
  fn turn_on(self) {}
  fn turn_off(self) {}
  fn play(self, _tone: Tone) {}
}

const cue_tune: List<F64> = [392.0, 523.3, 659.3, 784.0]
const turn_tune: List<F64> = [196.0, 196.0, 261.6]
const reach_tune: List<F64> = [1568.0, 2349.0]
const tug_tune: List<F64> = [523.3, 659.3, 784.0, 1046.5]
const fanfare_tune: List<F64> = [523.3, 523.3, 523.3, 349.2, 698.5, 880.0, 1046.5]

fn pitches() -> List<F64> { Speaker.play.calls.map(call => call.args.tone.pitch) }

// She knows the routine, and the page has been loaded muted.
fn open_muted() -> BrowserTab { open_with(save_at_home(rats.star_training())) }

fn watch_clean_run(tab: BrowserTab) {
  wait_to_see(tab, "Encore")
  expect text_of(tab, "li b") == "Turn 100%|Reach 100%|Tug 100%"
}

test "a show has the cue's tune, each whole trick's and the fanfare" {
  tab = open_muted()
  tab.click("Mute")
  cue_show(tab)
  watch_clean_run(tab)
  expect pitches() == cue_tune + turn_tune + reach_tune + tug_tune + fanfare_tune
}

test "unmuting just after the cue brings back the rest of the show's sounds" {
  tab = open_muted()
  cue_show(tab)
  tab.click("Mute")
  watch_clean_run(tab)
  expect pitches() == turn_tune + reach_tune + tug_tune + fanfare_tune
}

type Screen = rehearsal | before_cue | after_turn
type Silence = from_the_start | before_a_click | after_a_click

test "however it was muted, nothing sounds until it's unmuted, and then every later trick does" {
  set_time_limit(120s)
  (silence, screen, is_other_tab) = (each(Silence.all), each(Screen.all), each(false, true))
  tab = open_muted()
  if silence != :from_the_start {
    tab.click("Mute")
    if silence == :after_a_click { click_and_treat(tab) }
    tab.click("Mute")
  }

  earlier = pitches().size
  click_and_treat(tab)
  match screen {
    :rehearsal => wait_to_see(tab, "Reach 100%")
    :before_cue => tab.click("Open the show")
    :after_turn => cue_show(tab)
  }

  if screen == :after_turn { wait_to_see(tab, "1 of 3 steps in order") }
  if screen == :rehearsal { wait(1s) }
  expect pitches().size == earlier
  if is_other_tab { set_muted(tab, false) } else { tab.click("Mute") }
  if screen == :rehearsal {
    wait_to_see(tab, "Tug 100%")
    wait(1s)
    expect pitches()[earlier..] == tug_tune
  } else {
    if screen == :before_cue { tab.click("Give the cue") }
    watch_clean_run(tab)
    opening: List<F64> = if screen == :before_cue { cue_tune + turn_tune } else { [] }
    expect pitches()[earlier..] == opening + reach_tune + tug_tune + fanfare_tune
  }
}

test "muting cuts short a fanfare that has begun" {
  tab = open_muted()
  tab.click("Mute")
  cue_show(tab)
  watch_clean_run(tab)
  expect Speaker.turn_off.calls.is_empty()
  if each(false, true) { set_muted(tab, true) } else { tab.click("Mute") }

  expect Speaker.turn_off.calls.size == 1
}

test "a tab that the browser won't yet let sound waits for a press, when another tab unmutes" {
  tab = open_muted()
  Speaker.is_allowed.answer_next(false)
  set_muted(tab, false)
  wait(10s)
  expect Speaker.turn_on.calls.is_empty() and pitches().is_empty()
  cue_show(tab)
  expect pitches() == cue_tune
}

test "a click sounds unless the game is paused, and a treat only if one is given" {
  tab = open_with(Saved { progress: Progress { pocket: 1, props: [], treats_given: 19 } })
  tab.click("Mute")
  for key in ["p", "c", "t"] { tab.press(key) }
  expect pitches().is_empty()
  for key in ["p", "c", "t"] { tab.press(key) }
  expect pitches() == [2600.0, 1900.0, 1320.0]
  for key in ["t", "c"] { tab.press(key) }
  expect pitches()[3..] == [2600.0, 1900.0]
}
