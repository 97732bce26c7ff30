// Which placard is on the stage.
import test_tabs { BrowserTab, css, wait }
import ../helpers { cue_show, open_with, save_at_home, save_in, text_of, write_save }
import ../rules/helpers as rats
import ../rules/training { Training }
import ../rules/units { Percent }

with test_tabs

fn placard(tab: BrowserTab) -> Text { text_of(tab, ".placard p, .placard button") }

// She has every link but the one from the turn to the reach.
fn bell_skipper(habit: Percent) -> Training {
  rats.master_with([
    (:cue, :trick(:turn), 100),
    (:after_reach, :trick(:tug), 100),
    (:after_turn, :trick(:tug), habit),
  ])
}

test "from a habit of 10 of skipping the bell, the sixth lesson asks for just the drum and the bell" {
  tab = open_with(save_at_home(bell_skipper(9)))
  expect text_of(tab, ".advice small, #lesson") == "Lesson 6 of 7|Link the whole routine"
  expect placard(tab) == ""

  write_save(tab, save_at_home(bell_skipper(10)))
  expect text_of(tab, ".advice small, #lesson") == "Lesson 6 of 7|Link turn to reach"
  expect text_of(tab, ".advice p")
    == "She has a habit of skipping the bell, so keep the safe covered for now. "
      + "Click a reach only when her last trick was a turn, and let everything else pass."
  offer = "Next: Link turn to reach|Set out the drum and the bell"
  expect placard(tab) == offer
  tab.press("c")
  expect placard(tab) == ""
  tab.press("t")
  expect placard(tab) == offer
}

test "at home, an empty pocket comes before the coach's offer, even just after a click" {
  tab = open_with(save_at_home(rats.star_training()))
  expect placard(tab) == "Fig is ready!|Raise the curtain"
  tab.press("c")
  expect placard(tab) == ""
  for _ in 0..20 { tab.press("t") }
  tab.press("c")
  expect placard(tab) == "Your pocket is empty.|Start day 2"
  tab.press("p")
  expect placard(tab) == "Paused.|Carry on"
}

test "on tour, a pause comes first, then the last show, an empty pocket and the coach's offer" {
  tab = open_with(save_in(:skirting_green))
  offer = "Next: Open with the reach|Set out the bell and the safe"
  expect placard(tab) == offer
  tab.press("c")
  expect placard(tab) == ""
  wait(3.3s)
  expect placard(tab) == offer

  for _ in 0..12 { tab.press("t") }
  tab.press("c")
  expect placard(tab) == "Your pocket is empty.|Raise the curtain"
  for _ in 0..3 {
    cue_show(tab)
    tab.click("Back to rehearsal")
  }

  expect placard(tab) == "That was her last show here.|Move on"
  tab.press("p")
  expect placard(tab) == "Paused.|Carry on"
}

test "a placard doesn't hand its focus on, so a second Enter can't press the next one" {
  tab = open_with(save_at_home(rats.star_training()))
  tab.click("drum")
  tab.press_in("Set out every prop", "enter")
  tab.press("enter")
  expect placard(tab) == "Fig is ready!|Raise the curtain" and tab.is_focused(css("#stage"))
}
