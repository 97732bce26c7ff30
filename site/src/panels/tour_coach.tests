import test_tabs { BrowserTab, css, wait }
import ../helpers { open_with, read_save, save_in, text_of, write_save }
import ../rules/helpers as rats
import ../rules/moves { Trick }
import ../rules/progress { Progress }
import ../rules/save_format { Saved }
import ../rules/tour { Town }

with test_tabs

// Whether the coach's words ask for a click on the last of the tricks since the cue.
fn asks_for(words: Str, tricks: [Text]) -> Bool {
  match tricks {
    [only] => words.contains("Click a {only} only when it’s her first trick since the cue")
    [.., before, trick] => words.contains("Click a {trick} only when her last trick was a {before}")
    [] => false
  }
}

// Waits for her to begin a move, and gives its name. Nothing may light up on the way.
fn next_move(tab: BrowserTab) -> Text {
  for captions in [0, 1] {
    while tab.count(css(".caption")) != captions {
      wait(100ms)
      expect tab.count(css(".clicker.now, .caption.due, .caption.clicked, .caption .whole")) == 0
    }
  }

  text_of(tab, ".caption strong").lower_ascii()
}

fn teach_one(tab: BrowserTab) {
  if tab.count(css(".placard button")) > 0 {
    expect text_of(tab, ".advice p").starts_with(text_of(tab, ".placard button"))
    tab.click(css(".placard button"))
  }

  var tricks = List<Text>()
  while not asks_for(text_of(tab, ".advice p"), tricks) {
    if tricks.last() == "tug" { tricks.clear() }
    if next_move(tab).strip_suffix(" 100%") is some(trick) { tricks.push(trick) }
  }

  wait(600ms)
  tab.press("c")
  tab.press("t")
  expect text_of(tab, ".caption small") == "Clicked"
}

test "a trainer who has only the coach's words and the caption makes every bill firm" {
  set_time_limit(300s)
  tab = open_with(Saved { progress: rats.coached(Progress {}, 1).progress() })
  tab.set_frame_rate(10)
  tab.click("Go on tour")
  for town in Town.all {
    expect text_of(tab, "#town") == town.title and text_of(tab, "#lesson") != "The bill is firm"
    while text_of(tab, "#lesson") != "The bill is firm" {
      expect text_of(tab, "#pocket") != "0"
      teach_one(tab)
    }

    progress = read_save(tab).progress
    for step in town.bill.steps {
      expect progress.training.habit(town.bill.prompt_for(step), :trick(step)) >= 50
    }

    write_save(tab, Saved { progress: rats.skip_shows(progress) })
  }
}

test "the lessons work back from the safe, and those that she knows are ticked" {
  training = rats.master_with([(:after_turn, :trick(:tug), 50)])
  tab = open_with(save_in(:upper_attic, training: training))
  expect text_of(tab, "li.done") == "Open with the turn|Link turn to tug"
  expect text_of(tab, ".advice small, #lesson") == "Lesson 3 of 5|Open with the reach"
  tab.click("Set out the bell and the safe")
  expect read_save(tab).progress.props == [Trick.reach, :tug]
}

test "on tour too, the coach's words fit the click's value" {
  value = each(0, 1, 59, 60)
  saved = save_in(:wainscot_royal)
  tab = open_with(Saved { ..saved, progress: Progress { ..saved.progress, click_value: value } })

  expect tab.has_text(css(".advice"), "a clean run from the cue: turn, reach, tug.")
  expect tab.has_text(css(".advice"), "only a noise") == (value == 0)
  expect tab.has_text(css(".advice"), "weak") == (1 <= value <= 59)
}
