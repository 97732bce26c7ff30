// Rats at known points in their training, for tests to start from, and a trainer to take them on.
import json
import ./bill { home_routine }
import ./coach { lesson, wants_click }
import ./credit { Credit, Deed }
import ./moves { Act, Move, Prompt, Trick }
import ./pay { Coins }
import ./progress { Progress }
import ./rehearsal { Rehearsal }
import ./save_format { Saved, Stored }
import ./scrapbook { Entry, Scrapbook }
import ./tour { Tour, Town }
import ./training { Training }
import ./travel
import ./units { Percent }

pub fn credit_for(prompt: Prompt, act: Act, amount: Percent = 100) -> Credit {
  Credit { deed: Deed { act, prompt, begins: 0 }, amount }
}

// Gives an act the whole of a click that's at its full value.
pub fn reward(edit training: Training, prompt: Prompt, act: Act, times: Int = 1) {
  for _ in 0..times { training.learn([credit_for(prompt, act)], home_routine) }
}

// She knows the whole routine, and has no superstitions.
pub fn star_training() -> Training {
  var training = Training()
  for trick in reverse Trick.all {
    reward(edit training, home_routine.prompt_for(trick), :attempt(trick, 100), times: 12)
  }

  training
}

// She has mastered every trick, and has just these habits.
pub fn master_with(habits: [(Prompt, Move, Percent)]) -> Training {
  var strengths = [[0; 7]; 3]
  for (prompt, move, strength) in habits { strengths[Int(prompt)][move.index()] = strength }
  json.try_decode<Training>("\{\"skills\":[100,100,100],\"habits\":{json.encode(strengths)}}")
    else panic("every figure is in range")
}

// A tour that has got as far as this town, where any shows beyond `takings` paid nothing.
pub fn tour_in(town: Town, takings: [Coins] = []) -> Tour {
  var tour = Tour()
  while tour.town != town or tour.takings.size < takings.size {
    if tour.next_show() is none {
      tour = tour.onward() else panic("the takings are too many")
    } else {
      tour.count_show(takings.get(tour.takings.size) else 0)
    }
  }

  tour
}

// She travels on from her town, as if every show so far had paid nothing.
pub fn skip_shows(progress: Progress) -> Progress {
  town = progress.tour?.town else panic("she's at home")
  played = tour_in(town, takings: List.filled(Int(town) * 3 + 3, 0))
  travel.go_on(Progress { ..progress, tour: played })
}

pub fn book_of(entries: [Entry]) -> Scrapbook {
  var book = Scrapbook()
  for entry in entries { book.add(entry) }
  book
}

pub fn save_text(contents: Saved) -> Text { json.encode(Stored(contents)) }

pub fn survives_saving(contents: Saved) -> Bool {
  Stored.read(save_text(contents))?.contents() == contents
}

// The milliseconds between two looks that a simulated trainer takes.
pub const frame = 50

fn pass_time(edit rehearsal: Rehearsal, time: Int) {
  for _ in 0..time / frame { rehearsal.advance(frame) }
}

// The trainer sets out the props that each lesson asks for, clicks `reaction` milliseconds after
// each sight that `is_worthy` likes, and then gives a treat. Half an hour without success fails.
pub fn train_until(
  edit rehearsal: Rehearsal,
  is_done: fn(Rehearsal) -> Bool,
  reaction: Int,
  is_worthy: fn(Rehearsal) -> Bool,
) {
  loop {
    wanted = lesson(rehearsal).props_to_set(rehearsal.training, rehearsal.situation.props)
    if wanted is some(props) { rehearsal.set_props(props) }
    if is_done(rehearsal) { return }
    expect rehearsal.now < 30m.ms()

    rehearsal.advance(frame)
    if lesson(rehearsal) != :charge and not is_worthy(rehearsal) { continue }
    pass_time(edit rehearsal, reaction)
    rehearsal.click()
    pass_time(edit rehearsal, 500)
    rehearsal.treat()
    rehearsal.start_next_day()
  }
}

// The rat once a prompt trainer, who clicks when the clicker glows, has reached the last lesson.
pub fn coached(progress: Progress, seed: Int) -> Rehearsal {
  var rehearsal = Rehearsal(progress, seed)
  train_until(edit rehearsal, it => lesson(it) == :show, 600, wants_click)
  rehearsal
}

// The seconds until "Go on tour" is offered to that same trainer.
fn seconds_to_tour(progress: Progress, seed: Int) -> Int {
  var rehearsal = Rehearsal(progress, seed)
  train_until(edit rehearsal, it => travel.can_set_out(it.progress()), 600, wants_click)
  rehearsal.now.ceil_div(1000)
}

// Half of these rats are ready for a tour within a minute and a half, and all within five minutes.
pub fn expect_quick_to_tour(rats: [Progress]) {
  times = List.filled_by(rats.size, i => seconds_to_tour(rats[i], i)).sorted()
  (median, longest) = (times[times.size / 2], times[times.size - 1])
  expect median <= 90 and longest <= 300
}

// Pearl at home on day 2, with the drum covered and a superstition.
pub fn pearl_on_day_two() -> Progress {
  habits = `[[0,0,0,0,15,0,0],[0,0,0,0,0,0,0],[0,0,78,0,0,0,0]]`
  training = json.try_decode<Training>("\{\"skills\":[64,100,100],\"habits\":{habits}}")
    else panic("every figure is in range")
  Progress {
    training,
    click_value: 100,
    pocket: 9,
    day: 2,
    props: [:reach, :tug],
    treats_given: 31,
  }
}

// Her file, as the first build to have files wrote it.
pub const pearls_file = `{"game":"The Rat's Grand Finale","rat":"pearl","day":2,`
  + `"training":{"skills":[64,100,100],`
  + `"habits":[[0,0,0,0,15,0,0],[0,0,0,0,0,0,0],[0,0,78,0,0,0,0]]},`
  + `"click_value":100,"pocket":9,"props":["reach","tug"],"treats_given":31}`
