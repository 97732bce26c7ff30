// Whole games, played by simulated trainers.
import random
import ./helpers {
  coached, credit_for, expect_quick_to_tour, master_with, star_training, train_until,
}
import ./moves { Act, Move, Prompt }
import ./progress { Progress }
import ./show
import ./units { Percent }

fn full_marks_in_100_shows(training: Training) -> Int {
  var rng = random.new(5), count = 0
  for _ in 0..100 {
    if show.score(show.perform(training, edit rng), home_routine) == 3 { count += 1 }
  }

  count
}

test "a trainer who follows the coach has a star within eight minutes and three days" {
  rehearsal = coached(Progress {}, each(0..20))
  expect rehearsal.now < 8m.ms() and rehearsal.day <= 3
  expect full_marks_in_100_shows(rehearsal.training) >= 75
}

test "a hundred new rats take 3.5 minutes on average, and get full marks in 91% of shows" {
  set_time_limit(120s)
  var time = 0, full_marks = 0
  for seed in 0..100 {
    rehearsal = coached(Progress {}, seed)
    time += rehearsal.now
    full_marks += full_marks_in_100_shows(rehearsal.training)
  }

  expect time / 100 <= 210s.ms() and full_marks / 100 >= 91
}

test "even a careful trainer usually leaves her with a superstition" {
  var superstitious = 0
  for seed in 0..20 {
    rehearsal = coached(Progress {}, seed)
    if Prompt.all.any(prompt => not rehearsal.training.superstitions(prompt).is_empty()) {
      superstitious += 1
    }
  }

  expect superstitious >= 15
}

// The treats that ten rats need to master the tug.
fn cost_of_tug(reaction: Int, is_worthy: fn(Rehearsal) -> Bool) -> Int {
  var treats = 0
  for seed in 0..10 {
    var rehearsal = Rehearsal(Progress { click_value: 100, props: [:tug] }, seed)
    train_until(edit rehearsal, it => lesson(it) == :shape_reach, reaction, is_worthy)
    treats += rehearsal.treats_given
  }

  treats
}

fn is_any_new_attempt(rehearsal: Rehearsal) -> Bool {
  rehearsal.act_under_way() is some(:attempt(_, _)) and not rehearsal.has_clicked_this_beat()
}

test "rewarding only closer attempts, and promptly, is what pays" {
  careful = cost_of_tug(600, wants_click)
  expect cost_of_tug(600, is_any_new_attempt) > careful * 2
  expect cost_of_tug(3000, wants_click) > careful * 2
}

test "the coach can rescue a rat from any muddle" (muddle: List<(Prompt, Act)>, seed: u8) {
  var training = Training()
  for (prompt, act) in muddle { training.learn([credit_for(prompt, act)], home_routine) }
  expect lesson(coached(Progress { training }, seed)) == :show
}

test "the coach goes back to the first lesson when the click has worn out" {
  var rehearsal = Rehearsal(Progress { training: star_training(), click_value: 70 }, 1)
  expect lesson(rehearsal) == :show
  for _ in 0..3 { rehearsal.click() }
  expect lesson(rehearsal) == :charge
}

test "a rat with the habits of Pantry Cross or Upper Attic can soon go on tour again" {
  set_time_limit(120s)
  habits: List<(Prompt, Trick)> = each(
    [(:cue, :turn), (:after_turn, :tug), (:after_reach, :tug)],
    [(:cue, :reach), (:after_reach, :turn), (:after_turn, :tug)],
  )
  training = master_with(habits.map(((place, trick)) => (place, Move.trick(trick), Percent(100))))
  expect_quick_to_tour(List.filled(100, Progress { training, click_value: 100 }))
}
