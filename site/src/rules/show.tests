import ./bill { home_routine }
import ./helpers { reward, star_training }

const turn = Act.attempt(:turn, 100)
const reach = Act.attempt(:reach, 100)
const tug = Act.attempt(:tug, 100)
const twirl = Act.fidget(:twirl)

test "only steps that are completed in order score" {
  expect score([], home_routine) == 0
  expect score([turn, reach, tug], home_routine) == 3
  expect score([twirl, turn, twirl, reach, twirl, tug], home_routine) == 3
  expect score([reach, tug], home_routine) == 0
  expect score([turn, tug], home_routine) == 1
  expect score([reach, turn, tug], home_routine) == 1
  expect score([turn, turn, turn], home_routine) == 1
  expect score([turn, :attempt(:reach, 99), tug], home_routine) == 1
  expect score([reach, turn, reach], home_routine) == 2
}

test "each act is marked with the reason, and a quirk is a superstition only where she learned it" {
  var training = star_training()
  reward(edit training, :after_turn, twirl)
  acts = [twirl, reach, turn, twirl, turn, :attempt(:reach, 60), reach, tug]
  expect marks(acts, training, home_routine).map(mark => mark.verdict) == [
    :distraction, :out_of_order, :counts, :superstition, :done_already, :unfinished, :counts,
    :counts,
  ]
}

test "a ritual after the reach is marked there alone, and any step that has scored is done already" {
  var training = star_training()
  reward(edit training, :after_reach, twirl)
  acts = [turn, twirl, reach, twirl, turn, tug]
  expect marks(acts, training, home_routine).map(mark => mark.verdict.label)
    == ["counts", "distracted", "counts", "superstition", "done already", "counts"]
  expect score(acts, home_routine) == 3
}

test "the marks that count add up to the score" (tries: List<(Trick, Bool)>, bill: Bill) {
  acts = tries.map(((trick, is_whole)) => Act.attempt(trick, if is_whole { 100 } else { 99 }))
  expect marks(acts, Training(), bill).count(mark => mark.verdict == :counts) == score(acts, bill)
}

test "an untrained rat never scores, and a star nearly always has full marks" {
  var rng = random.new(1), full_marks = 0
  for _ in 0..500 {
    expect score(perform(Training(), edit rng), home_routine) == 0
    if score(perform(star_training(), edit rng), home_routine) == 3 { full_marks += 1 }
  }

  expect full_marks > 450
}

test "even a rat who lives to twirl doesn't do one quirk twice running" (seed: u8) {
  var training = Training(), rng = random.new(seed)
  reward(edit training, :cue, twirl, times: 12)
  acts = perform(training, edit rng)
  expect acts.has(twirl)
  for i in 1..acts.size { expect acts[i] is :attempt(_, _) or acts[i] != acts[i - 1] }
}

fn judged(acts: [Act], bill: Bill) -> Text {
  labels = marks(acts, star_training(), bill).map(mark => mark.verdict.label)
  "{score(acts, bill)}: {labels.join(", ")}"
}

test "a short bill scores its own steps, and marks a whole trick that it lacks" {
  expect judged([reach, tug], :reach_tug) == "2: counts, counts"
  expect judged([turn, reach, tug], :reach_tug) == "2: not on the bill, counts, counts"
  expect judged([tug], :reach_tug) == "0: out of order"
  expect judged([:attempt(:turn, 99), reach], :reach_tug) == "1: unfinished, counts"
  expect judged([turn, reach, tug], :turn_tug) == "2: counts, not on the bill, counts"
}

test "the bill's order is the one that scores" {
  expect judged([turn, reach, tug], :reach_turn_tug) == "1: out of order, counts, out of order"
  expect judged([reach, turn, reach, tug], :reach_turn_tug)
    == "3: counts, counts, done already, counts"
}
