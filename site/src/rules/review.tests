import ./bill { home_routine }
import ./helpers { reward, star_training }
import ./moves { Act }

const turn = Act.attempt(:turn, 100)
const reach = Act.attempt(:reach, 100)
const tug = Act.attempt(:tug, 100)

fn review_of(acts: [Act], training: Training, bill: Bill = home_routine) -> Review {
  write("Fig", show.marks(acts, training, bill), training, bill)
}

test "the headline goes by the score, and by whether the safe was opened" {
  star = star_training()
  expect review_of([turn, reach, tug], star).headline == "Flawless Fig cracks the safe!"
  expect review_of([turn, turn, reach, tug], star).headline == "Fig brings the house down!"
  expect review_of([reach, turn, tug], star).headline == "Fig skips to the cheese"
  expect review_of([turn, reach], star).headline == "Safe outlasts Fig"
  expect review_of([reach], star).headline == "Rat seen on stage"
}

test "the story blames the first step that she missed" {
  var training = Training()
  reward(edit training, :cue, turn)
  expect review_of([turn], training).story
    == "It came apart at the reach, which needs more shaping."
  reward(edit training, :cue, reach)
  expect review_of([turn], training).story
    == "She knows the reach, but not that it comes after the turn."
  expect review_of([tug], star_training()).story.starts_with("She knows when the turn comes")
}

test "the story mentions a superstition, but not a chance fidget" {
  var training = star_training()
  acts = [:fidget(:sniff), turn, :fidget(:twirl), reach, tug]
  expect review_of(acts, training).story == "She turned, she rang, and the safe swung wide."
  reward(edit training, :after_turn, :fidget(:twirl))
  expect review_of(acts, training).story.contains("Nobody asked for the twirl")
}

test "the review covers a long show to its last move" {
  acts = List.filled(show.most_moves - 3, reach) + [turn, reach, tug]
  expect review_of(acts, star_training()).headline == "Fig brings the house down!"
}

test "the review goes by the bill" {
  star = star_training()
  expect review_of([reach, tug], star, bill: :reach_tug) == Review {
    headline: "Flawless Fig cracks the safe!",
    story: "She rang, and the safe swung wide.",
  }

  expect review_of([turn, reach, tug], star, bill: :turn_tug) == Review {
    headline: "Fig brings the house down!",
    story: "She turned, and the safe swung wide.",
  }

  expect review_of([reach, turn, tug], star, bill: :reach_turn_tug).story
    == "She rang, she turned, and the safe swung wide."
  expect review_of([turn, reach, tug], star, bill: :reach_turn_tug) == Review {
    headline: "Fig skips to the cheese",
    story: "She knows the turn, but not that it comes after the reach.",
  }

  expect review_of([tug], star, bill: :reach_tug).story
    == "She knows the reach, but not that it comes on the cue."
}
