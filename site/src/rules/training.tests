import ./helpers { credit_for, master_with, reward, star_training }

test "a closer attempt pulls her skill up, and a poorer one pulls it down" {
  var training = Training()
  training.learn([credit_for(:cue, :attempt(:tug, 40), amount: 50)], home_routine)
  expect training.skill(:tug) == 30
  training.learn([credit_for(:cue, :attempt(:tug, 14), amount: 50)], home_routine)
  expect Trick.all.map(trick => training.skill(trick)) == [20, 20, 22]
}

test "a poor try just before a good one doesn't spoil it" {
  var training = Training()
  training.learn(
    [
      credit_for(:cue, :attempt(:tug, 22), amount: 50),
      credit_for(:cue, :attempt(:tug, 1), amount: 25),
    ],
    home_routine,
  )
  expect training.skill(:tug) == 21
}

test "the trick that was rewarded lately takes over from the one before" {
  var training = Training()
  reward(edit training, :cue, :attempt(:tug, 100), times: 2)
  expect training.habit(:cue, :trick(:tug)) == 64
  reward(edit training, :cue, :attempt(:reach, 100))
  expect training.habit(:cue, :trick(:tug)) == 38
  expect training.habit(:cue, :trick(:reach)) == 40
}

test "the same lessons make a chain when the last link comes first, and not otherwise" {
  var forward = Training()
  for trick in Trick.all { reward(edit forward, :cue, :attempt(trick, 100)) }
  var backward = copy forward

  reward(edit forward, :after_turn, :attempt(:reach, 100), times: 5)
  reward(edit forward, :after_reach, :attempt(:tug, 100), times: 5)
  expect forward.knows_ending_from(:reach, home_routine)
    and not forward.knows_ending_from(:turn, home_routine)

  reward(edit backward, :after_reach, :attempt(:tug, 100), times: 5)
  reward(edit backward, :after_turn, :attempt(:reach, 100), times: 5)
  expect backward.knows_ending_from(:turn, home_routine)
}

test "nothing links to a trick that she hasn't mastered" {
  var training = Training()
  reward(edit training, :after_reach, :attempt(:tug, 99), times: 5)
  expect training.habit(:after_reach, :trick(:tug)) == 0
}

test "one stray click makes a superstition, which takes many clean ones to fade" {
  var training = star_training()
  reward(edit training, :after_turn, :fidget(:twirl))
  expect training.superstitions(:cue).is_empty()
  reward(edit training, :after_turn, :attempt(:reach, 100), times: 8)
  expect training.superstitions(:after_turn) == [:twirl]
  reward(edit training, :after_turn, :attempt(:reach, 100), times: 8)
  expect training.superstitions(:after_turn).is_empty()
}

// She has mastered every trick, and her link from the reach to the tug is on the edge of firm.
fn with_last_link(strength: Percent) -> Training {
  var training = Training { ..Training(), skills: [100; 3] }
  training.habits[Int(Prompt.after_reach)][Move.trick(:tug).index()] = strength
  training
}

test "a click can't link to an ending that she knows neither before it nor after it" {
  var training = with_last_link(48)

  // The tug's credit takes the last link to 51, and the twirl's takes it back to 47.
  training.learn(
    [
      credit_for(:after_reach, :fidget(:twirl), amount: 100),
      credit_for(:after_turn, :attempt(:reach, 100), amount: 50),
      credit_for(:cue, :attempt(:turn, 100), amount: 25),
      credit_for(:after_reach, :attempt(:tug, 100), amount: 12),
    ],
    home_routine,
  )
  expect training.habit(:after_reach, :trick(:tug)) == 47
  expect training.habit(:after_turn, :trick(:reach)) == 0
}

test "a click links to an ending that she knew, even if an earlier credit loosens that ending" {
  var training = with_last_link(50)
  training.learn(
    [
      credit_for(:after_turn, :attempt(:reach, 100), amount: 100),
      credit_for(:after_reach, :attempt(:turn, 100), amount: 50),
      credit_for(:after_reach, :fidget(:twirl), amount: 25),
    ],
    home_routine,
  )
  expect training.habit(:after_reach, :trick(:tug)) == 49
  expect training.habit(:after_turn, :trick(:reach)) == 40
}

test "one click strengthens every step of a whole run, and the latest most" {
  var training = with_last_link(50)
  training.learn(
    [
      credit_for(:after_reach, :attempt(:tug, 100), amount: 100),
      credit_for(:after_turn, :attempt(:reach, 100), amount: 50),
      credit_for(:cue, :attempt(:turn, 100), amount: 25),
      credit_for(:cue, :fidget(:twirl), amount: 12),
    ],
    home_routine,
  )

  // They go 40%, 20% and 10% of the way to 100. The twirl gains 4, and the turn takes 1 back.
  expect Trick.all.map(trick => training.habit(home_routine.prompt_for(trick), :trick(trick)))
    == [10, 20, 70]
  expect training.habit(:cue, :quirk(:twirl)) == 3
}

test "of three equally good tries, the latest shapes its trick most" {
  var training = Training()
  training.learn(
    [
      credit_for(:cue, :attempt(:reach, 40), amount: 100),
      credit_for(:cue, :attempt(:tug, 40), amount: 50),
      credit_for(:cue, :attempt(:turn, 40), amount: 25),
    ],
    home_routine,
  )
  expect Trick.all.map(trick => training.skill(trick)) == [25, 40, 30]
}

test "a quirk is a superstition from a strength of 15" {
  var training = Training()
  training.learn([credit_for(:cue, :fidget(:hop), amount: 35)], home_routine)
  training.learn([credit_for(:after_turn, :fidget(:hop), amount: 38)], home_routine)
  expect Prompt.all.map(prompt => training.habit(prompt, :quirk(:hop))) == [14, 15, 0]
  expect Prompt.all.map(prompt => training.superstitions(prompt).size) == [0, 1, 0]
}

test "a click on a turn doesn't weaken it, though it also credits the tug just before" {
  var training = star_training()
  expect training.habit(:cue, :trick(:turn)) == 100
  training.learn(
    [
      credit_for(:cue, :attempt(:turn, 100), amount: 100),
      credit_for(:cue, :attempt(:tug, 100), amount: 50),
    ],
    home_routine,
  )
  expect Trick.all.map(trick => training.habit(:cue, :trick(trick))) == [100, 0, 12]
}

test "under a bill of turn and tug, a link to the tug grows and a link to the reach doesn't" {
  (rewarded, expected) = each((Trick.tug, (36, 40)), (Trick.reach, (60, 0)))
  var training = master_with([(:after_turn, :trick(:reach), 60)])
  training.learn([credit_for(:after_turn, :attempt(rewarded, 100))], :turn_tug)
  expect training.habit(:after_turn, :trick(:reach)) == expected.0
  expect training.habit(:after_turn, :trick(:tug)) == expected.1
}

test "under a bill of reach, turn and tug, a link to the turn waits for the turn's link to the tug" {
  (last_link, expected) = each((49, 0), (50, 40))
  var training = master_with([(:after_turn, :trick(:tug), last_link)])
  training.learn([credit_for(:after_reach, :attempt(:turn, 100))], :reach_turn_tug)
  expect training.habit(:after_reach, :trick(:turn)) == expected
}

test "a trick that the bill lacks can still become her habit on the cue, which is no link" {
  var training = master_with([])
  training.learn([credit_for(:cue, :attempt(:turn, 100))], :reach_tug)
  expect training.habit(:cue, :trick(:turn)) == 40
}
