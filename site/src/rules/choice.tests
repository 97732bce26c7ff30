import ./helpers { reward, star_training }

fn sample(training: Training, situation: Situation) -> List<Act> {
  var rng = random.new(7), acts = List<Act>()
  for _ in 0..10_000 { acts.push(next_act(training, situation, edit rng)) }
  acts
}

expect [0, 1, 2, 3, 4].map(ticket => holder([2, 0, 3], ticket)) == [0, 0, 2, 2, 2]

test "a new rat is curious about every prop that's uncovered" {
  // The tricks hold 96 tickets each, the twirl 20 and the other quirks 8.
  expect all_moves.map(move => chance(Training(), Situation {}, move)) == [29, 29, 29, 6, 2, 2, 2]

  just_the_safe = Situation { props: [:tug] }
  expect all_moves.map(move => chance(Training(), just_the_safe, move)) == [0, 0, 69, 14, 6, 6, 6]
}

test "she picks each move as often as its chance says" {
  var training = star_training()
  reward(edit training, :after_turn, :fidget(:twirl))
  situation = Situation { prompt: each(Prompt.all) }
  acts = sample(training, situation)
  for move in all_moves {
    expect (acts.count(act => act.move() == move) - chance(training, situation, move) * 100).abs()
      < 150
  }
}

test "her attempts scatter on both sides of her skill" {
  tries = sample(Training(), Situation {})
    .filter_map(act => if act is :attempt(_, closeness) { some(closeness) } else { none })
  expect tries.min() == 2 and tries.max() == 44
}

test "with every prop covered she fidgets, but not in the same way twice running" {
  var situation = Situation { props: [] }
  situation.follow(:fidget(:twirl))
  expect sample(star_training(), situation).all(act => act is :fidget(:sniff | :groom | :hop))
}
