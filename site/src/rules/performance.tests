import ./bill { home_routine }
import ./helpers { reward, star_training }
import ./moves { Trick }

test "nothing happens until the cue" {
  var performance = Performance(star_training(), home_routine, 1)
  for _ in 0..100 { performance.advance(250) }
  expect performance.phase == :waiting and performance.seen().is_empty()
}

test "the house sees every act that she picked, one at a time" (seed: u8, is_star: Bool) {
  training = if is_star { star_training() } else { Training() }
  var performance = Performance(training, home_routine, seed), rng = random.new(seed)
  performance.give_cue()
  while performance.phase != :over {
    seen_before = performance.seen().size
    performance.advance(250)
    expect performance.seen().size - seen_before is 0 | 1
  }

  expect performance.seen().map(mark => mark.act) == show.perform(training, edit rng)
}

test "the score goes up only as the house sees each step done in order" (seed: u8, skips: Bool) {
  var training = star_training()
  if skips { reward(edit training, :cue, :attempt(:reach, 100)) }
  var performance = Performance(training, home_routine, seed), steps = 0
  performance.give_cue()
  while performance.phase != :over {
    performance.advance(50)
    beat = performance.beat
    if Trick.all.get(steps) is some(due)
        and beat.activity == :act(:attempt(due, 100))
        and beat.progress(performance.now) >= 0.35 {
      steps += 1
    }

    expect performance.score() == steps
  }
}
