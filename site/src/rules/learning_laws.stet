// What a trainer can count on from a whole click. `Training.learn` is proved to give `habit_after`
// and `skill_after`, and `credit.for_click` to give credits that halve, so these hold of the game.
part of training

// If the latest action is new to her, no other habit gains as much as it does. That's so even for
// a move that she made several times just before it.
pub proof fn latest_habit_gains_most(
  training: Training,
  credits: [Credit],
  prompt: Prompt,
  move: Move,
  bill: Bill,
) {
  require credits.size > 0, is_halving(credits), credits[0].amount >= 3

  spec latest = credits[0].deed

  require not training.is_dead_end(latest.prompt, latest.act.move(), bill)
  require training.habit(latest.prompt, latest.act.move()) == 0
  require prompt != latest.prompt or move != latest.act.move()

  claim training.habit_after(credits, prompt, move, bill) - training.habit(prompt, move)
    < training.habit_after(credits, latest.prompt, latest.act.move(), bill)

  gain_is_bounded(training, credits[1..], prompt, move, bill)
}

// Credits that halve add up to less than twice the first, and the faintest of them teach nothing.
proof fn gain_is_bounded(
  training: Training,
  credits: [Credit],
  prompt: Prompt,
  move: Move,
  bill: Bill,
) {
  require is_halving(credits)

  spec gain = training.habit_after(credits, prompt, move, bill) - training.habit(prompt, move)
  claim gain <= 0 or (credits.size > 0 and gain * 5 <= credits[0].amount * 4 - 6)

  if credits.size > 0 { gain_is_bounded(training, credits[1..], prompt, move, bill) }
}

// Whether this credit can be learned, and has no rival after its prompt, as in a clean run.
spec fn is_unrivaled(training: Training, credits: [Credit], at: Int, bill: Bill) -> Bool {
  0 <= at < credits.size
    and not training.is_dead_end(credits[at].deed.prompt, credits[at].deed.act.move(), bill)
    and every i in 0..credits.size { i == at or credits[i].deed.prompt != credits[at].deed.prompt }
}

// Each step of a clean run gains by its own credit, however many steps came after it.
pub proof fn every_step_gains(training: Training, credits: [Credit], at: Int, bill: Bill) {
  require is_unrivaled(training, credits, at, bill)

  spec prompt = credits[at].deed.prompt
  spec move = credits[at].deed.act.move()
  spec learned = training.habit_after(credits, prompt, move, bill)
  claim learned == toward(training.habit(prompt, move), 100, credits[at].amount * 2 / 5)
  claim credits[at].amount < 3 or learned == 100 or learned > training.habit(prompt, move)

  if at > 0 {
    every_step_gains(training, credits[1..], at - 1, bill)
  } else {
    other_prompts_are_untouched(training, credits[1..], prompt, move, bill)
  }
}

// Of two steps of a clean run, the later gains at least as much, unless it had less left to gain.
pub proof fn later_step_gains_more(
  training: Training,
  credits: [Credit],
  later: Int,
  earlier: Int,
  bill: Bill,
) {
  require is_halving(credits), later < earlier
  require is_unrivaled(training, credits, later, bill),
    is_unrivaled(training, credits, earlier, bill)
  require strength(training, credits[later].deed) <= strength(training, credits[earlier].deed)
  claim gain(training, credits, credits[later].deed, bill)
    >= gain(training, credits, credits[earlier].deed, bill)

  every_step_gains(training, credits, later, bill)
  every_step_gains(training, credits, earlier, bill)
  earlier_gets_half_at_most(credits, later, earlier)
}

spec fn strength(training: Training, deed: Deed) -> Percent {
  training.habit(deed.prompt, deed.act.move())
}

spec fn gain(training: Training, credits: [Credit], deed: Deed, bill: Bill) -> Int {
  training.habit_after(credits, deed.prompt, deed.act.move(), bill) - strength(training, deed)
}

// A skill moves toward her latest credited try at that trick, and never past it.
pub proof fn skill_follows_rewarded_try(
  training: Training,
  credits: [Credit],
  at: Int,
  trick: Trick,
  closeness: Percent,
) {
  require 0 <= at < credits.size, credits[at].amount > 0
  require credits[at].deed.act == :attempt(trick, closeness)
  require every i in 0..at { credits[i].deed.act.move() != :trick(trick) }

  spec usual = training.skill(trick)
  spec learned = training.skill_after(credits, trick)
  claim min(usual, closeness) <= learned <= max(usual, closeness)
  claim learned != usual or closeness == usual
}

// The latest try moves its skill at least as far as any earlier try that was no more unusual.
pub proof fn latest_try_shapes_most(
  training: Training,
  credits: [Credit],
  latest: Trick,
  closeness: Percent,
  other: Trick,
) {
  require credits.size > 0, is_halving(credits), credits[0].deed.act == :attempt(latest, closeness)
  require every credit in credits {
    if credit.deed.act is :attempt(trick, tried) and trick == other {
      (tried - training.skill(other)).abs() <= (closeness - training.skill(latest)).abs()
    }
  }

  claim (training.skill_after(credits, other) - training.skill(other)).abs()
    <= (training.skill_after(credits, latest) - training.skill(latest)).abs()

  if credits.find_where(it => it.deed.act.move() == :trick(other)) is some(at)
      and credits[at].deed.act is :attempt(_, tried) {
    prove (tried - training.skill(other)).abs() * credits[at].amount
      <= (closeness - training.skill(latest)).abs() * credits[0].amount
  }
}

proof fn other_prompts_are_untouched(
  training: Training,
  credits: [Credit],
  prompt: Prompt,
  move: Move,
  bill: Bill,
) {
  require every credit in credits { credit.deed.prompt != prompt }
  claim training.habit_after(credits, prompt, move, bill) == training.habit(prompt, move)

  if credits.size > 0 {
    other_prompts_are_untouched(training, credits[1..], prompt, move, bill)
  }
}

proof fn earlier_gets_half_at_most(credits: [Credit], later: Int, earlier: Int) {
  require is_halving(credits), 0 <= later < earlier < credits.size
  claim credits[earlier].amount * 2 <= credits[later].amount

  if earlier > later + 1 { earlier_gets_half_at_most(credits, later, earlier - 1) }
}
