// How the rat picks what to do next. Practice and the show both come through here.
import random { Rng }
import ./moves { Act, Move, Prompt, Quirk, Trick, all_moves }
import ./training { Training, firm_habit }
import ./units { Percent }

// Each move holds some tickets in a lottery. Instinct gives a few, and habit gives most of them.
const trick_instinct = 16
const quirk_instinct = 8
const twirl_instinct = 20
const curiosity = 80
const tickets_per_habit = 6

// How far an attempt can fall short of her usual one, or go beyond it.
const worst_slip = 18
const best_stretch = 24

// `props` has the tricks whose props are uncovered. She never does one quirk twice running.
pub data Situation {
  prompt: Prompt = :cue,
  props: List<Trick> = [:turn, :reach, :tug],
  last_quirk: Quirk? = none,
}

pub fn Situation.allows(self, move: Move) -> Bool {
  match move {
    :trick(trick) => @props.has(trick)
    :quirk(quirk) => @last_quirk != quirk
  }
}

pub fn Situation.follow(edit self, act: Act) {
  @prompt = @prompt.after(act)
  @last_quirk = if act is :fidget(quirk) { quirk } else { none }
}

pub fn next_act(training: Training, situation: Situation, edit rng: Rng) -> Act {
  claim situation.allows(result.move())

  // A trick that she has mastered never goes wrong.
  claim if result is :attempt(trick, closeness) and training.has_mastered(trick) {
    closeness == 100
  }

  held = lottery(training, situation)
  match all_moves[holder(held, rng.below(held.sum()))] {
    :trick(trick) => :attempt(trick, attempt(training.skill(trick), edit rng))
    :quirk(quirk) => :fidget(quirk)
  }
}

// The chance that she picks this move next, to the nearest percent.
pub fn chance(training: Training, situation: Situation, move: Move) -> Int {
  total = lottery(training, situation).sum()
  (tickets(training, situation, move) * 100 + total / 2) / total
}

fn lottery(training: Training, situation: Situation) -> List<Size> {
  all_moves.map(move => tickets(training, situation, move))
}

fn tickets(training: Training, situation: Situation, move: Move) -> Size {
  // No training is so bad that she stops trying something, so there's always a way back.
  claim (result > 0) == situation.allows(move)

  if not situation.allows(move) { return 0 }
  instinct(training, move) + training.habit(situation.prompt, move) * tickets_per_habit
}

fn instinct(training: Training, move: Move) -> Size {
  match move {
    :trick(trick) if training.has_mastered(trick) => trick_instinct
    :trick(_) => trick_instinct + curiosity
    :quirk(:twirl) => twirl_instinct
    :quirk(_) => quirk_instinct
  }
}

pub proof fn firm_habit_beats_instinct(
  training: Training,
  situation: Situation,
  taught: Move,
  untaught: Move,
) {
  require situation.allows(taught)
  require training.habit(situation.prompt, taught) >= firm_habit
  require training.habit(situation.prompt, untaught) == 0
  claim tickets(training, situation, taught) > 3 * tickets(training, situation, untaught)
}

// Who holds the ticket with this number, if they're dealt out in order from 0.
fn holder(held: [Size], ticket: Int) -> Int {
  require 0 <= ticket < held.sum()
  claim 0 <= result < held.size
  claim held[..result].sum() <= ticket < held[..result].sum() + held[result]

  var left = ticket
  for index, count in held {
    if left < count { return index }
    left -= count
  }

  panic("the ticket is beyond the last one")
}

// Her slips get smaller as she nears the whole trick.
fn attempt(skill: Percent, edit rng: Rng) -> Percent {
  slip = min(worst_slip, 100 - skill)
  rng.between(skill - slip, skill + best_stretch).clamp(1, 100)
}
