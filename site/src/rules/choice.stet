// How the rat picks what to do next. The rehearsal and the show both come through here.
import random { Rng }
import ./moves { Act, Move, Prompt, Quirk, Trick, all_moves }
import ./training { Training, firm_habit }
import ./units { Percent }

// Each move holds some tickets in a lottery. Instinct gives a few, and habit gives most of them.
const trick_instinct = 16
const quirk_instinct = 8
const twirl_instinct = 20
const curiosity = 80
const tickets_per_habit = 6

// How far an attempt can fall short of her usual one, or go beyond it.
const worst_slip = 18
const best_stretch = 24

// `props` has the tricks whose props are uncovered. She never does one quirk twice running.
pub data Situation {
  prompt: Prompt = :cue,
  props: List<Trick> = [:turn, :reach, :tug],
  last_quirk: Quirk? = none,
}

pub fn Situation.allows(self, move: Move) -> Bool {
  claim every trick: Trick {
    if move == :trick(trick) { result == @props.has(trick) }
  }

  claim every quirk: Quirk {
    if move == :quirk(quirk) { result == (@last_quirk != quirk) }
  }

  match move {
    :trick(trick) => @props.has(trick)
    :quirk(quirk) => @last_quirk != quirk
  }
}

pub fn Situation.follow(edit self, act: Act) {
  @prompt = @prompt.after(act)
  @last_quirk = if act is :fidget(quirk) { quirk } else { none }
}

// Whether this move holds the next ticket that `rng` draws from all that her training deals out.
pub spec fn wins_draw(move: Move, training: Training, situation: Situation, rng: Rng) -> Bool {
  held = all_moves.map(it => tickets(training, situation, it))
  if held.sum() == 0 { return false }
  var hat = rng
  drawn = hat.below(held.sum())
  first = held[..move.index()].sum()
  first <= drawn < first + tickets(training, situation, move)
}

pub fn next_act(training: Training, situation: Situation, edit rng: Rng) -> Act {
  claim never panics
  claim wins_draw(result.move(), training, situation, old rng)
  claim situation.allows(result.move())

  // A trick that she has mastered never goes wrong.
  claim if result is :attempt(trick, closeness) and training.has_mastered(trick) {
    closeness == 100
  }

  // Any other try comes out near her usual one at that same trick.
  claim if result is :attempt(trick, closeness) {
    training.skill(trick) - 18 <= closeness <= training.skill(trick) + 24
  }

  held = lottery(training, situation)
  match all_moves[holder(held, rng.below(held.sum()))] {
    :trick(trick) => :attempt(trick, attempt(training.skill(trick), edit rng))
    :quirk(quirk) => :fidget(quirk)
  }
}

// The chance that she picks this move next, to the nearest percent.
pub fn chance(training: Training, situation: Situation, move: Move) -> Int {
  spec dealt = all_moves.sum(it => tickets(training, situation, it))
  claim (result * dealt - tickets(training, situation, move) * 100).abs() * 2 <= dealt

  total = lottery(training, situation).sum()
  (tickets(training, situation, move) * 100 + total / 2) / total
}

fn lottery(training: Training, situation: Situation) -> List<Size> {
  // Some quirk is always open to her, so there's always a ticket to draw.
  claim result.sum() > 0

  prove tickets(training, situation, :quirk(:twirl)) + tickets(training, situation, :quirk(:sniff))
    > 0
  all_moves.map(move => tickets(training, situation, move))
}

fn tickets(training: Training, situation: Situation, move: Move) -> Size {
  // No training is so bad that she stops trying something, so there's always a way back.
  claim (result > 0) == situation.allows(move)

  if not situation.allows(move) { return 0 }
  instinct(training, move) + training.habit(situation.prompt, move) * tickets_per_habit
}

fn instinct(training: Training, move: Move) -> Size {
  match move {
    :trick(trick) if training.has_mastered(trick) => trick_instinct
    :trick(_) => trick_instinct + curiosity
    :quirk(:twirl) => twirl_instinct
    :quirk(_) => quirk_instinct
  }
}

pub proof fn firm_habit_beats_instinct(
  training: Training,
  situation: Situation,
  taught: Move,
  untaught: Move,
) {
  require situation.allows(taught)
  require training.habit(situation.prompt, taught) >= firm_habit
  require training.habit(situation.prompt, untaught) == 0
  claim tickets(training, situation, taught) > 3 * tickets(training, situation, untaught)
}

// Every bit of habit counts, and it's the habit for where she is in the routine.
pub proof fn stronger_habit_holds_more(
  weaker: Training,
  stronger: Training,
  situation: Situation,
  move: Move,
) {
  require situation.allows(move)
  require every trick: Trick { weaker.skill(trick) == stronger.skill(trick) }
  require weaker.habit(situation.prompt, move) < stronger.habit(situation.prompt, move)
  claim tickets(weaker, situation, move) < tickets(stronger, situation, move)
}

// Who holds the ticket with this number, if they're dealt out in order from 0.
fn holder(held: [Size], ticket: Int) -> Int {
  require 0 <= ticket < held.sum()
  claim 0 <= result < held.size
  claim held[..result].sum() <= ticket < held[..result].sum() + held[result]

  var left = ticket
  for index, count in held {
    if left < count { return index }
    left -= count
  }

  panic("the ticket is beyond the last one")
}

// Her slips get smaller as she nears the whole trick.
pub fn attempt(skill: Percent, edit rng: Rng) -> Percent {
  slip = min(worst_slip, 100 - skill)
  rng.between(skill - slip, skill + best_stretch).clamp(1, 100)
}
