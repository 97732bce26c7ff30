// What the rat has learned, and how a click's credit changes it.
import json { Json }
import ./bill { Bill, home_routine }
import ./credit { Credit, Deed, is_halving }
import ./moves { Move, Prompt, Quirk, Trick, all_moves }
import ./units { Percent, toward }

part learning_laws

const first_skill = 20

// A habit is firm from this strength on, and a quirk is a superstition from that one.
pub const firm_habit = 50
const superstitious_habit = 15

// A skill is how close her usual attempt at a trick comes. A habit is how much she favors a move
// after a prompt.
pub type Training { skills: [Percent; 3], habits: [[Percent; 7]; 3] }
pub Training is Json

pub fn Training.new() -> Training { Training { skills: [first_skill; 3], habits: [[0; 7]; 3] } }

pub fn Training.skill(self, trick: Trick) -> Percent { @skills[Int(trick)] }

pub fn Training.habit(self, prompt: Prompt, move: Move) -> Percent {
  @habits[Int(prompt)][move.index()]
}

pub fn Training.has_mastered(self, trick: Trick) -> Bool { @skill(trick) == 100 }

// Whether she firmly goes on to this step of the bill from the one before it, or from the cue.
pub fn Training.is_linked_to(self, step: Trick, bill: Bill) -> Bool {
  @habit(bill.prompt_for(step), :trick(step)) >= firm_habit
}

// Whether this trick is on the bill, and she knows it and the bill's way from it to the open safe.
pub fn Training.knows_ending_from(self, trick: Trick, bill: Bill) -> Bool {
  claim result == match (bill, trick) {
    (_, :tug) => @skill(:tug) == 100
    (:reach_tug, :turn) | (:turn_tug, :reach) => false
    (:turn_reach_tug | :reach_tug, :reach) => @has_link(:reach, :tug)
    (:turn_tug | :reach_turn_tug, :turn) => @has_link(:turn, :tug)
    (:turn_reach_tug, :turn) => @has_link(:turn, :reach) and @has_link(:reach, :tug)
    (:reach_turn_tug, :reach) => @has_link(:reach, :turn) and @has_link(:turn, :tug)
  }

  at = bill.steps.find(trick) else return false
  @has_mastered(trick)
    and bill.steps[at + 1..].all(step => @has_mastered(step) and @is_linked_to(step, bill))
}

spec fn Training.has_link(self, from: Trick, to: Trick) -> Bool {
  place: Prompt = if from == :turn { :after_turn } else { :after_reach }
  @skill(from) == 100 and @skill(to) == 100 and @habit(place, :trick(to)) >= 50
}

// Whether this move can become more of a habit here. Only a link between tricks has to wait.
fn Training.can_learn(self, prompt: Prompt, move: Move, bill: Bill) -> Bool {
  :trick(next) = move else return true
  prompt == :cue or @knows_ending_from(next, bill)
}

pub fn Training.superstitions(self, prompt: Prompt) -> List<Quirk> {
  claim every quirk: Quirk { result.has(quirk) == (@habit(prompt, :quirk(quirk)) >= 15) }

  Quirk.all.filter(quirk => @habit(prompt, :quirk(quirk)) >= superstitious_habit)
}

// Whether this is a link to a trick from which she doesn't know the bill's way to the safe.
pub spec fn Training.is_dead_end(self, prompt: Prompt, move: Move, bill: Bill) -> Bool {
  prompt != :cue and move is :trick(next) and not @knows_ending_from(next, bill)
}

// What one credit makes of the habit of `move`, where `rewarded` came after the same prompt.
spec fn nudged(habit: Percent, move: Move, rewarded: Move, amount: Percent) -> Percent {
  if move == rewarded {
    toward(habit, 100, amount * 2 / 5)
  } else if (move is :trick(_)) == (rewarded is :trick(_)) {
    toward(habit, 0, amount * 2 / 5)
  } else {
    toward(habit, 0, amount * 2 / 5 / 6)
  }
}

// What a click should make of a habit. Its credits take effect in turn, ending with the latest.
pub spec fn Training.habit_after(
  self,
  credits: [Credit],
  prompt: Prompt,
  move: Move,
  bill: Bill,
) -> Percent {
  latest = credits.first() else return @habit(prompt, move)
  so_far = @habit_after(credits[1..], prompt, move, bill)
  rewarded = latest.deed.act.move()
  if latest.deed.prompt != prompt { return so_far }
  start = if move == rewarded { max(so_far, @habit(prompt, move)) } else { so_far }
  if @is_dead_end(prompt, rewarded, bill) {
    start
  } else {
    nudged(start, move, rewarded, latest.amount)
  }
}

// What a click should make of a skill. It goes toward her latest try, as far as that try's credit.
pub spec fn Training.skill_after(self, credits: [Credit], trick: Trick) -> Percent {
  usual = @skill(trick)
  credit = credits.first_where(it => it.deed.act.move() == :trick(trick)) else return usual
  if credit.deed.act is :attempt(_, closeness) {
    toward(usual, closeness, credit.amount)
  } else {
    usual
  }
}

pub spec fn Training.has_learned(self, credits: [Credit], at_click: Training, bill: Bill) -> Bool {
  habits_match = every prompt: Prompt {
    every move: Move {
      @habit(prompt, move) == at_click.habit_after(credits, prompt, move, bill)
    }
  }

  habits_match and every trick: Trick { @skill(trick) == at_click.skill_after(credits, trick) }
}

// Learns from one click, whose credits have the latest first.
pub fn Training.learn(edit self, credits: [Credit], bill: Bill) {
  // She never grows fonder of a move, or changes a skill, without credit for it.
  claim every prompt: Prompt {
    every move: Move {
      @habit(prompt, move) <= old @habit(prompt, move)
        or credits.any(credit => credit.deed.prompt == prompt and credit.deed.act.move() == move)
    }
  }

  claim every trick: Trick {
    @skill(trick) == old @skill(trick)
      or credits.any(credit => credit.deed.act.move() == :trick(trick))
  }

  // A chain grows only from its end: one trick links to another only if she knew the rest.
  claim every prompt: Prompt {
    every next: Trick {
      if prompt != :cue and not old @knows_ending_from(next, bill) {
        @habit(prompt, :trick(next)) <= old @habit(prompt, :trick(next))
      }
    }
  }

  // No link grows toward a trick that the bill lacks.
  claim every next: Trick {
    bill.steps.has(next) or every prompt: Prompt {
      prompt == :cue or @habit(prompt, :trick(next)) <= old @habit(prompt, :trick(next))
    }
  }

  // A click never weakens the action that it marks, whatever she did just before. It strengthens
  // it, unless the credit is very faint or the habit can't grow.
  claim if credits.first() is some(latest) {
    (prompt, move) = (latest.deed.prompt, latest.deed.act.move())
    strength = old @habit(prompt, move)
    can_grow = latest.amount >= 3 and strength < 100 and not old @is_dead_end(prompt, move, bill)
    if can_grow { @habit(prompt, move) > strength } else { @habit(prompt, move) >= strength }
  }

  // Every credit has its effect, and nothing else has any.
  claim @has_learned(credits, old self, bill)

  // Links go by what she knew at the click, so that one credit can't open the way for another.
  at_click = copy self
  for at, credit in reverse credits {
    invariant @skills == at_click.skills
    invariant every prompt: Prompt {
      every move: Move {
        @habit(prompt, move) == at_click.habit_after(credits[at..], prompt, move, bill)
      }
    }

    (prompt, move) = (credit.deed.prompt, credit.deed.act.move())

    // A move first gets back what it lost to the credits for earlier moves, or those would outweigh
    // its own.
    edit habit = @habits[Int(prompt)][move.index()]
    habit = max(habit, at_click.habit(prompt, move))
    if at_click.can_learn(prompt, move, bill) { @reinforce(prompt, move, credit.amount) }
  }

  // Only her latest try at a trick shapes it. Otherwise, the poor try that a trainer rightly let
  // pass would spoil the good one after it.
  for at, trick in Trick.all {
    invariant every it: Trick {
      @skill(it)
        == if Int(it) < at { at_click.skill_after(credits, it) } else { at_click.skill(it) }
    }

    credit = credits.first_where(it => it.deed.act.move() == :trick(trick)) else continue
    if credit.deed.act is :attempt(_, closeness) { @shape(trick, closeness, credit.amount) }
  }
}

// Draws her usual attempt toward one that was rewarded, for better or worse.
fn Training.shape(edit self, trick: Trick, closeness: Percent, amount: Percent) {
  spec usual = old @skill(trick)
  claim if closeness > usual and amount > 0 { usual < @skill(trick) <= closeness }
  claim if closeness <= usual { closeness <= @skill(trick) <= usual }

  @skills[Int(trick)] = toward(@skill(trick), closeness, amount)
}

// Makes a move likelier after a prompt, at the cost of the other moves there.
fn Training.reinforce(edit self, prompt: Prompt, move: Move, amount: Percent) {
  // Any credit but the very faintest makes the habit stronger, if it can be.
  claim amount < 3 or @habit(prompt, move) > old @habit(prompt, move) or @habit(prompt, move) == 100
  claim @skills == old @skills
  claim every place: Prompt {
    every other: Move {
      strength = old @habit(place, other)
      @habit(place, other)
        == if place == prompt { nudged(strength, other, move, amount) } else { strength }
    }
  }

  rate = amount * 2 / 5
  for other in all_moves {
    edit habit = @habits[Int(prompt)][other.index()]
    habit = if other == move {
      toward(habit, 100, rate)
    } else {
      toward(habit, 0, rate / rivalry_divisor(move, other))
    }
  }
}

// A quirk hardly gets in the way of a trick, which is why a superstition is so slow to fade.
table rivalry_divisor(rewarded: Move, other: Move) -> Int {
  :trick(_) | :trick(_) => 1
  :quirk(_) | :quirk(_) => 1
  _         | _         => 6
}
