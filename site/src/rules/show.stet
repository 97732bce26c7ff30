// Show night: what she does after the one cue, and what the judges make of it.
import random { Rng }
import ./bill { Bill }
import ./choice { Situation }
import ./moves { Act, Prompt, Quirk, Trick }
import ./training { Training }

// The band has music for only this many moves.
pub const most_moves = 12

pub type Score = Int where 0 <= it <= 3

pub table Verdict | label: Str {
  counts          | "counts"
  out_of_order    | "out of order"
  done_already    | "done already"
  off_bill        | "not on the bill"
  unfinished      | "unfinished"
  superstition    | "superstition"
  distraction     | "distracted"
}

pub data Mark { act: Act, verdict: Verdict }

// She goes on until the safe is open, or the music runs out.
pub fn perform(training: Training, edit rng: Rng) -> List<Act> {
  claim 1 <= result.size <= most_moves
  claim every i in 0..result.size - 1 { result[i].completed() != :tug }
  claim result.size == most_moves or result[result.size - 1].completed() == :tug

  // Each act is one draw from her training, for the place that the acts before it brought her to.
  claim are_her_draws(result, training, old rng)

  // She never does one quirk twice running.
  claim every i in 1..result.size { result[i] is :attempt(_, _) or result[i] != result[i - 1] }

  var acts = List<Act>(), situation = Situation {}
  while acts.size < most_moves {
    invariant are_her_draws(acts, training, old rng)
    invariant situation == situation_after(acts)
    invariant identical(rng, rng_after(acts, training, old rng))

    act = choice.next_act(training, situation, edit rng)
    acts.push(act)
    if act.completed() == :tug { break }
    situation.follow(act)
  }

  acts
}

pub spec fn are_her_draws(acts: [Act], training: Training, rng: Rng) -> Bool {
  every i in 0..acts.size {
    earlier = acts[..i]
    choice.wins_draw(
      acts[i].move(),
      training,
      situation_after(earlier),
      rng_after(earlier, training, rng),
    )
  }
}

// Each draw is a fresh one, which goes on from where the last left the generator.
spec fn rng_after(acts: [Act], training: Training, rng: Rng) -> Rng {
  if acts.is_empty() { return rng }
  earlier = acts[..acts.size - 1]
  after_draw(training, situation_after(earlier), rng_after(earlier, training, rng)) else rng
}

// This is only for `rng_after`, which can't make the call itself. A proof takes the result to be
// none if the call doesn't return.
fn after_draw(training: Training, situation: Situation, rng: Rng) -> Rng? {
  var hat = copy rng
  _ = choice.next_act(training, situation, edit hat)
  hat
}

// A show starts from the cue, with every prop out.
spec fn situation_after(acts: [Act]) -> Situation {
  Situation {
    prompt: prompt_after(acts),
    props: [:turn, :reach, :tug],
    last_quirk: if acts.last() is some(:fidget(quirk)) { quirk } else { none },
  }
}

spec fn prompt_after(acts: [Act]) -> Prompt {
  latest = acts.last() else return :cue
  match latest {
    :attempt(:turn, 100) => :after_turn
    :attempt(:reach, 100) => :after_reach
    :attempt(:tug, 100) => :cue
    else => prompt_after(acts[..acts.size - 1])
  }
}

// A step of the bill scores only if she completes it, and has completed the steps before it in
// their order.
pub fn score(acts: [Act], bill: Bill) -> Score {
  claim result <= bill.steps.size
  claim (result >= 1) == has_first_step(acts, acts.size, bill)
  claim (result >= 2) == has_two_steps(acts, acts.size, bill)
  claim (result == 3) == has_three_steps(acts, acts.size, bill)

  var steps: Score = 0
  for act in acts {
    if act.completed() is some(trick) and bill.steps.get(steps) == trick { steps += 1 }
  }

  steps
}

spec fn is_step(act: Act?, step: Int, bill: Bill) -> Bool {
  act is some(:attempt(trick, 100)) and bill.steps.get(step) == trick
}

spec fn has_first_step(acts: [Act], end: Int, bill: Bill) -> Bool {
  any i in 0..end { is_step(acts.get(i), 0, bill) }
}

spec fn has_two_steps(acts: [Act], end: Int, bill: Bill) -> Bool {
  any i in 0..end {
    is_step(acts.get(i), 1, bill) and has_first_step(acts, i, bill)
  }
}

spec fn has_three_steps(acts: [Act], end: Int, bill: Bill) -> Bool {
  any i in 0..end {
    is_step(acts.get(i), 2, bill) and has_two_steps(acts, i, bill)
  }
}

// Whether each mark is true of its act, given the acts before it.
pub spec fn are_true(marks: [Mark], training: Training, bill: Bill) -> Bool {
  acts = marks.map(mark => mark.act)
  every i in 0..marks.size { is_true(marks[i], acts[..i], training, bill) }
}

spec fn is_true(mark: Mark, earlier: [Act], training: Training, bill: Bill) -> Bool {
  match mark.verdict {
    :counts => step_of(mark.act, bill) is some(step) and step == score(earlier, bill)
    :done_already => step_of(mark.act, bill) is some(step) and step < score(earlier, bill)
    :out_of_order => step_of(mark.act, bill) is some(step) and step > score(earlier, bill)
    :off_bill => mark.act is :attempt(trick, 100) and not bill.steps.has(trick)
    :unfinished => mark.act is :attempt(_, 0..=99)
    :superstition =>
      mark.act is :fidget(quirk) and training.habit(prompt_after(earlier), :quirk(quirk)) >= 15
    :distraction =>
      mark.act is :fidget(quirk) and training.habit(prompt_after(earlier), :quirk(quirk)) < 15
  }
}

spec fn step_of(act: Act, bill: Bill) -> Int? {
  if act is :attempt(trick, 100) { bill.steps.find(trick) } else { none }
}

// Says of each act why it did or didn't score.
pub fn marks(acts: [Act], training: Training, bill: Bill) -> List<Mark> {
  claim result.map(mark => mark.act) == acts
  claim are_true(result, training, bill)

  // An act is said to count exactly when it raises the score.
  claim every i in 0..acts.size {
    (result[i].verdict == :counts) == (score(acts[..i + 1], bill) > score(acts[..i], bill))
  }

  // It's said to be done already exactly when the same act has counted earlier in the show.
  claim every i in 0..acts.size {
    (result[i].verdict == :done_already)
      == any j in 0..i { acts[j] == acts[i] and result[j].verdict == :counts }
  }

  var marked = List<Mark>(), prompt = Prompt.cue
  for at, act in acts {
    invariant prompt == prompt_after(acts[..at])
    invariant marked.size == at
    invariant every i in 0..at {
      marked[i].act == acts[i] and is_true(marked[i], acts[..i], training, bill)
    }

    invariant every step in 0..score(acts[..at], bill) {
      any j in 0..at {
        is_step(acts[j], step, bill) and marked[j].verdict == :counts
      }
    }

    invariant every i in 0..at {
      marked[i].verdict != :done_already
        or any j in 0..i { acts[j] == acts[i] and marked[j].verdict == :counts }
    }

    marked.push(Mark {
      act,
      verdict: verdict(act, score(acts[..at], bill), prompt, training, bill),
    })

    prompt = prompt.after(act)
  }

  marked
}

fn verdict(act: Act, steps_done: Score, prompt: Prompt, training: Training, bill: Bill) -> Verdict {
  match act {
    :attempt(trick, 100) => match bill.steps.find(trick) {
      none => :off_bill
      some(step) if step == steps_done => :counts
      some(step) if step < steps_done => :done_already
      some(_) => :out_of_order
    }
    :attempt(_, _) => :unfinished
    :fidget(quirk) if training.superstitions(prompt).has(quirk) => :superstition
    :fidget(_) => :distraction
  }
}
