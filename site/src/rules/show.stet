// Show night: what she does after the one cue, and what the judges make of it.
import random { Rng }
import ./choice { Situation }
import ./moves { Act, Prompt, Trick }
import ./training { Training }

// The band has music for only this many moves.
pub const most_moves = 12

pub type Score = Int where 0 <= it <= 3

pub table Verdict | label: Str {
  counts          | "counts"
  out_of_order    | "out of order"
  encore          | "done already"
  unfinished      | "unfinished"
  superstition    | "superstition"
  distraction     | "distracted"
}

pub data Mark { act: Act, verdict: Verdict }

// She goes on until the safe is open, or the music runs out.
pub fn perform(training: Training, edit rng: Rng) -> List<Act> {
  claim 1 <= result.size <= most_moves
  claim every i in 0..result.size - 1 { result[i].completed() != :tug }
  claim result.size == most_moves or result[result.size - 1].completed() == :tug

  var acts = List<Act>(), situation = Situation {}
  while acts.size < most_moves {
    act = choice.next_act(training, situation, edit rng)
    acts.push(act)
    if act.completed() == :tug { break }
    situation.follow(act)
  }

  acts
}

// A step scores only if she completes it, and has completed the steps before it in their order.
pub fn score(acts: [Act]) -> Score {
  claim (result >= 1) == has_turn(acts, acts.size)
  claim (result >= 2) == has_turn_then_reach(acts, acts.size)
  claim (result == 3) == has_whole_routine(acts, acts.size)

  var steps: Score = 0
  for act in acts {
    if act.completed() is some(trick) and Int(trick) == steps { steps += 1 }
  }

  steps
}

spec fn has_turn(acts: [Act], end: Int) -> Bool {
  any i in 0..end { acts.get(i) == :attempt(:turn, 100) }
}

spec fn has_turn_then_reach(acts: [Act], end: Int) -> Bool {
  any i in 0..end { acts.get(i) == :attempt(:reach, 100) and has_turn(acts, i) }
}

spec fn has_whole_routine(acts: [Act], end: Int) -> Bool {
  any i in 0..end {
    acts.get(i) == :attempt(:tug, 100) and has_turn_then_reach(acts, i)
  }
}

// Says of each act why it did or didn't score.
pub fn marks(acts: [Act], training: Training) -> List<Mark> {
  var marked = List<Mark>(), prompt = Prompt.cue
  for at, act in acts {
    marked.push(Mark { act, verdict: verdict(act, score(acts[..at]), prompt, training) })
    prompt = prompt.after(act)
  }

  marked
}

fn verdict(act: Act, steps_done: Score, prompt: Prompt, training: Training) -> Verdict {
  match act {
    :attempt(trick, 100) if Int(trick) == steps_done => :counts
    :attempt(trick, 100) if Int(trick) < steps_done => :encore
    :attempt(_, 100) => :out_of_order
    :attempt(_, _) => :unfinished
    :fidget(quirk) if training.superstitions(prompt).has(quirk) => :superstition
    :fidget(_) => :distraction
  }
}
