// The act that she's asked for: which tricks, and in what order.
import ./moves { Prompt, Trick }

pub table Bill   | steps: [Trick] {
  turn_reach_tug | [:turn, :reach, :tug]
  reach_tug      | [:reach, :tug]
  turn_tug       | [:turn, :tug]
  reach_turn_tug | [:reach, :turn, :tug]
}

pub const home_routine = Bill.turn_reach_tug

// Every bill ends with the open safe, and asks for no trick twice.
claim every bill: Bill {
  bill.steps.last() == :tug and every trick: Trick { bill.steps.count(it => it == trick) <= 1 }
}

pub fn Bill.text(self) -> Text { @steps.map(step => step.name).join(", ") }

// The prompt that should lead to one of the bill's steps.
pub fn Bill.prompt_for(self, step: Trick) -> Prompt {
  require @steps.has(step)
  claim (result == :cue) == (step == @steps[0])
  claim every at in 1..@steps.size {
    if @steps[at] == step { (result == :after_turn) == (@steps[at - 1] == :turn) }
  }

  match @steps.find(step) {
    some(at) if at > 0 => Prompt.cue.after(:attempt(@steps[at - 1], 100))
    else => :cue
  }
}

expect Trick.all.map(step => home_routine.prompt_for(step)) == [:cue, :after_turn, :after_reach]

expect Trick.all.map(step => Bill.reach_turn_tug.prompt_for(step))
  == [:after_reach, :cue, :after_turn]
