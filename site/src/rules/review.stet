// What the morning paper says of a show.
import ./bill { Bill }
import ./moves { Trick }
import ./show { Mark, Score }
import ./training { Training }

pub data Review { headline: Text, story: Text }

pub fn write(rat: Str, marks: [Mark], training: Training, bill: Bill) -> Review {
  score = show.score(marks.map(mark => mark.act), bill)
  opening = if bill.steps.get(score) is some(missed) {
    excuse(missed, training, bill)
  } else {
    praise(bill)
  }

  Review { headline: headline(rat, marks, score, bill), story: opening + on_superstitions(marks) }
}

table praise(bill: Bill) -> Text {
  :turn_reach_tug => "She turned, she rang, and the safe swung wide."
  :reach_tug      => "She rang, and the safe swung wide."
  :turn_tug       => "She turned, and the safe swung wide."
  :reach_turn_tug => "She rang, she turned, and the safe swung wide."
}

fn headline(rat: Str, marks: [Mark], score: Score, bill: Bill) -> Text {
  is_complete = score == bill.steps.size
  match score {
    _ if is_complete and marks.size == score => "Flawless {rat} cracks the safe!"
    _ if is_complete => "{rat} brings the house down!"
    _ if marks.any(mark => mark.act.completed() == :tug) => "{rat} skips to the cheese"
    0 => "Rat seen on stage"
    else => "Safe outlasts {rat}"
  }
}

// Why the first step that she missed went wrong, so that the trainer knows what to work on.
fn excuse(missed: Trick, training: Training, bill: Bill) -> Text {
  if not training.has_mastered(missed) {
    "It came apart at the {missed.name}, which needs more shaping."
  } else if not training.is_linked_to(missed, bill) {
    "She knows the {missed.name}, but not that it comes {bill.prompt_for(missed).title.lower_ascii()}."
  } else {
    "She knows when the {missed.name} comes, but missed it tonight. More whole runs will help."
  }
}

fn on_superstitions(marks: [Mark]) -> Text {
  rituals = marks.filter(mark => mark.verdict == :superstition)
  first = rituals.first() else return ""
  " Nobody asked for the {first.act.title().lower_ascii()}, but she’s sure that it helps."
}
