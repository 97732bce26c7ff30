// What the morning paper says of a show.
import ./bill { home_routine }
import ./moves { Trick }
import ./show { Mark, Score }
import ./training { Training }

pub data Review { headline: Text, story: Text }

pub fn write(rat: Str, marks: [Mark], training: Training) -> Review {
  score = show.score(marks.map(mark => mark.act))
  opening = if Trick.all.get(score) is some(missed) {
    excuse(missed, training)
  } else {
    "She turned, she rang, and the safe swung wide."
  }

  Review { headline: headline(rat, marks, score), story: opening + on_superstitions(marks) }
}

fn headline(rat: Str, marks: [Mark], score: Score) -> Text {
  match score {
    3 if marks.size == 3 => "Flawless {rat} cracks the safe!"
    3 => "{rat} brings the house down!"
    _ if marks.any(mark => mark.act.completed() == :tug) => "{rat} skips to the cheese"
    0 => "Rat seen on stage"
    else => "Safe outlasts {rat}"
  }
}

// Why the first step that she missed went wrong, so that the trainer knows what to work on.
fn excuse(missed: Trick, training: Training) -> Text {
  if not training.has_mastered(missed) {
    "It came apart at the {missed.name}, which needs more shaping."
  } else if not training.is_linked_to(missed, home_routine) {
    "She knows the {missed.name}, but not that it comes {home_routine.prompt_for(missed).title.lower_ascii()}."
  } else {
    "She knows when the {missed.name} comes, but missed it tonight. More whole runs will help."
  }
}

fn on_superstitions(marks: [Mark]) -> Text {
  rituals = marks.filter(mark => mark.verdict == :superstition)
  first = rituals.first() else return ""
  " Nobody asked for the {first.act.title().lower_ascii()}, but she’s sure that it helps."
}
