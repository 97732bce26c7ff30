// Everything that the rat can do.
import json { Json }
import ./units { Percent }

// The tricks, in the order of the home routine.
pub table Trick | title: Str | prop: Str {
  turn          | "Turn"     | "drum"
  reach         | "Reach"    | "bell"
  tug           | "Tug"      | "safe"
}

Trick is Json

// What a rat does for her own reasons. A quirk that gets credit becomes a superstition.
pub table Quirk | title: Str {
  twirl         | "Twirl"
  sniff         | "Sniff"
  groom         | "Groom"
  hop           | "Hop"
}

// A move is what she chooses, and an act is how it comes out.
pub type Move = trick(Trick) | quirk(Quirk)
pub type Act = attempt(trick: Trick, closeness: Percent) | fidget(Quirk)

pub const all_moves: [Move; 7] = [
  :trick(:turn), :trick(:reach), :trick(:tug),
  :quirk(:twirl), :quirk(:sniff), :quirk(:groom), :quirk(:hop),
]

// The move's position in `all_moves`.
pub fn Move.index(self) -> Int {
  claim 0 <= result < all_moves.size and all_moves[result] == self

  match self {
    :trick(trick) => Int(trick)
    :quirk(quirk) => Trick.all.size + Int(quirk)
  }
}

pub fn Act.move(self) -> Move {
  match self {
    :attempt(trick, _) => :trick(trick)
    :fidget(quirk) => :quirk(quirk)
  }
}

// The trick that this act carries all the way through, if any.
pub fn Act.completed(self) -> Trick? {
  if self is :attempt(trick, 100) { trick } else { none }
}

pub fn Act.title(self) -> Text {
  match self {
    :attempt(trick, closeness) => "{trick.title} {closeness}%"
    :fidget(quirk) => quirk.title
  }
}

// What tells her where she is in the routine: the cue, or the last trick that she completed.
pub table Prompt | title: Str {
  cue            | "On the cue"
  after_turn     | "After the turn"
  after_reach    | "After the reach"
}

// Quirks and half-done tricks don't make her lose her place. Opening the safe ends the routine, so
// she starts over.
pub fn Prompt.after(self, act: Act) -> Prompt {
  match act.completed() else return self {
    :turn => :after_turn
    :reach => :after_reach
    :tug => :cue
  }
}

expect Prompt.cue.after(:attempt(:turn, 100)) == :after_turn
expect Prompt.cue.after(:attempt(:turn, 99)) == :cue
expect Prompt.after_turn.after(:fidget(:twirl)) == :after_turn
expect Prompt.after_reach.after(:attempt(:tug, 100)) == :cue
