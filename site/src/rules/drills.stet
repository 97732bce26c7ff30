// The coach's plan on tour. She has mastered her tricks by then, so it's all about their order.
import ./bill { Bill }
import ./moves { Trick }
import ./training { Training, firm_habit }

// An opening is a trick that's done first after the cue.
pub type Drill = opening(Trick) | link(from: Trick, to: Trick) | show

// It works back from the safe, as at home. She learns to offer each step before it's linked onward.
pub fn plan(bill: Bill) -> List<Drill> {
  match bill.steps {
    [first, last] => [:opening(first), :link(first, last), :show]
    [first, middle, last] => [
      :opening(middle),
      :link(middle, last),
      :opening(first),
      :link(first, middle),
      :show,
    ]
    else => panic("every bill has two steps or three")
  }
}

pub fn current(training: Training, bill: Bill) -> Drill {
  // The coach never calls the bill firm before it is, or goes on drilling once it is.
  claim (result == :show) == every step in bill.steps {
    training.skill(step) == 100 and training.habit(bill.prompt_for(step), :trick(step)) >= 50
  }

  // No treat is spent on a link that can't grow.
  claim if result is :link(_, to) and training.has_mastered(:tug) {
    training.knows_ending_from(to, bill)
  }

  plan(bill).first_where(it => not it.is_done(training, bill)) else :show
}

pub fn Drill.is_done(self, training: Training, bill: Bill) -> Bool {
  match self {
    :opening(trick) => training.habit(:cue, :trick(trick)) >= firm_habit
      or (trick != bill.steps[0] and training.knows_ending_from(trick, bill))
    :link(from, _) => training.knows_ending_from(from, bill)
    :show => false
  }
}

// The ones to have uncovered. The safe is out for an opening, since it takes her back to the cue if
// the trainer misses her first trick.
pub fn Drill.props(self) -> List<Trick> {
  match self {
    :opening(trick) => Trick.all.filter(it => it == trick or it == :tug)
    :link(from, to) => Trick.all.filter(it => it == from or it == to)
    :show => Trick.all
  }
}

pub fn Drill.title(self) -> Text {
  match self {
    :opening(trick) => "Open with the {trick.name}"
    :link(from, to) => "Link {from.name} to {to.name}"
    :show => "The bill is firm"
  }
}

pub fn Drill.what_to_click(self, bill: Bill) -> Text {
  match self {
    :opening(trick) => "Click a {trick.name} only when it’s her first trick since the cue, and let "
      + "everything else pass. She’s back at the cue after a treat, or once she opens the safe."
    :link(from, to) => "Click a {to.name} only when her last trick was a {from.name}, and let "
      + "everything else pass."
    :show => "She’s ready, and spare treats will make her surer. Click only the tug that ends a "
      + "clean run from the cue: {bill.text()}."
  }
}
