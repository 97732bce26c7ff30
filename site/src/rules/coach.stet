// The lesson plan. The coach only gives advice, and the rat learns the same way without it.
import ./bill { home_routine }
import ./drills { Drill }
import ./moves { Trick }
import ./rehearsal { Rehearsal }
import ./training { Training, firm_habit }

// A click that's worth this much is good enough to teach with.
pub const charged_value = 60

// With this much of a habit of going from the turn to the tug, a whole run is too rare to wait for.
const shortcut_habit = 10

// Every rat has these lessons, in this order. The props are the ones to have uncovered.
pub table Lesson | usual_title: Str           | usual_props: [Trick] {
  charge         | "Make the click mean food" | []
  shape_tug      | "Shape the tug"            | [:tug]
  shape_reach    | "Shape the reach"          | [:reach]
  link_reach     | "Link reach to tug"        | [:reach, :tug]
  shape_turn     | "Shape the turn"           | [:turn]
  link_turn      | "Link the whole routine"   | [:turn, :reach, :tug]
  show           | "Show night"               | [:turn, :reach, :tug]
}

pub fn lesson(rehearsal: Rehearsal) -> Lesson {
  Lesson.all.first_where(it => not it.is_done(rehearsal)) else :show
}

// The drill from the tour that this lesson is taught by, if its usual way won't do for her. Whole
// runs firm up every step, but a rat who skips the bell has to learn the last link by itself.
pub fn Lesson.drill(self, training: Training) -> Drill? {
  skips_bell = training.habit(:after_turn, :trick(:tug)) >= shortcut_habit
  if self == :link_turn and skips_bell { Drill.link(:turn, :reach) } else { none }
}

pub fn Lesson.title(self, training: Training) -> Text {
  if @drill(training) is some(drill) { drill.title() } else { @usual_title }
}

fn Lesson.props(self, training: Training) -> List<Trick> {
  if @drill(training) is some(drill) { drill.props() } else { @usual_props }
}

// Its props, unless they're out already. Any will do for the first lesson.
pub fn Lesson.props_to_set(self, training: Training, props_out: [Trick]) -> List<Trick>? {
  props = @props(training)
  if self == :charge or props == props_out { none } else { props }
}

pub fn Lesson.is_done(self, rehearsal: Rehearsal) -> Bool {
  training = rehearsal.training
  match self {
    :charge => rehearsal.clicker.value >= charged_value
    :shape_tug => training.has_mastered(:tug)
    :shape_reach => opens_with(training, :reach) or training.knows_ending_from(:reach, home_routine)
    :link_reach => training.knows_ending_from(:reach, home_routine)
    :shape_turn => opens_with(training, :turn)
    :link_turn => training.knows_ending_from(:turn, home_routine)
    :show => false
  }
}

// A trick can't be linked to the next one until she offers it of her own accord.
fn opens_with(training: Training, trick: Trick) -> Bool {
  training.has_mastered(trick) and training.habit(:cue, :trick(trick)) >= firm_habit
}

// Whether the lesson calls for a click at this moment. On tour, the trainer has to judge that.
pub fn wants_click(rehearsal: Rehearsal) -> Bool {
  claim if result { rehearsal.tour is none }

  if rehearsal.tour is not none { return false }
  :attempt(trick, closeness) = (rehearsal.act_under_way() else return false) else return false
  if rehearsal.pocket == 0 or rehearsal.has_clicked_this_beat() { return false }

  current = lesson(rehearsal)
  ends_chain = trick == :tug and closeness == 100 and rehearsal.situation.prompt == :after_reach
  match current {
    :charge => false
    :shape_tug | :shape_reach | :shape_turn => current.usual_props.has(trick)
      and (closeness == 100 or closeness > rehearsal.training.skill(trick))
    :link_reach => ends_chain
    :link_turn if current.drill(rehearsal.training) is not none =>
      trick == :reach and closeness == 100 and rehearsal.situation.prompt == :after_turn
    :link_turn | :show => ends_chain and turned_before_reaching(rehearsal)
  }
}

fn turned_before_reaching(rehearsal: Rehearsal) -> Bool {
  rehearsal.deeds.last_where(deed => deed.act.completed() == :reach)?.prompt == :after_turn
}
