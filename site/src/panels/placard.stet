// The placard that offers the next thing to do. It's on the stage, where the trainer is looking.
import ../clock
import ../game
import ../rules/coach { Lesson }
import ../rules/drills { Drill }
import ../rules/moves { Trick }
import ../rules/rehearsal { Rehearsal }
import ../rules/training { Training }
import ../shows
import ./coach_card { props_request }

type Offer =
  | nothing
  | carry_on
  | move_on
  | next_day
  | show_for_want_of_treats
  | show_when_ready
  | set_out(title: Text, props: List<Trick>)

// The first that applies is chosen. The coach keeps quiet while a click is owed its treat.
fn choose(rehearsal: Rehearsal, is_paused: Bool, from_coach: Offer) -> Offer {
  if is_paused { return :carry_on }
  if rehearsal.tour is some(tour) and tour.next_show() is none { return :move_on }
  if rehearsal.pocket == 0 {
    return if rehearsal.tour is none { :next_day } else { :show_for_want_of_treats }
  }

  if rehearsal.exchange == :owed { :nothing } else { from_coach }
}

fn for_lesson(lesson: Lesson, training: Training, props_out: [Trick]) -> Offer {
  if lesson.props_to_set(training, props_out) is some(props) {
    return :set_out(lesson.title(training), props)
  }

  if lesson == :show { :show_when_ready } else { :nothing }
}

fn for_drill(drill: Drill, props_out: [Trick]) -> Offer {
  if drill.props() == props_out { :nothing } else { :set_out(drill.title(), drill.props()) }
}

// Each offer has a button of its own, so that a second press can't land on the one that follows.
pub view Placard() {
  live lesson = coach.lesson(game.rehearsal)
  live from_coach = if game.tour is none {
    for_lesson(@lesson, game.training, game.props_out)
  } else {
    for_drill(drills.current(game.training, game.bill), game.props_out)
  }

  live offer = choose(game.rehearsal, clock.is_paused, @from_coach)

  match @offer {
    :nothing => {}
    :carry_on => <Card button="Carry on" on.press={clock.toggle_pause()}><p>"Paused."</p></Card>
    :move_on => <Card button="Move on" on.press={game.travel_on()}>
      <p>"That was her last show here."</p>
    </Card>
    :next_day => <Card
      button="Start day {game.rehearsal.next_day()}"
      on.press={game.start_next_day()}
    >
      <p>"Your pocket is empty."</p>
    </Card>
    :show_for_want_of_treats => <Card button="Raise the curtain" on.press={shows.open()}>
      <p>"Your pocket is empty."</p>
    </Card>
    :show_when_ready => <Card button="Raise the curtain" on.press={shows.open()}>
      <p class="lesson">"{game.rat.title} is ready!"</p>
    </Card>
    :set_out(title, props) => <Card button={props_request(props)} on.press={game.set_props(props)}>
      <p class="wide-only" class.lesson={game.tour is none}>"Next: " <b>{title}</b></p>
    </Card>
  }
}

view Card(button: Str, on.press, children: view()) {
  <div class="placard paper">
    children()
    <button class="primary" on.click={on.press()}>{button}</button>
  </div>
}
