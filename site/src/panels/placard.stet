// The placard that offers the next thing to do. It's on the stage, where the trainer is looking.
import ../clock
import ../game
import ../rules/coach
import ../rules/drills
import ../rules/moves { Trick }
import ../rules/rehearsal { Rehearsal }
import ../shows
import ./coach_card { props_request }

type Offer =
  | nothing
  | carry_on
  | move_on
  | next_day
  | show_for_want_of_treats
  | show_when_ready
  | set_out(title: Text, props: List<Trick>)

// The first that applies is chosen. The coach keeps quiet while a click is owed its treat.
fn choose(rehearsal: Rehearsal, is_paused: Bool) -> Offer {
  if is_paused { return :carry_on }
  if rehearsal.tour is some(tour) and tour.next_show() is none { return :move_on }
  is_at_home = rehearsal.tour is none
  if rehearsal.pocket == 0 {
    return if is_at_home { :next_day } else { :show_for_want_of_treats }
  }

  if rehearsal.exchange == :owed { return :nothing }
  if is_at_home { for_lesson(rehearsal) } else { for_drill(rehearsal) }
}

fn for_lesson(rehearsal: Rehearsal) -> Offer {
  lesson = coach.lesson(rehearsal)
  if lesson.props_to_set(rehearsal) is some(props) {
    return :set_out(lesson.title(rehearsal.training), props)
  }

  if lesson == :show { :show_when_ready } else { :nothing }
}

fn for_drill(rehearsal: Rehearsal) -> Offer {
  drill = drills.current(rehearsal.training, rehearsal.bill())
  props = drill.props()
  if props == rehearsal.situation.props { :nothing } else { :set_out(drill.title(), props) }
}

// Each offer has a button of its own, so that a second press can't land on the one that follows.
pub view Placard() {
  live offer = choose(game.rehearsal, clock.is_paused)

  match @offer {
    :nothing => {}
    :carry_on => <Card button="Carry on" on.press={clock.toggle_pause()}><p>"Paused."</p></Card>
    :move_on => <Card button="Move on" on.press={game.travel_on()}>
      <p>"That was her last show here."</p>
    </Card>
    :next_day => <Card
      button="Start day {game.rehearsal.next_day()}"
      on.press={game.start_next_day()}
    >
      <p>"Your pocket is empty."</p>
    </Card>
    :show_for_want_of_treats => <Card button="Raise the curtain" on.press={shows.open()}>
      <p>"Your pocket is empty."</p>
    </Card>
    :show_when_ready => <Card button="Raise the curtain" on.press={shows.open()}>
      <p class="lesson">"{game.rat.title} is ready!"</p>
    </Card>
    :set_out(title, props) => <Card button={props_request(props)} on.press={game.set_props(props)}>
      <p class="wide-only" class.lesson={game.tour is none}>"Next: " <b>{title}</b></p>
    </Card>
  }
}

view Card(button: Str, on.press, children: view()) {
  <div class="placard paper">
    children()
    <button class="primary" on.click={on.press()}>{button}</button>
  </div>
}
