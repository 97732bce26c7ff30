// The whole picture at one moment: the theater, the props and the rat.
import ../rules/beat { Beat }
import ../rules/moves { Trick }
import ../rules/tour { Town }
import ../rules/units { Milliseconds }
import ./flourishes { Flourish }
import ./house { Confetti }
import ./pose
import ./props { Bell, Dish, Drum, Safe, Shadow, Sheet }
import ./rat { Rat }
import ./scenery { Boards, NightSky, Proscenium, height, width }
import ./towns { TownCloth }

// `children` are drawn over the rat, but behind the drapes.
pub view Scene(
  beat: Beat,
  now: Milliseconds,
  props: [Trick],
  town: Town?,
  has_treat: Bool = false,
  is_in_costume: Bool = false,
  has_confetti: Bool = false,
  is_safe_open: Bool = false,
  children: view(),
) {
  posed = pose.at(beat, now)
  ground = beat.place(now)
  tugged = effort_at(:tug, beat, now)

  <svg viewBox="0 0 {width} {height}" role="img" aria-label={describe(town)}>
    if town is some(visited) { <TownCloth town={visited}/> } else { <NightSky/> }
    <Boards/>
    if has_confetti { <Confetti/> }
    if props.has(:turn) {
      <Drum turned={effort_at(:turn, beat, now)}/>
    } else {
      <Sheet x={215.0} width={150.0} height={80.0}/>
    }
    <Bell swing={bell_swing(beat, now)} is_lowered={props.has(:reach)}/>
    if props.has(:tug) {
      <Safe
        opened={if is_safe_open { 1.0 } else { door_opening(beat, now) }}
        held={if tugged > 0.0 { some(posed.mouth()) } else { none }}
      />
    } else {
      <Sheet x={808.0} width={122.0} height={124.0}/>
    }
    <Shadow x={posed.feet.x} y={ground.y} radius={58.0}/>
    <Rat pose={posed} is_in_costume={is_in_costume}/>
    <Dish has_treat={has_treat}/>
    <Flourish beat={beat} now={now} mouth={posed.mouth()}/>
    children()
    <Proscenium/>
  </svg>
}

fn describe(town: Town?) -> Text {
  visited = town else return "A rat on the stage of a toy theater"
  "A rat on the stage in {visited.title}, with a poster of its bill: {visited.bill.text()}"
}

fn effort_at(trick: Trick, beat: Beat, now: Milliseconds) -> F64 {
  match beat.act_under_way(now) {
    some(:attempt(tried, closeness)) if tried == trick => pose.effort(closeness, beat.progress(now))
    else => 0.0
  }
}

fn is_completing(trick: Trick, beat: Beat) -> Bool { beat.activity == :act(:attempt(trick, 100)) }

// The bell swings from when her paw meets it, and only a whole reach does.
fn bell_swing(beat: Beat, now: Milliseconds) -> F64 {
  since_touch = (beat.progress(now) - 0.3) / 0.7
  if not is_completing(:reach, beat) or since_touch <= 0.0 { return 0.0 }
  pose.wave(since_touch, 2.5) * -30.0 * (1.0 - since_touch)
}

// Anything short of a whole tug only opens the door a crack.
fn door_opening(beat: Beat, now: Milliseconds) -> F64 {
  effort_at(:tug, beat, now) * (if is_completing(:tug, beat) { 1.0 } else { 0.2 })
}
