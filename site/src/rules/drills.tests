// Whole tours, played by simulated trainers.
import ./coach
import ./helpers { coached, expect_quick_to_tour, frame, master_with, skip_shows, tour_in }
import ./moves { Act, Move, Prompt }
import ./progress { Progress }
import ./rehearsal { Rehearsal }
import ./tour { Town }
import ./travel
import ./units { Percent }

// What the coach's words say to click, given the moves that have been seen since the cue.
fn is_right(drill: Drill, seen: [Act], bill: Bill) -> Bool {
  tricks = seen.filter_map(act => act.completed())
  trick = seen.last()?.completed() else return false
  match drill {
    :opening(first) => tricks == [first]
    :link(from, to) => trick == to and tricks.size >= 2 and tricks[tricks.size - 2] == from
    :show => seen == bill.steps.map(step => Act.attempt(step, 100))
  }
}

// The trainer goes only by what's on stage, and treats each click half a second after it.
fn follow_coach(edit rehearsal: Rehearsal, is_enough: fn(Rehearsal) -> Bool) {
  var seen = List<Act>()
  while rehearsal.pocket > 0 and not is_enough(rehearsal) {
    expect rehearsal.now < 1h.ms()
    drill = current(rehearsal.training, rehearsal.bill())
    if drill.props() != rehearsal.situation.props {
      rehearsal.set_props(drill.props())
      seen.clear()
    }

    was_acting = rehearsal.act_under_way() is not none
    rehearsal.advance(frame)
    expect not coach.wants_click(rehearsal)
    if rehearsal.beat.activity == :eat { seen.clear() }
    if was_acting or rehearsal.has_treat_waiting { continue }
    seen.push(rehearsal.act_under_way() else continue)
    if is_right(drill, seen, rehearsal.bill()) {
      rehearsal.advance(600)
      rehearsal.click()
      rehearsal.advance(300)
      rehearsal.treat()
    }

    if seen.last()?.completed() == :tug { seen.clear() }
  }
}

fn is_firm(rehearsal: Rehearsal) -> Bool {
  var place = Prompt.cue
  for step in rehearsal.bill().steps {
    if rehearsal.training.habit(place, :trick(step)) < 50 { return false }
    place = place.after(:attempt(step, 100))
  }

  true
}

test "straight from the lessons at home, following the coach makes each town's bill firm" {
  (seed, spends_all) = (each(0..40), each(false, true))
  var progress = travel.set_out(coached(Progress {}, seed).progress())
  for town in Town.all {
    var rehearsal = Rehearsal(progress, seed)
    follow_coach(edit rehearsal, is_firm)
    expect rehearsal.tour?.town == town and is_firm(rehearsal)
    expect rehearsal.now < 5m.ms()
    if spends_all { follow_coach(edit rehearsal, _ => false) }
    expect is_firm(rehearsal)
    progress = skip_shows(rehearsal.progress())
  }
}

test "from any town, however many treats were spent there, the coach soon has her ready again" {
  set_time_limit(120s)
  (last_town, unspent) = (each(Town.all), each(0, 3, 6, 9, 11))
  expect_quick_to_tour(List.filled_by(100, seed => home_from(last_town, unspent, seed)))
}

// A new rat who has followed the coach, and has had every treat but these few in her last town.
fn home_from(last_town: Town, unspent: Int, seed: Int) -> Progress {
  var progress = travel.set_out(coached(Progress {}, seed).progress())
  for _ in 0..Int(last_town) {
    var rehearsal = Rehearsal(progress, seed)
    follow_coach(edit rehearsal, _ => false)
    progress = skip_shows(rehearsal.progress())
  }

  var rehearsal = Rehearsal(progress, seed)
  follow_coach(edit rehearsal, it => it.pocket <= unspent)
  travel.go_home(rehearsal.progress())
}

type GoodClick = Int where 60 <= it <= 100

test "whatever her old habits, 12 treats and a good click make the bill firm" (
  habits: List<(Prompt, Move, Percent)>,
  town: Town,
  click_value: GoodClick,
  seed: u8,
) {
  progress = Progress {
    training: master_with(habits),
    click_value,
    pocket: 12,
    tour: tour_in(town),
  }

  var rehearsal = Rehearsal(progress, seed)
  follow_coach(edit rehearsal, is_firm)
  expect is_firm(rehearsal)
}
