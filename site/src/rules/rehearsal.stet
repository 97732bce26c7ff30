// A rehearsal as it runs: the rat moves, and the trainer clicks and gives treats.
import random { Rng }
import ./beat { Beat, sitting_at_home }
import ./bill { Bill, home_routine }
import ./choice { Situation }
import ./clicker { Clicker }
import ./credit { Credit, Deed }
import ./moves { Act, Move, Prompt, Trick }
import ./progress { Day, Progress, Treats, home_pocket_size, treats_add_up }
import ./tour { Tour }
import ./training { Training }
import ./units { Milliseconds, Percent }

pub data Click { time: Milliseconds, value: Percent, credits: List<Credit> }

// How the latest click or treat has turned out. A snack is a treat that no click announced.
pub type Exchange = none_yet | owed | paid | unpaid | snack

pub type Rehearsal {
  pub readonly training: Training,
  pub readonly clicker: Clicker,
  pub readonly pocket: Treats,
  pub readonly day: Day,
  pub readonly tour: Tour?,
  pub readonly treats_given: Size,
  pub readonly situation: Situation,
  pub readonly now: Milliseconds = 0,
  pub readonly beat: Beat = sitting_at_home(0),
  pub readonly deeds: List<Deed> = [],
  pub readonly last_click: Click? = none,
  pub readonly exchange: Exchange = :none_yet,
  pub readonly has_treat_waiting: Bool = false,
  rng: Rng,
}
  claim treats_add_up(@treats_given, @day, @pocket, @tour)
  // Nothing in a rehearsal changes the tour, or puts a treat back in the pocket during one.
  claim every method {
    @tour == old @tour and (@tour is none or @pocket <= old @pocket)
  }
  // Only a treat adds to the count of them.
  claim every method except [treat, start_next_day] { @treats_given == old @treats_given }
  // Her record ends with the act that she has set off on, timed just as the stage begins it.
  claim if @beat.activity is :act(act) {
    @deeds.last() is some(deed) and deed.act == act and deed.begins == @beat.begins()
  }
  // She had begun everything else in it before she set off.
  claim @beat.sets_off <= @now
  claim every i in 0..@deeds.size {
    @deeds[i].begins < @beat.sets_off or (i == @deeds.size - 1 and @beat.activity is :act(_))
  }
  // A try on stage is near the skill that she has now, and is whole if she has mastered the trick.
  claim if @beat.activity is :act(:attempt(trick, closeness)) {
    skill = @training.skill(trick)
    skill - 18 <= closeness <= skill + 24 and (skill < 100 or closeness == 100)
  }

// Whether a click at this moment would reach back to this action.
spec fn Rehearsal.remembers(self, deed: Deed) -> Bool { @deeds.has(deed) and @is_recent(deed) }

spec fn Rehearsal.is_recent(self, deed: Deed) -> Bool { 0 < @now - deed.begins < 8000 }

spec fn Rehearsal.is_on_stage(self, deed: Deed) -> Bool {
  @beat.activity is :act(_) and @deeds.last() == deed
}

spec fn Rehearsal.remembers_same_as(self, earlier: Rehearsal) -> Bool {
  @now == earlier.now and every deed: Deed { @remembers(deed) == earlier.remembers(deed) }
}

// Whether she has just set off for a treat that's waiting, or else on a move that `rng` drew from
// her training. The move is recorded under the prompt that it was drawn for.
spec fn Rehearsal.has_set_off(self, rng: Rng) -> Bool {
  if @beat.sets_off != @now { return false }
  if @has_treat_waiting { return @beat.activity == :eat }
  @beat.activity is :act(act)
    and @situation.allows(act.move())
    and choice.wins_draw(act.move(), @training, @situation, rng)
    and @deeds.last()?.prompt == @situation.prompt
}

pub fn Rehearsal.new(progress: Progress, seed: Int) -> Rehearsal {
  claim result.progress() == progress and result.deeds.is_empty()

  Rehearsal {
    training: progress.training,
    clicker: Clicker(value: progress.click_value),
    pocket: progress.pocket,
    day: progress.day,
    tour: progress.tour,
    treats_given: progress.treats_given,
    situation: Situation { props: progress.props },
    rng: random.new(seed),
  }
}

// A click that's still owed its treat is counted as unpaid, so that leaving doesn't excuse it.
pub fn Rehearsal.progress(self) -> Progress {
  claim identical(result.training, @training) and result.click_value == @clicker.value_if_unpaid()
  claim result.tour == @tour and result.pocket == @pocket and result.treats_given == @treats_given

  Progress {
    training: @training,
    click_value: @clicker.value_if_unpaid(),
    pocket: @pocket,
    day: @day,
    props: @situation.props,
    tour: @tour,
    treats_given: @treats_given,
  }
}

pub fn Rehearsal.bill(self) -> Bill {
  claim if @tour is some(tour) { result == tour.town.bill } else { result.steps == Trick.all }

  @tour?.town.bill else home_routine
}

pub fn Rehearsal.next_day(self) -> Day {
  claim never panics
  claim result == if @day == 1_000_000 { @day } else { @day + 1 }

  @progress().next_day()
}

pub fn Rehearsal.act_under_way(self) -> Act? { @beat.act_under_way(@now) }

pub fn Rehearsal.has_clicked_this_beat(self) -> Bool {
  @last_click is some(click) and click.time > @beat.begins()
}

pub fn Rehearsal.advance(edit self, elapsed: Milliseconds) {
  spec has_ended = old @now + elapsed >= old @beat.ends()
  spec has_eaten = has_ended and old @beat.activity == :eat

  // Time alone teaches her nothing, and undoes none of her training.
  claim identical(@training, old @training) and @clicker.value <= old @clicker.value

  // Nor does it move a prop, fill the pocket or end the day. A treat waits until she has eaten it.
  claim @situation.props == old @situation.props and @pocket == old @pocket and @day == old @day
  claim @has_treat_waiting == (old @has_treat_waiting and not has_eaten)

  // A click goes unpaid once its three seconds are up, and no sooner.
  claim if old @clicker.owed_since is some(clicked) and @now - clicked > 3000 {
    @clicker.value == old @clicker.value_if_unpaid() and @clicker.owed_since is none
  } else {
    identical(@clicker, old @clicker)
  }

  // She remembers each action from when she begins it on stage, for eight seconds or until a meal.
  claim @now == old @now + elapsed
  claim every deed: Deed {
    @remembers(deed)
      == (not has_eaten and @is_recent(deed) and (old @remembers(deed) or old @is_on_stage(deed)))
  }

  // When a beat ends, and no sooner, she goes on from where it has brought her in the routine.
  claim if has_ended {
    @has_set_off(old @rng)
  } else {
    identical(@beat, old @beat) and @situation == old @situation
  }

  claim if has_eaten { @situation.prompt == :cue }
  claim if has_ended and old @beat.activity is :act(act) {
    @situation.prompt == old @situation.prompt.after(act)
      and (act is :attempt(_, _) or not @situation.allows(act.move()))
  }

  @now += elapsed
  @clicker.wait_until(@now)
  if @exchange == :owed and @clicker.owed_since is none { @exchange = :unpaid }
  if @now < @beat.ends() { return }

  match @beat.activity {
    :act(act) => @situation.follow(act)
    :eat => @start_from_cue()
    :sit | :bow => {}
  }

  @move_on()
}

pub fn Rehearsal.click(edit self) {
  // A click that doesn't mean food teaches nothing.
  claim if old @clicker.value == 0 { identical(@training, old @training) }

  // What she's only about to do gains nothing from it.
  claim every prompt: Prompt {
    every move: Move {
      @training.habit(prompt, move) <= old @training.habit(prompt, move)
        or @deeds.any(deed => deed.act.move() == move and deed.begins < @now)
    }
  }

  claim every trick: Trick {
    @training.skill(trick) == old @training.skill(trick)
      or @deeds.any(deed => deed.act.move() == :trick(trick) and deed.begins < @now)
  }

  claim @remembers_same_as(old self)
  claim @situation == old @situation

  // It doesn't interrupt her. All that it can change on stage is how a try that's to come turns
  // out.
  claim if old @beat.activity is :act(:attempt(trick, _))
      and @now <= old @beat.begins()
      and @training.skill(trick) != old @training.skill(trick) {
    @beat.activity is :act(act)
      and act.move() == :trick(trick)
      and identical(@beat, Beat { ..old @beat, activity: :act(act) })
  } else {
    identical(@beat, old @beat)
  }

  // It teaches at the value that's left once any click before it has gone unpaid.
  spec value = old @clicker.value_if_unpaid()
  claim @clicker.value == value and @clicker.owed_since == @now
  claim @last_click is some(click)
    and click.time == @now
    and click.value == value
    and click.credits == credit.for_click(old @deeds, @now, value)

  // She learns just what the page lists.
  claim @last_click is some(click) and @training.has_learned(click.credits, old @training, @bill())

  // No link grows toward an ending that she didn't know.
  claim every prompt: Prompt {
    every move: Move {
      if old @training.is_dead_end(prompt, move, @bill()) {
        @training.habit(prompt, move) <= old @training.habit(prompt, move)
      }
    }
  }

  @clicker.click(@now)
  @exchange = :owed
  credits = credit.for_click(@deeds, @now, @clicker.value)

  // A try that's under way gets the first credit, so her skill can only move toward it.
  prove if @beat.act_under_way(@now) is some(act) and credits.first() is some(latest) {
    latest.deed.act == act
  }

  at_click = copy @training
  @training.learn(credits, @bill())
  @last_click = Click { time: @now, value: @clicker.value, credits }

  // A try that she has yet to begin was drawn from her old skill, so it's drawn again.
  if @beat.activity is :act(:attempt(trick, _))
      and @beat.act_under_way(@now) is none
      and @training.skill(trick) != at_click.skill(trick) {
    act = Act.attempt(trick, choice.attempt(@training.skill(trick), edit @rng))
    @beat.activity = :act(act)
    @deeds[@deeds.size - 1].act = act
  }
}

pub fn Rehearsal.treat(edit self) {
  claim identical(@training, old @training)
  claim if old @pocket == 0 { identical(self, old self) } else { @pocket == old @pocket - 1 }
  claim @remembers_same_as(old self)
  claim @situation == old @situation
  claim identical(@beat, old @beat) or @has_set_off(old @rng)
  claim if old @pocket > 0 {
    @has_treat_waiting and @treats_given == old @treats_given + 1
  }

  // Only a treat from the pocket, within three seconds of a click, makes the click worth more.
  spec pays =
    old @pocket > 0 and old @clicker.owed_since is some(clicked) and old @now - clicked <= 3000
  claim if pays {
    (@clicker.value > old @clicker.value or @clicker.value == 100) and @clicker.owed_since is none
  } else {
    @clicker.value <= old @clicker.value
      and @clicker.value_if_unpaid() == old @clicker.value_if_unpaid()
  }

  if @pocket == 0 { return }
  @pocket -= 1
  @treats_given += 1
  @exchange = if @clicker.treat(@now) { :paid } else { :snack }
  @has_treat_waiting = true

  // She finishes what she has started before she comes for it.
  if @act_under_way() is none { @move_on() }
}

// Uncovers these props and covers the rest, which sends her back to the cue. She still finishes
// a trick that she has set off on, if its prop stays out.
pub fn Rehearsal.set_props(edit self, props: [Trick]) {
  claim identical(@training, old @training) and identical(@clicker, old @clicker)
  claim @remembers_same_as(old self)
  claim @situation.prompt == :cue and @situation.last_quirk == old @situation.last_quirk
  claim every trick: Trick { @situation.allows(:trick(trick)) == props.has(trick) }
  claim if @beat.activity is :act(:attempt(trick, _)) { props.has(trick) }
  claim identical(@beat, old @beat) or @has_set_off(old @rng)

  @situation.prompt = :cue
  @situation.props = Trick.all.filter(trick => props.has(trick))
  if @beat.activity is :act(:attempt(trick, _)) and not props.has(trick) { @move_on() }
}

// A day at home lasts for as long as its treats do. On tour, only travel ends it.
pub fn Rehearsal.start_next_day(edit self) {
  spec is_due = old @pocket == 0 and old @tour is none
  claim identical(@training, old @training) and @situation.props == old @situation.props

  claim @treats_given == old @treats_given
    or (old @day == 1_000_000 and @treats_given < old @treats_given)

  // Tomorrow's treat can't pay for today's click.
  claim if is_due {
    @clicker.value == old @clicker.value_if_unpaid() and @clicker.owed_since is none
  }

  // She starts from the cue, with nothing of yesterday's for a click to credit.
  claim if not is_due {
    identical(self, old self)
  } else {
    @day == old @next_day()
      and @pocket == home_pocket_size
      and @deeds.is_empty()
      and @situation.prompt == :cue
  }

  if @pocket > 0 or @tour is not none { return }
  morning = @progress().next_morning(none)
  @day = morning.day
  @pocket = morning.pocket
  @treats_given = morning.treats_given
  @clicker = Clicker(value: @clicker.value_if_unpaid())
  @start_from_cue()
}

// Each try at the routine stands alone, so a later click says nothing about this one.
fn Rehearsal.start_from_cue(edit self) {
  @beat = sitting_at_home(@now)
  @has_treat_waiting = false
  @situation = Situation { props: @situation.props }
  @deeds.clear()
}

// Sets off on the next beat. If she hadn't begun the last one, then it never happened.
fn Rehearsal.move_on(edit self) {
  claim @remembers_same_as(old self)
  claim @has_set_off(old @rng)

  now = @now
  @deeds.retain(deed => 0 < now - deed.begins < credit.memory_span)
  if @has_treat_waiting {
    @beat = @beat.next(:eat, now, edit @rng)
    return
  }

  act = choice.next_act(@training, @situation, edit @rng)
  @beat = @beat.next(:act(act), now, edit @rng)
  @deeds.push(Deed { act, prompt: @situation.prompt, begins: @beat.begins() })
}
