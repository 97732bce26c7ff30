// The page's state, and everything that changes it.
import json { Json }
import storage
import widgets/dialog
import ./rules/beat { Beat }
import ./rules/box_office
import ./rules/coach
import ./rules/moves { Trick }
import ./rules/performance { Performance }
import ./rules/progress { Progress }
import ./rules/rat_file { RatFile }
import ./rules/rehearsal { Rehearsal }
import ./rules/save_format { Saved, Stored }
import ./rules/scrapbook { Scrapbook }
import ./rules/tour { Tour }
import ./rules/training { Training }
import ./rules/travel
import ./rules/units { Milliseconds }
import ./sound

live saved = storage.slot(
  "grand-finale",
  Stored {},
  from_text: Stored.read,
  on.outside_change: follow_other_tab(),
)

pub var rehearsal = Rehearsal(@saved.value.contents().progress, new_seed())
pub var rat = @saved.value.rat
pub var scrapbook = @saved.value.scrapbook
pub live is_click_due = coach.wants_click(@rehearsal)
pub live training = @rehearsal.training
pub live props_out = @rehearsal.situation.props
pub live bill = @rehearsal.bill()
pub live tour = @rehearsal.tour
pub live can_go_on_tour = travel.can_set_out(@rehearsal.progress())

// While there's a show, the rehearsal stands still.
pub var performance: Performance? = none
pub live is_show_night = @performance is not none

// From the cue of a show on tour until it's left, this follows the save, and the vars above stay as
// they were before the cue. So the show plays on whatever is saved, and doesn't give its coins
// away.
var after_show: Saved? = none

pub live revealed_tour = if @performance?.phase == :over and @after_show is some(contents) {
  contents.progress.tour
} else {
  @tour
}

// These are for the rehearsal. A show always plays at its own pace.
pub var is_paused = false
pub var is_slow = false

// It stays on, whatever is saved later, until the trainer dismisses the notice or loads a rat.
pub var has_lost_save = false

pub live can_train = not @is_paused and not @is_show_night

fn new_seed() -> Int { Random.below(1_000_000_000) }

fn resume(contents: Saved) {
  @rat = contents.rat
  @scrapbook = contents.scrapbook
  @rehearsal = Rehearsal(contents.progress, new_seed())
}

fn follow_other_tab() {
  if @saved.found is some(stored) { switch_to(stored.contents()) } else { lose_save() }
}

// The slot doesn't count unreadable text as an outside change, and holds on to its last value.
task watch_for_damage {
  run while @saved.is_unreadable

  lose_save()
}

// This saves nothing, or another tab might hear only of a good save, and not tell its trainer.
fn lose_save() {
  switch_to(Saved {})
  @has_lost_save = true
}

pub fn dismiss_lost_save() { @has_lost_save = false }

fn switch_to(contents: Saved) {
  if @after_show is not none {
    @after_show = contents
    return
  }

  has_new_training = contents.progress.training != @training
  has_tour_moved_on = contents.progress.tour != @tour
  resume(contents)

  // A show's moves are all drawn as it opens, and it's for the place where she was then.
  if has_tour_moved_on {
    @performance = none
  } else if @is_show_night and has_new_training {
    open_show()
  }

  // An open question was about the rat as she was, and a yes would erase the other tab's work.
  start_new_rat.stop()
  go_home.stop()
  offer_to_load.stop()
}

// A tab can be slow to hear of another's save, and saving over that could undo a show. So each
// change asks this first, and is dropped if the page turns out to have been behind.
fn catch_up() -> Bool {
  known = (copy @saved.found, @saved.is_unreadable)
  @saved.read_again()
  (@saved.found, @saved.is_unreadable) != known
}

fn to_save() -> Saved {
  Saved { rat: @rat, progress: @rehearsal.progress(), scrapbook: @scrapbook }
}

// The slot skips a value that it already holds, even if what's in storage has become unreadable. So
// it's first given the same rat with other props out.
fn store(contents: Saved) {
  if @saved.is_unreadable and contents == @saved.value.contents() {
    props: List<Trick> = if contents.progress.props.is_empty() { Trick.all } else { [] }
    @saved.set(Stored(Saved { ..contents, progress: Progress { ..contents.progress, props } }))
  }

  @saved.set(Stored(contents))
}

// Only the trainer's own actions change her progress, so it's saved after each of those.
fn save() {
  if not catch_up() { store(to_save()) }
}

pub fn click() {
  if not @can_train { return }
  @rehearsal.click()
  sound.click()
  save()
}

pub fn give_treat() {
  if not @can_train or @rehearsal.pocket == 0 { return }
  @rehearsal.treat()
  sound.treat()
  save()
}

pub fn set_props(props: [Trick]) {
  @rehearsal.set_props(props)
  save()
}

pub fn start_next_day() {
  @rehearsal.start_next_day()
  save()
}

pub fn go_on_tour() { arrive(travel.set_out(@rehearsal.progress())) }

pub fn travel_on() { arrive(travel.go_on(@rehearsal.progress())) }

pub action go_home() {
  skip if running

  if await dialog.confirm(
    "Go home now?",
    detail: "The tour will end here, and it won’t go in the scrapbook.",
    accept: "End the tour",
    is_destructive: true,
  ) {
    arrive(travel.go_home(@rehearsal.progress()))
  }
}

// The button that was pressed has gone, and on a phone it was far below the stage.
fn arrive(progress: Progress) {
  @rehearsal = Rehearsal(progress, new_seed())
  Window.focus("stage")
  save()
}

pub action start_new_rat() {
  skip if running

  next = @rat.understudy()
  detail = "{@rat.title} will retire with all that she has learned, and {next.title} knows nothing yet."
    + if @tour is none { "" } else { " The tour will end, but the scrapbook stays." }
  if await dialog.confirm(
    "Train a new rat?",
    detail: detail,
    accept: "Meet {next.title}",
    is_destructive: true,
  ) {
    resume(Saved { rat: next, scrapbook: @scrapbook })
    save()
  }
}

pub fn save_to_file() {
  text = rat_file.write(@rat, @rehearsal.progress())
  Files.download(Files.from_bytes(rat_file.name(@rat, @rehearsal.day), "application/json", text))
}

pub action offer_to_load(file: RatFile) {
  skip if running

  // The trainer may have gone on to something else while the file was being read.
  if @is_show_night or start_new_rat.running or go_home.running { return }
  detail = "{@rat.title} will retire with all that she has learned. "
    + "You’ll carry on at home with {file.rat.title} from the file, as she was on day {file.day}."
    + if @tour is none { "" } else { " The tour will end, but the scrapbook stays." }
  if await dialog.confirm(
    "Replace {@rat.title} with {file.rat.title}?",
    detail: detail,
    accept: "Load {file.rat.title}",
    is_destructive: true,
  ) {
    load(file)
  }
}

fn load(file: RatFile) {
  if catch_up() { return }
  resume(Saved { rat: file.rat, progress: file.progress(), scrapbook: @scrapbook })
  @has_lost_save = false
  store(to_save())

  // On a phone, the button is far below the stage.
  Window.focus("stage")
}

pub fn toggle_pause() {
  if not @is_show_night { @is_paused = not @is_paused }
}

pub fn toggle_slow() { @is_slow = not @is_slow }

pub fn open_show() {
  @performance = Performance(@training, @bill, new_seed())
  bring_stage_into_sight()
}

pub fn give_cue() {
  if @tour is not none and catch_up() { return }
  edit show = @performance else return
  if @tour is none {
    show.give_cue()
  } else {
    var contents = to_save()
    if not box_office.cue(edit show, edit contents.progress, edit contents.scrapbook, @rat) {
      return
    }

    store(contents)
    @after_show = contents
  }

  sound.cue()
  bring_stage_into_sight()
}

// The rehearsal starts afresh, so that no click or treat reaches back to before the show.
pub fn leave_show() {
  @performance = none
  resume(@after_show.take() else to_save())
  bring_stage_into_sight()
}

// The page keeps its scroll from one screen to the next, and the buttons are below the stage.
fn bring_stage_into_sight() { Window.scroll_into_view("stage") }

fn advance(from: Int, to: Int) {
  if edit @performance is some(performance) {
    performance.advance(to - from)
  } else if not @is_paused {
    // Halving each gap by itself would lose its odd millisecond.
    @rehearsal.advance(if @is_slow { to / 2 - from / 2 } else { to - from })
  }
}

task keep_time {
  var last_frame = await next_frame()
  loop {
    now = await next_frame()

    // A hidden tab gets no frames, so a long gap counts as a short one.
    advance(last_frame.clamp(now - 250, now), now)
    last_frame = now
  }
}

fn next_frame() -> Int { (await Window.next_frame()).to_int_clamped() }

live trick_at_its_peak = if @performance is some(performance) {
  peaking_trick(performance.beat, performance.now)
} else {
  peaking_trick(@rehearsal.beat, @rehearsal.now)
}

fn peaking_trick(beat: Beat, now: Milliseconds) -> Trick? {
  if beat.has_peaked(now) { (try beat.act_under_way(now)).completed() } else { none }
}

task sound_tricks {
  restart on @trick_at_its_peak

  if @trick_at_its_peak is some(trick) { sound.completed(trick) }
}

task sound_triumph {
  run while @performance is some(performance)
    and performance.phase == :over
    and performance.has_full_marks()

  sound.fanfare()
}
