// The page's state, and everything that changes it.
import storage
import ./clock
import ./in_sight
import ./questions
import ./rules/coach
import ./rules/moves { Trick }
import ./rules/progress { Progress }
import ./rules/rat_file { RatFile }
import ./rules/rehearsal { Rehearsal }
import ./rules/save_format { Saved, Stored }
import ./rules/travel
import ./rules/units { Milliseconds }
import ./shows
import ./sound

live saved = storage.slot(
  "grand-finale",
  Stored {},
  from_text: Stored.read,
  on.outside_change: follow_other_tab(),
)

pub var rehearsal = Rehearsal(@saved.value.contents().progress, new_seed())
pub var rat = @saved.value.rat
pub var scrapbook = @saved.value.scrapbook
pub live is_click_due = coach.wants_click(@rehearsal)
pub live training = @rehearsal.training
pub live props_out = @rehearsal.situation.props
pub live bill = @rehearsal.bill()
pub live tour = @rehearsal.tour
pub live can_go_on_tour = travel.can_set_out(@rehearsal.progress())

// It stays on, whatever is saved later, until the trainer dismisses the notice or loads a rat.
pub var has_lost_save = false

pub live can_train = not clock.is_paused and not shows.is_open

pub fn new_seed() -> Int { Random.below(1_000_000_000) }

pub fn resume(contents: Saved) {
  @rat = contents.rat
  @scrapbook = contents.scrapbook
  @rehearsal = Rehearsal(contents.progress, new_seed())
}

fn follow_other_tab() {
  if @saved.found is some(stored) { switch_to(stored.contents()) } else { lose_save() }
}

// The slot doesn't count unreadable text as an outside change, and holds on to its last value.
task watch_for_damage {
  run while @saved.is_unreadable

  lose_save()
}

// This saves nothing, or another tab might hear only of a good save, and not tell its trainer.
fn lose_save() {
  switch_to(Saved {})
  @has_lost_save = true
}

pub fn dismiss_lost_save() { @has_lost_save = false }

fn switch_to(contents: Saved) {
  if shows.is_counted {
    shows.resume_afterward(contents)
    return
  }

  earlier = @rehearsal.progress()
  resume(contents)
  shows.follow_changes_since(earlier)

  // An open question was about the rat as she was, and a yes would erase the other tab's work.
  questions.withdraw()
}

// A tab can be slow to hear of another's save, and saving over that could undo a show. So each
// change asks this first, and is dropped if the page turns out to have been behind.
pub fn catch_up() -> Bool {
  known = (copy @saved.found, @saved.is_unreadable)
  @saved.read_again()
  (@saved.found, @saved.is_unreadable) != known
}

pub fn contents() -> Saved {
  Saved { rat: @rat, progress: @rehearsal.progress(), scrapbook: @scrapbook }
}

// The slot skips a value that it already holds, even if what's in storage has become unreadable. So
// it's first given the same rat with other props out.
pub fn store(contents: Saved) {
  if @saved.is_unreadable and contents == @saved.value.contents() {
    props: List<Trick> = if contents.progress.props.is_empty() { Trick.all } else { [] }
    @saved.set(Stored(Saved { ..contents, progress: Progress { ..contents.progress, props } }))
  }

  @saved.set(Stored(contents))
}

// Only the trainer's own actions change her progress, so it's saved after each of those.
fn save() {
  if not catch_up() { store(contents()) }
}

pub fn click() {
  if not @can_train { return }
  @rehearsal.click()
  sound.click()
  save()
}

pub fn give_treat() {
  if not @can_train or @rehearsal.pocket == 0 { return }
  @rehearsal.treat()
  sound.treat()
  save()
}

pub fn set_props(props: [Trick]) {
  @rehearsal.set_props(props)
  save()
}

pub fn start_next_day() {
  @rehearsal.start_next_day()
  save()
}

pub fn go_on_tour() { arrive(travel.set_out(@rehearsal.progress())) }

pub fn travel_on() { arrive(travel.go_on(@rehearsal.progress())) }

pub fn go_home() { arrive(travel.go_home(@rehearsal.progress())) }

fn arrive(progress: Progress) {
  @rehearsal = Rehearsal(progress, new_seed())
  in_sight.focus_stage()
  save()
}

pub fn start_new_rat() {
  resume(Saved { rat: @rat.understudy(), scrapbook: @scrapbook })
  save()
}

pub fn load(file: RatFile) {
  if catch_up() { return }
  resume(Saved { rat: file.rat, progress: file.progress(), scrapbook: @scrapbook })
  @has_lost_save = false
  store(contents())
  in_sight.focus_stage()
}

pub fn advance(elapsed: Milliseconds) { @rehearsal.advance(elapsed) }
