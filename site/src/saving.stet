// The browser's save: writing it, following other tabs, and saying so when it's lost.
import storage
import ./game
import ./questions
import ./rules/moves { Trick }
import ./rules/progress { Progress }
import ./rules/save_format { Saved, Stored }
import ./shows

live slot = storage.slot(
  "grand-finale",
  Stored {},
  from_text: Stored.read,
  on.outside_change: follow_other_tab(),
)

// It stays on, whatever is saved later, until the trainer dismisses the notice or loads a rat.
pub var has_lost_save = false

pub fn latest() -> Saved { @slot.value.contents() }

// A tab can be slow to hear of another's save, and saving over that could undo a show. So if this
// one turns out to be behind, it takes up the other's save in place of its own, and returns false.
pub fn save(contents: Saved) -> ignorable Bool {
  known = (copy @slot.found, @slot.is_unreadable)
  @slot.read_again()
  if (@slot.found, @slot.is_unreadable) != known { return false }
  store(contents)
  true
}

// The slot skips a value that it already holds, even if what's in storage has become unreadable. So
// it's first given the same rat with other props out.
fn store(contents: Saved) {
  if @slot.is_unreadable and contents == latest() {
    props: List<Trick> = if contents.progress.props.is_empty() { Trick.all } else { [] }
    @slot.set(Stored(Saved { ..contents, progress: Progress { ..contents.progress, props } }))
  }

  @slot.set(Stored(contents))
}

fn follow_other_tab() {
  if @slot.found is none { lose_save() } else { switch_to(latest()) }
}

fn switch_to(contents: Saved) {
  if shows.is_counted {
    shows.resume_afterward(contents)
    return
  }

  earlier = game.rehearsal.progress()
  game.resume(contents)
  shows.follow_changes_since(earlier)

  // An open question was about the rat as she was, and a yes would erase the other tab's work.
  questions.withdraw()
}

// The slot doesn't count unreadable text as an outside change, and holds on to its last value.
task watch_for_damage {
  run while @slot.is_unreadable

  lose_save()
}

// This saves nothing, or another tab might hear only of a good save, and not tell its trainer.
fn lose_save() {
  switch_to(Saved {})
  @has_lost_save = true
}

pub fn dismiss_lost_save() { @has_lost_save = false }
