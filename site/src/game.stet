// The rat in training and the scrapbook, and what the trainer can do to them in a rehearsal.
import ./clock
import ./in_sight
import ./rules/coach
import ./rules/moves { Trick }
import ./rules/progress { Progress }
import ./rules/rat_file { RatFile }
import ./rules/rehearsal { Rehearsal }
import ./rules/save_format { Saved }
import ./rules/travel
import ./rules/units { Milliseconds }
import ./saving
import ./shows
import ./sound

pub var rehearsal = Rehearsal(saving.latest().progress, new_seed())
pub var rat = saving.latest().rat
pub var scrapbook = saving.latest().scrapbook

pub live training = @rehearsal.training
pub live props_out = @rehearsal.situation.props
pub live bill = @rehearsal.bill()
pub live tour = @rehearsal.tour
pub live is_click_due = coach.wants_click(@rehearsal)
pub live can_go_on_tour = travel.can_set_out(@rehearsal.progress())
pub live can_train = not clock.is_paused and not shows.is_open

pub fn new_seed() -> Int { Random.below(1_000_000_000) }

pub fn contents() -> Saved {
  Saved { rat: @rat, progress: @rehearsal.progress(), scrapbook: @scrapbook }
}

pub fn resume(saved: Saved) {
  @rat = saved.rat
  @scrapbook = saved.scrapbook
  @rehearsal = Rehearsal(saved.progress, new_seed())
}

// Time doesn't change her progress, so only the presses below have to save it.
pub fn advance(elapsed: Milliseconds) { @rehearsal.advance(elapsed) }

pub fn click() {
  if not @can_train { return }
  @rehearsal.click()
  sound.click()
  saving.save(contents())
}

pub fn give_treat() {
  if not @can_train or @rehearsal.pocket == 0 { return }
  @rehearsal.treat()
  sound.treat()
  saving.save(contents())
}

pub fn set_props(props: [Trick]) {
  @rehearsal.set_props(props)
  saving.save(contents())
}

pub fn start_next_day() {
  @rehearsal.start_next_day()
  saving.save(contents())
}

pub fn go_on_tour() { arrive(travel.set_out(@rehearsal.progress())) }

pub fn travel_on() { arrive(travel.go_on(@rehearsal.progress())) }

pub fn go_home() { arrive(travel.go_home(@rehearsal.progress())) }

fn arrive(progress: Progress) {
  @rehearsal = Rehearsal(progress, new_seed())
  in_sight.focus_stage()
  saving.save(contents())
}

pub fn start_new_rat() {
  resume(Saved { rat: @rat.understudy(), scrapbook: @scrapbook })
  saving.save(contents())
}

pub fn load(file: RatFile) {
  loaded = Saved { rat: file.rat, progress: file.progress(), scrapbook: @scrapbook }
  if not saving.save(loaded) { return }
  resume(loaded)
  saving.dismiss_lost_save()
  in_sight.focus_stage()
}
