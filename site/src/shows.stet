// The show that's open, if there is one: opening it, the cue, and going back to the rehearsal.
import ./game
import ./in_sight
import ./rules/box_office
import ./rules/performance { Performance }
import ./rules/progress { Progress }
import ./rules/save_format { Saved }
import ./rules/units { Milliseconds }
import ./saving
import ./sound

pub var performance: Performance? = none
pub live is_open = @performance is not none

// From the cue of a show on tour until it's left, this follows the save, and the game stays as it
// was before the cue. So the show plays on whatever is saved, and doesn't give its coins away.
var after_show: Saved? = none

pub live is_counted = @after_show is not none

pub live revealed_tour = if @performance?.phase == :over and @after_show is some(contents) {
  contents.progress.tour
} else {
  game.tour
}

pub fn open() {
  @performance = Performance(game.training, game.bill, game.new_seed())
  in_sight.scroll_to_stage()
}

// On tour, the cue counts the show and saves its coins, or else the show doesn't start.
pub fn give_cue() {
  var show = copy (@performance else return)
  if game.tour is none {
    show.give_cue()
  } else {
    var contents = game.contents()
    is_due = box_office.cue(edit show, edit contents.progress, edit contents.scrapbook, game.rat)
    if not is_due or not saving.save(contents) { return }
    @after_show = contents
  }

  @performance = show
  sound.cue()
  in_sight.scroll_to_stage()
}

// The rehearsal starts afresh, so that no click or treat reaches back to before the show.
pub fn leave() {
  @performance = none
  game.resume(@after_show.take() else game.contents())
  in_sight.scroll_to_stage()
}

pub fn advance(elapsed: Milliseconds) {
  if edit @performance is some(show) { show.advance(elapsed) }
}

pub fn resume_afterward(contents: Saved) { @after_show = contents }

// A show's moves are all drawn as it opens, and it's for the place where she was then.
pub fn follow_changes_since(earlier: Progress) {
  if game.tour != earlier.tour {
    @performance = none
  } else if @is_open and game.training != earlier.training {
    open()
  }
}
