// The sounds that follow from what she does, and not from a press.
import ./game
import ./rules/beat { Beat }
import ./rules/moves { Trick }
import ./rules/units { Milliseconds }
import ./shows
import ./sound

// It draws nothing.
pub view Soundtrack() {
  live trick_at_its_peak = if shows.performance is some(show) {
    peaking_trick(show.beat, show.now)
  } else {
    peaking_trick(game.rehearsal.beat, game.rehearsal.now)
  }

  task sound_tricks {
    restart on @trick_at_its_peak

    if @trick_at_its_peak is some(trick) { sound.completed(trick) }
  }

  task sound_triumph {
    run while shows.performance is some(show) and show.phase == :over and show.has_full_marks()

    sound.fanfare()
  }
}

fn peaking_trick(beat: Beat, now: Milliseconds) -> Trick? {
  if beat.has_peaked(now) { (try beat.act_under_way(now)).completed() } else { none }
}
