// The game's time, which goes to the show if one is open, and otherwise to the rehearsal.
import ./game
import ./shows

// These are for the rehearsal. A show always plays at its own pace.
pub var is_paused = false
pub var is_slow = false

pub fn toggle_pause() {
  if not shows.is_open { @is_paused = not @is_paused }
}

pub fn toggle_slow() { @is_slow = not @is_slow }

task keep_time {
  var last_frame = await next_frame()
  loop {
    now = await next_frame()

    // A hidden tab gets no frames, so a long gap counts as a short one.
    advance(last_frame.clamp(now - 250, now), now)
    last_frame = now
  }
}

fn next_frame() -> Int { (await Window.next_frame()).to_int_clamped() }

fn advance(from: Int, to: Int) {
  if shows.is_open {
    shows.advance(to - from)
  } else if not @is_paused {
    // Halving each gap by itself would lose its odd millisecond.
    game.advance(if @is_slow { to / 2 - from / 2 } else { to - from })
  }
}
