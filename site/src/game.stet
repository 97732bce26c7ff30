// The page's state, and everything that changes it.
import ./rules/practice { Practice, Progress }

pub var session = Practice(Progress {}, new_seed())

fn new_seed() -> Int { Random.below(1_000_000_000) }

pub fn click() { @session.click() }

pub fn give_treat() { @session.treat() }

pub fn start_next_day() { @session.start_next_day() }

task keep_time {
  var last_frame = await next_frame()
  loop {
    now = await next_frame()

    // A hidden tab gets no frames, so a long gap counts as a short one.
    @session.advance((now - last_frame).clamp(0, 100))
    last_frame = now
  }
}

fn next_frame() -> Int { (await Window.next_frame()).to_int_clamped() }
