// The numbers that all the rules share. They're whole, so that the rules can be proved exactly.

pub type Percent = Int where 0 <= it <= 100

// A time on the game's own clock, which stands still while the game is paused.
pub type Milliseconds = Int where it >= 0

// Goes `rate` percent of the way from `from` to `to`. It rounds toward `to`, so that enough small
// steps do get there.
pub fn toward(from: Percent, to: Percent, rate: Percent) -> Percent {
  claim min(from, to) <= result <= max(from, to)
  claim (result - from).abs() == ((to - from).abs() * rate).ceil_div(100)
  claim (result == from) == (rate == 0 or from == to)

  distance = ((to - from).abs() * rate + 99) / 100
  if to > from { from + distance } else { from - distance }
}

expect toward(20, 60, 50) == 40
expect toward(60, 20, 25) == 50
expect toward(99, 100, 1) == 100
