// What the click means to the rat. It's only a noise until treats have followed it.
import ./units { Milliseconds, Percent, toward }

// A treat has to come this soon after a click for her to connect the two.
pub const treat_window = 3000

const gain_rate = 30
const loss_rate = 12

// `owed_since` is the time of the click that's still waiting for its treat, if there is one.
pub type Clicker { pub readonly value: Percent, pub readonly owed_since: Milliseconds? }

pub fn Clicker.new(value: Percent = 0) -> Clicker { Clicker { value, owed_since: none } }

// A treat pays for one click, so a second click leaves the first unpaid.
pub fn Clicker.click(edit self, now: Milliseconds) {
  claim @owed_since == now
  claim @value == if old @owed_since is none { old @value } else { after_no_treat(old @value) }

  @value = @value_if_unpaid()
  @owed_since = now
}

// Returns whether the treat came in time to pay for a click.
pub fn Clicker.treat(edit self, now: Milliseconds) -> Bool {
  claim result == (old @owed_since is some(clicked) and now - clicked <= treat_window)
  claim if result { @value > old @value or @value == 100 } else { @value <= old @value }
  claim @owed_since is none

  @wait_until(now)
  if @owed_since is none { return false }
  @value = toward(@value, 100, gain_rate)
  @owed_since = none
  true
}

// Lets time pass, so that a click whose treat is overdue counts as unpaid.
pub fn Clicker.wait_until(edit self, now: Milliseconds) {
  spec is_overdue = old @owed_since is some(clicked) and now - clicked > treat_window
  claim if is_overdue { @value == after_no_treat(old @value) and @owed_since is none }
  claim if not is_overdue { identical(self, old self) }

  if @owed_since is some(clicked) and now - clicked > treat_window {
    @value = after_no_treat(@value)
    @owed_since = none
  }
}

// What the click will be worth if no treat comes.
pub fn Clicker.value_if_unpaid(self) -> Percent {
  claim if @owed_since is none or @value == 0 {
    result == @value
  } else {
    @value - (@value + 7) / 8 <= result < @value
  }

  if @owed_since is none { @value } else { after_no_treat(@value) }
}

fn after_no_treat(value: Percent) -> Percent {
  claim if value > 0 { result < value } else { result == 0 }

  // The loss is gradual. One forgotten treat never costs more than an eighth, rounded up.
  claim result >= value - (value + 7) / 8

  toward(value, 0, loss_rate)
}
