// The rat's time on stage is a run of beats. In each, she walks somewhere and does one thing there.
import random { Rng }
import ./moves { Act, Trick }
import ./units { Milliseconds }

// A place for her feet, in the units of the stage's picture.
pub data Place { x: F64, y: F64 }

pub const home = Place { x: 370.0, y: 462.0 }

pub table place_for(trick: Trick) -> Place {
  :turn  => Place { x: 215.0, y: 352.0 }
  :reach => Place { x: 440.0, y: 412.0 }
  :tug   => Place { x: 612.0, y: 420.0 }
}

pub type Activity = act(Act) | eat | sit | bow

// Walking takes a while even on the spot, which leaves time to click for the beat before.
const shortest_walk = 400

// An activity is at its height when this much of it has gone by.
const peak_percent = 35
pub const peak = F64(peak_percent) / 100.0

pub data Beat { activity: Activity, from: Place, to: Place, sets_off: Milliseconds }

pub fn sitting_at_home(now: Milliseconds) -> Beat {
  Beat { activity: :sit, from: home, to: home, sets_off: now }
}

// When she arrives, and starts on the activity.
pub fn Beat.begins(self) -> Milliseconds {
  distance = (@to.x - @from.x).hypot(@to.y - @from.y)
  @sets_off + shortest_walk + (distance * 1.4).to_int_clamped(0, 2000)
}

pub fn Beat.ends(self) -> Milliseconds { @begins() + length(@activity) }

table length(activity: Activity) -> Milliseconds {
  :act(:attempt(_, _)) => 1500
  :act(:fidget(_))     => 1000
  :eat                 => 900
  :sit                 => 900
  :bow                 => 2400
}

// How much of the walk is behind her, from 0 to 1.
pub fn Beat.walked(self, now: Milliseconds) -> F64 { fraction(@sets_off, @begins(), now) }

// How much of the activity is behind her, from 0 to 1.
pub fn Beat.progress(self, now: Milliseconds) -> F64 { fraction(@begins(), @ends(), now) }

// Whether someone watching can tell yet how the activity has come out. The score goes by this, so
// it's worked out in whole numbers.
pub fn Beat.has_peaked(self, now: Milliseconds) -> Bool {
  claim if result { now > @begins() } else { now - @begins() < length(@activity) }

  now >= @begins() + length(@activity) * peak_percent / 100
}

fn fraction(start: Int, end: Int, now: Int) -> F64 {
  (F64(now - start) / F64(end - start)).clamp(0.0, 1.0)
}

pub fn Beat.place(self, now: Milliseconds) -> Place {
  walked = @walked(now)
  eased = walked * walked * (3.0 - 2.0 * walked)
  Place { x: @from.x + (@to.x - @from.x) * eased, y: @from.y + (@to.y - @from.y) * eased }
}

// What she's doing, unless she's still on her way to it.
pub fn Beat.act_under_way(self, now: Milliseconds) -> Act? {
  claim every act: Act {
    (result == act) == (@activity == :act(act) and now > @begins())
  }

  if @activity is :act(act) and @begins() < now { act } else { none }
}

// The beat that follows this one, from wherever she has got to.
pub fn Beat.next(self, activity: Activity, now: Milliseconds, edit rng: Rng) -> Beat {
  from = @place(now)
  to = match activity {
    :act(:attempt(trick, _)) => place_for(trick)
    :act(:fidget(_)) => open_floor_near(from, edit rng)
    :eat | :sit | :bow => home
  }

  Beat { activity, from, to, sets_off: now }
}

fn open_floor_near(place: Place, edit rng: Rng) -> Place {
  stride = F64(rng.between(50, 120))
  goes_right = place.x < 290.0 or (place.x < 560.0 and rng.chance(0.5))
  Place {
    x: if goes_right { place.x + stride } else { place.x - stride },
    y: F64(rng.between(438, 452)),
  }
}
