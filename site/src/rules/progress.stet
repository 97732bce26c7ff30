// What lasts from one rehearsal to the next, and how days and treats are counted.
import json { Json }
import ./moves { Trick }
import ./tour { Tour }
import ./training { Training }
import ./units { Percent }

pub const home_pocket_size = 20
const tour_pocket_size = 12
const last_day = 1_000_000

pub type Treats = Int where 0 <= it <= home_pocket_size
pub type Day = Int where 1 <= it <= last_day

pub fn full_pocket(tour: Tour?) -> Treats {
  if tour is none { home_pocket_size } else { tour_pocket_size }
}

// Every treat of the earlier days may have gone unused. A day at home may also have begun in a
// town, whose pocket is smaller.
pub fn most_unused(day: Day, pocket: Treats, tour: Tour?) -> Int {
  may_be_from_town = tour is none and pocket <= tour_pocket_size
  (day - 1) * home_pocket_size
    + if may_be_from_town { home_pocket_size - tour_pocket_size } else { 0 }
}

// What lasts from one rehearsal to the next. `treats_unused` is how far the days before this one
// fell short of 20 treats each, along with today's shortfall if she left a town by way of a file.
pub data Progress {
  training: Training = Training(),
  click_value: Percent = 0,
  pocket: Treats = home_pocket_size,
  day: Day = 1,
  props: List<Trick> = [:turn, :reach, :tug],
  tour: Tour? = none,
  treats_unused: Size = 0,
} where pocket <= full_pocket(tour) and treats_unused <= most_unused(day, pocket, tour)

Progress is Json

pub fn Progress.treats_given(self) -> Int {
  claim never panics
  claim result >= 0

  (@day - 1) * home_pocket_size - @treats_unused + full_pocket(@tour) - @pocket
}

// The count stops at the last day, so that the page can read whatever it saves.
pub fn Progress.next_day(self) -> Day {
  claim never panics
  claim result == if @day == 1_000_000 { @day } else { @day + 1 }

  min(@day + 1, last_day)
}

// What `treats_unused` is on the next day. A last day that comes round again is left out of the
// count of treats, which may leave none.
pub fn Progress.next_treats_unused(self) -> Size {
  if @day == last_day {
    min(@treats_unused, (@day - 1) * home_pocket_size)
  } else {
    @day * home_pocket_size - @treats_given()
  }
}
