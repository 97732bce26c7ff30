// What lasts from one rehearsal to the next, and how days and treats are counted.
import ./moves { Trick }
import ./tour { Tour }
import ./training { Training }
import ./units { Percent }

pub const home_pocket_size = 20
const tour_pocket_size = 12
const last_day = 1_000_000

pub type Treats = Int where 0 <= it <= home_pocket_size
pub type Day = Int where 1 <= it <= last_day

// `treats_given` counts every treat that she has ever had.
pub data Progress {
  training: Training = Training(),
  click_value: Percent = 0,
  pocket: Treats = home_pocket_size,
  day: Day = 1,
  props: List<Trick> = [:turn, :reach, :tug],
  tour: Tour? = none,
  treats_given: Size = 0,
} where treats_add_up(treats_given, day, pocket, tour)

pub fn full_pocket(tour: Tour?) -> Treats {
  if tour is none { home_pocket_size } else { tour_pocket_size }
}

// Whether she can have had this many treats by this day, and have these left in the pocket.
pub fn treats_add_up(given: Int, day: Day, pocket: Treats, tour: Tour?) -> Bool {
  pocket <= full_pocket(tour) and fewest_given(pocket) <= given <= most_given(day, pocket, tour)
}

// She has had at least what's gone from today's pocket. Even at home that may be a town's pocket,
// since a rat who's loaded from a file keeps hers.
fn fewest_given(pocket: Treats) -> Int {
  if pocket <= tour_pocket_size { tour_pocket_size - pocket } else { home_pocket_size - pocket }
}

// At most, she has had a whole home pocket on each earlier day, and what's gone from today's.
pub fn most_given(day: Day, pocket: Treats, tour: Tour?) -> Int {
  (day - 1) * home_pocket_size + full_pocket(tour) - pocket
}

// The count stops at the last day, so that the page can read whatever it saves.
pub fn Progress.next_day(self) -> Day {
  claim never panics
  claim result == if @day == 1_000_000 { @day } else { @day + 1 }

  min(@day + 1, last_day)
}

// She starts the next day with a full pocket, on this tour or else at home.
pub fn Progress.next_morning(self, tour: Tour?) -> Progress {
  claim never panics

  // When the last day comes round again, its treats are counted afresh.
  uncounted = if @day == last_day { min(full_pocket(@tour) - @pocket, @treats_given) } else { 0 }
  Progress {
    ..self,
    day: @next_day(),
    tour,
    pocket: full_pocket(tour),
    treats_given: @treats_given - uncounted,
  }
}
