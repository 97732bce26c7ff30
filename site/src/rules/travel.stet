// Setting out, going from town to town, and coming home.
import ./bill { home_routine }
import ./moves { Trick }
import ./progress { Progress }
import ./tour { Tour }

pub fn can_set_out(progress: Progress) -> Bool {
  claim result
    == (progress.tour is none
      and (every trick: Trick { progress.training.skill(trick) == 100 })
      and progress.training.habit(:after_turn, :trick(:reach)) >= 50
      and progress.training.habit(:after_reach, :trick(:tug)) >= 50)

  progress.tour is none and progress.training.knows_ending_from(:turn, home_routine)
}

// Each of these leaves her as she is, if she can't make that journey now.
pub fn set_out(progress: Progress) -> Progress {
  claim if can_set_out(progress) {
    has_arrived(result, progress, Tour())
  } else {
    result == progress
  }

  if can_set_out(progress) { progress.next_morning(Tour()) } else { progress }
}

pub fn go_on(progress: Progress) -> Progress {
  claim if progress.tour is some(tour) and tour.takings_in(tour.town).size == 3 {
    has_arrived(result, progress, tour.onward())
  } else {
    result == progress
  }

  tour = progress.tour else return progress
  if tour.next_show() is none { progress.next_morning(tour.onward()) } else { progress }
}

pub fn go_home(progress: Progress) -> Progress {
  claim if progress.tour is none { result == progress } else { has_arrived(result, progress, none) }

  if progress.tour is none { progress } else { progress.next_morning(none) }
}

// It's a new day with a full pocket, and she has learned nothing on the way.
spec fn has_arrived(after: Progress, before: Progress, tour: Tour?) -> Bool {
  after.tour == tour
    and after.day == (if before.day == 1_000_000 { before.day } else { before.day + 1 })
    and after.pocket == (if tour is none { 20 } else { 12 })
    and after.training == before.training
    and after.click_value == before.click_value
    and after.props == before.props
    and after.treats_given <= before.treats_given
    and (before.day == 1_000_000 or after.treats_given == before.treats_given)
}
