import ./helpers { master_with, star_training, survives_saving, tour_in }
import ./rehearsal { Rehearsal }
import ./save_format { Saved }
import ./tour { Town }
import ./units { Percent }

fn with_links(first: Percent, last: Percent) -> Progress {
  Progress {
    training: master_with([
      (:after_turn, :trick(:reach), first),
      (:after_reach, :trick(:tug), last),
    ]),
  }
}

test "she can set out only from home, with every trick mastered and both links firm" {
  expect not can_set_out(Progress {})
  expect not can_set_out(with_links(50, 49)) and not can_set_out(with_links(49, 50))
  expect can_set_out(with_links(50, 50))
  expect not can_set_out(set_out(with_links(50, 50)))
  expect set_out(with_links(50, 49)) == with_links(50, 49)
}

test "a town has 12 treats that aren't refilled, and only those that she's given are counted" {
  at_home = Progress { training: star_training(), day: 2, pocket: 9, treats_given: 31 }
  var rehearsal = Rehearsal(set_out(at_home), 1)
  expect (rehearsal.day, rehearsal.pocket, rehearsal.treats_given) == (3, 12, 31)
  for _ in 0..15 { rehearsal.treat() }
  rehearsal.start_next_day()
  expect (rehearsal.day, rehearsal.pocket, rehearsal.treats_given) == (3, 0, 43)

  rehearsal = Rehearsal(go_home(rehearsal.progress()), 1)
  expect (rehearsal.day, rehearsal.pocket, rehearsal.treats_given) == (4, 20, 43)
  for _ in 0..20 { rehearsal.treat() }
  rehearsal.start_next_day()
  expect (rehearsal.day, rehearsal.pocket, rehearsal.treats_given) == (5, 20, 63)
}

test "she goes on only after a town's third show, through the four towns and then home" {
  var progress = set_out(with_links(50, 50)), visited = List<Text>()
  while progress.tour is some(arrived) {
    visited.push("{arrived.town.title}: {arrived.town.bill.text()}")
    var tour = copy arrived
    for number in 1..=3 {
      expect tour.next_show() == number and go_on(progress) == progress
      tour.count_show(3)
      progress = Progress { ..progress, tour }
    }

    progress = go_on(progress)
  }

  expect visited == [
    "Skirting Green: reach, tug",
    "Pantry Cross: turn, tug",
    "Upper Attic: reach, turn, tug",
    "Wainscot Royal: turn, reach, tug",
  ]
  expect (progress.day, progress.pocket, progress.treats_given) == (6, 20, 0)
}

test "a journey on the last day keeps its number, and can be saved" {
  var progress = Progress {
    training: star_training(),
    day: 999_999,
    pocket: 9,
    treats_given: 19_999_971,
  }

  for _ in 0..3 {
    progress = set_out(progress)
    expect (progress.day, progress.pocket, progress.treats_given) == (1_000_000, 12, 19_999_971)
    expect survives_saving(Saved { progress })
    progress = go_home(progress)
    expect (progress.day, progress.pocket, progress.treats_given) == (1_000_000, 20, 19_999_971)
  }
}

test "each town's takings are its own three shows" {
  tour = tour_in(:upper_attic, takings: [5, 3, 1, 0, 5, 5, 3])
  expect Town.all.map(town => tour.takings_in(town)) == [[5, 3, 1], [0, 5, 5], [3], []]
  expect tour.total() == 22 and tour.next_show() == 2
}

test "a day at home that began with a town's 12 treats keeps its count, however low" {
  // She has had 3 treats in all, and they were all today's.
  progress = Progress { training: star_training(), day: 2, pocket: 9, treats_given: 3 }
  expect set_out(progress).treats_given == 3
  var rehearsal = Rehearsal(progress, 1)
  for _ in 0..9 { rehearsal.treat() }
  rehearsal.start_next_day()
  expect (rehearsal.day, rehearsal.pocket, rehearsal.treats_given) == (3, 20, 12)
}

test "a last day that comes round again never takes the count below 0" {
  progress = Progress { training: star_training(), day: 1_000_000, pocket: 0, treats_given: 12 }

  expect set_out(progress).treats_given == 0
  var rehearsal = Rehearsal(progress, 1)
  rehearsal.start_next_day()
  expect (rehearsal.pocket, rehearsal.treats_given) == (20, 0)
}
