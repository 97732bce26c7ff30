import ./helpers { star_training, tour_in }
import ./pay
import ./training { Training }
import ./travel

test "each show of a whole tour is paid once, for what the house then sees" (
  training: Training,
  seed: u8,
) {
  set_time_limit(120s)
  var progress = Progress { training, pocket: 12, tour: Tour() }, book = Scrapbook()
  var earned = List<Int>()
  while progress.tour is some(tour) {
    bill = copy tour.town.bill
    for _ in 0..3 {
      expect book.entries.is_empty()
      var performance = Performance(training, bill, Int(seed) + earned.size)
      expect cue(edit performance, edit progress, edit book, :pearl)
      expect not cue(edit performance, edit progress, edit book, :pearl)
      while performance.phase != :over { performance.advance(2000) }
      earned.push(pay.for_show(performance.seen(), bill).coins)
      expect progress.tour?.takings.map(coins => Int(coins)) == earned
    }

    var fourth = Performance(training, bill, seed)
    expect not cue(edit fourth, edit progress, edit book, :pearl) and fourth.phase == :waiting
    progress = travel.go_on(progress)
  }

  expect book.entries.map(entry => (entry.rat, entry.towns.map(coins => Int(coins))))
    == [(:pearl, earned.chunks(3).map(town => town.sum()))]
}

test "a show at home, or one for another town's bill, isn't counted" {
  before = Progress {
    training: star_training(),
    pocket: 12,
    tour: each(none, some(tour_in(:pantry_cross))),
  }

  var progress = copy before, book = Scrapbook()
  var performance = Performance(progress.training, :turn_reach_tug, 1)
  expect not cue(edit performance, edit progress, edit book, :fig) and progress == before
}
