// The cue, which is the one moment at which a show on tour is counted.
import ../troupe { Performer }
import ./performance { Performance }
import ./progress { Progress }
import ./scrapbook { Entry, Scrapbook, TownCoins }
import ./tour { Tour, Town }

// Starts a show on tour and takes its coins, or else changes nothing and returns false.
pub fn cue(
  edit performance: Performance,
  edit progress: Progress,
  edit scrapbook: Scrapbook,
  rat: Performer,
) -> Bool {
  // Only a show that's waiting can be cued, so none counts twice, and no town gets a fourth.
  claim result
    == (old performance.phase == :waiting
      and old progress.tour is some(tour)
      and tour.takings_in(tour.town).size < 3
      and old performance.bill == tour.town.bill)
  claim result
    or (identical(performance, old performance)
      and progress == old progress
      and scrapbook == old scrapbook)

  // It's paid for the moves that she has now set off to make, and nothing else changes.
  claim if result {
    performance.phase == :playing
      and performance.pay() == old performance.pay()
      and progress == Progress { ..old progress, tour: progress.tour }
      and old progress.tour is some(before)
      and progress.tour is some(after)
      and after.town == before.town
      and after.takings == before.takings + [performance.pay().coins]
  }

  // The twelfth cue, and no other, puts the tour in the scrapbook.
  claim if result and progress.tour is some(tour) and tour.takings.size == 12 {
    scrapbook.has_added(entry_for(tour, rat), old scrapbook)
  } else {
    scrapbook == old scrapbook
  }

  var tour = copy (progress.tour else return false)
  is_due = tour.next_show() is not none and performance.bill == tour.town.bill
  if performance.phase != :waiting or not is_due { return false }

  performance.give_cue()
  tour.count_show(performance.pay().coins)
  if tour.is_finished() { scrapbook.add(entry_for(tour, rat)) }
  progress = Progress { ..progress, tour }
  true
}

fn entry_for(tour: Tour, rat: Performer) -> Entry {
  require tour.takings.size == 12
  claim result.rat == rat and result.total() == tour.total()
  claim every i in 0..4 {
    result.towns[i] == tour.takings[3 * i] + tour.takings[3 * i + 1] + tour.takings[3 * i + 2]
  }

  var towns: [TownCoins; 4] = [0; 4]
  for i, town in Town.all { towns[i] = tour.coins_in(town) }
  Entry { rat, towns }
}
