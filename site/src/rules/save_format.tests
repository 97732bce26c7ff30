import ./helpers { star_training, survives_saving, tour_in }
import ./pay { Coins }
import ./tour { Town }

test "whatever the page can save, it reads back" (contents: Saved) {
  expect survives_saving(contents)
}

test "it reads back a tour at any stage" (town: Town, coins: [Coins; 12], played: u8) {
  tour = tour_in(town, takings: coins[..Int(town) * 3 + played % 4])
  training = star_training()
  progress = Progress { training, click_value: 100, pocket: 12, day: 5, tour, treats_given: 80 }
  contents = Saved { rat: :pearl, progress }
  expect survives_saving(contents)
}

test "the text's unused treats are those that she could have had, but wasn't given" {
  (day, pocket, is_touring, unused, given) = each(
    (1, 20, false, 0, 0),
    (3, 7, false, 0, 53),
    (2, 9, false, 28, 3),
    (5, 7, true, 19, 66),
    (1_000_000, 0, false, 19_999_988, 12),
  )
  tour = if is_touring { some(Tour()) } else { none }
  contents = Saved { progress: Progress { day, pocket, tour, treats_given: given } }
  stored = Stored { progress: StoredProgress { day, pocket, tour, treats_unused: unused } }
  expect Stored(contents) == stored and stored.contents() == contents
}
