import ./helpers { star_training, tour_in }
import ./pay { Coins }
import ./tour { Town }

test "whatever the page can save, it reads back" (contents: Saved) {
  expect Saved.read(json.encode(contents)) == contents
}

test "it reads back a tour at any stage" (town: Town, coins: [Coins; 12], played: u8) {
  tour = tour_in(town, takings: coins[..Int(town) * 3 + played % 4])
  progress = Progress { training: star_training(), click_value: 100, pocket: 12, day: 5, tour }
  contents = Saved { rat: :pearl, progress }
  expect Saved.read(json.encode(contents)) == contents
}
