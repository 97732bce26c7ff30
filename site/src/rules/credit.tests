fn deeds_at(times: [Milliseconds]) -> List<Deed> {
  times.map(begins => Deed { act: :fidget(:twirl), prompt: :cue, begins })
}

// When each credited action began, and what it got.
fn shares(times: [Milliseconds], clicked: Milliseconds, value: Percent) -> List<(Int, Int)> {
  for_click(deeds_at(times), clicked, value)
    .map(credit => (Int(credit.deed.begins), Int(credit.amount)))
}

test "the latest action gets the click's value, and each before it gets half as much" {
  expect shares([1000, 3000, 5000], 5600, 80) == [(5000, 80), (3000, 40), (1000, 20)]
}

test "an action that begins at the click, or after it, gets nothing" {
  expect shares([1000, 2000, 2001], 2000, 80) == [(1000, 80)]
}

test "a late click gives less, and a forgotten action gets nothing" {
  expect shares([0], 1500, 80) == [(0, 80)]
  expect shares([0], 4750, 80) == [(0, 40)]
  expect shares([0, 7500], 8000, 80) == [(7500, 80)]
}

test "a click that means nothing, or follows nothing, credits nothing" {
  expect shares([1000], 1200, 0).is_empty()
  expect shares([], 1200, 100).is_empty()
}

test "the order goes by time, and not by the list" {
  expect shares([3000, 1000, 2000], 3100, 100) == [(3000, 100), (2000, 50), (1000, 25)]
}
