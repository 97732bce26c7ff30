test "each click that a treat follows is worth more than the last" {
  var clicker = Clicker(), values = List<Int>()
  for round in 0..4 {
    clicker.click(round * 5000)
    expect clicker.treat(round * 5000 + 800)
    values.push(clicker.value)
  }

  expect values == [30, 51, 66, 77]
}

test "a treat before the click, or a second one after it, adds nothing" {
  var clicker = Clicker()
  expect not clicker.treat(0)
  clicker.click(100)
  expect clicker.value == 0
  expect clicker.treat(200)
  expect not clicker.treat(300)
  expect clicker.value == 30
}

test "a treat is in time for three seconds, and no longer" {
  var prompt = Clicker(value: 50), late = Clicker(value: 50)
  prompt.click(1000)
  late.click(1000)
  expect prompt.treat(4000)
  expect not late.treat(4001)
  expect (prompt.value, late.value) == (65, 44)
}

test "clicks without treats wear the value down a little at a time, to nothing" {
  var clicker = Clicker(value: 100), values = List<Int>()
  for round in 0..30 {
    clicker.click(round * 100)
    values.push(clicker.value)
  }

  expect values[..4] == [100, 88, 77, 67]
  expect clicker.value == 0
}

test "an unpaid click costs once, however long she waits" {
  var clicker = Clicker(value: 100)
  clicker.click(0)
  clicker.wait_until(4000)
  clicker.wait_until(900_000)
  expect clicker.value == 88
}
