import ./helpers { master_with }
import ./moves { Act }
import ./units { Percent }

const turn = Act.attempt(:turn, 100)
const reach = Act.attempt(:reach, 100)
const tug = Act.attempt(:tug, 100)
const sniff = Act.fidget(:sniff)

fn coins_for(acts: [Act], bill: Bill, sniffing: Percent = 0) -> Int {
  training = master_with([(:cue, :quirk(:sniff), sniffing)])
  for_show(show.marks(acts, training, bill), bill).coins
}

test "the bill and nothing else pays 5" {
  bill = each(Bill.all)
  expect coins_for(bill.steps.map(step => Act.attempt(step, 100)), bill) == 5
}

test "a distraction leaves 3 coins, and a superstition 1" {
  expect coins_for([sniff, reach, tug], :reach_tug, sniffing: 14) == 3
  expect coins_for([sniff, reach, tug], :reach_tug, sniffing: 15) == 1
  expect coins_for([reach, sniff, :fidget(:hop), tug], :reach_tug, sniffing: 15) == 3
}

test "any other mark leaves 1 coin, even beside a distraction" {
  expect coins_for([turn, reach, tug], :reach_tug) == 1
  expect coins_for([sniff, turn, reach, tug], :reach_tug) == 1
  expect coins_for([reach, turn, reach, tug], :reach_turn_tug) == 1
  expect coins_for([turn, reach, turn, tug], :reach_turn_tug) == 1
  expect coins_for([:attempt(:reach, 99), reach, tug], :reach_tug) == 1
}

test "a bill that she doesn't complete pays nothing, however tidy she is" {
  expect coins_for([], :reach_tug) == 0
  expect coins_for([tug], :reach_tug) == 0
  expect coins_for([reach, sniff], :reach_tug) == 0
  expect coins_for([turn, reach, tug], :reach_turn_tug) == 0
}
