import ../rules/beat { place_for }
import ../rules/units { Percent }

// She's at the prop already, so the attempt begins at 400 and is at its height by this time.
const height_of_attempt = 1000

fn attempt(trick: Trick, closeness: Percent) -> Beat {
  place = place_for(trick)
  Beat { activity: :act(:attempt(trick, closeness)), from: place, to: place, sets_off: 0 }
}

test "the drum traces as much of a turn as she makes, and nothing for another trick" {
  expect effort_at(:turn, attempt(:turn, 40), height_of_attempt) == 0.4
  expect effort_at(:turn, attempt(:turn, 40), 300) == 0.0
  expect effort_at(:turn, attempt(:tug, 40), height_of_attempt) == 0.0
}

test "only a whole reach swings the bell, and only a whole tug opens the door" {
  expect bell_swing(attempt(:reach, 100), height_of_attempt) != 0.0
  expect bell_swing(attempt(:reach, 99), height_of_attempt) == 0.0
  expect door_opening(attempt(:tug, 100), height_of_attempt) == 1.0
  expect door_opening(attempt(:tug, 99), height_of_attempt) < 0.2
}

test "a closer reach is drawn higher, and a closer tug further back" {
  (poor, good) = (attempt(:reach, 30), attempt(:reach, 40))
  expect pose.at(good, height_of_attempt).paw.y < pose.at(poor, height_of_attempt).paw.y
  (weak, strong) = (attempt(:tug, 30), attempt(:tug, 40))
  expect pose.at(strong, height_of_attempt).feet.x < pose.at(weak, height_of_attempt).feet.x
}
