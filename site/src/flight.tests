import ./levels { levels }
import ./pose

fn first_flight(level: Int) -> Flight {
  (before, move) = (levels[level].start(), levels[level].route[0])
  Flight { before, move, after: before.after(move) else panic("the move was refused") }
}

fn expect_near(a: Pose, b: Pose) {
  for i, joint in a.joints { expect joint.at.distance_to(b.joints[i].at) < 0.001 }
  for i, figure in a.figures {
    expect figure.at.distance_to(b.figures[i].at) < 0.001 and figure.sunk == b.figures[i].sunk
  }
}

test "a flight starts where things were, and ends where they are" {
  flight = first_flight(each(0..levels.size))
  expect_near(flight.pose(), pose.at_rest(flight.before))
  expect_near(Flight { ..flight, seconds: ends_at }.pose(), pose.at_rest(flight.after))
}

test "nothing rolls until the snake has come down, and it comes down without a jump" {
  flight = first_flight(each(0..levels.size))
  expected = Pose { ..pose.at_rest(flight.after), figures: pose.at_rest(flight.before).figures }
  expect_near(Flight { ..flight, seconds: lands_at - 0.0001 }.pose(), expected)
}

test "only the lifted segments leave the ground" {
  flight = Flight { ..first_flight(each(0..levels.size)), seconds: lands_at / 2.0 }
  for i, joint in flight.pose().joints {
    expect (joint.height > 0.0) == flight.before.snake.lifts(flight.move, i)
  }
}
