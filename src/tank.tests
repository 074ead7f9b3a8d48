test "a demand that the tank just covers needs no trip" {
  expect serve(10, 4, 4) == Delivery { trips: 0, left: 0 }
  expect serve(10, 0, 0) == Delivery { trips: 0, left: 0 }
}

test "a demand above the capacity takes several trips" {
  expect serve(10, 4, 25) == Delivery { trips: 3, left: 9 }
  expect serve(10, 4, 24) == Delivery { trips: 2, left: 0 }
}

test "the largest amounts don't overflow" {
  most = 1 << 56
  expect serve(1, 0, most) == Delivery { trips: most, left: 0 }
  expect serve(100_000, 0, most) == Delivery { trips: 720_575_940_380, left: 72_064 }
}

test "serving agrees with pouring one drum at a time" {
  capacity = each(1..6)
  held = each(0..capacity + 1)
  demand = each(0..16)

  var left = held, trips = 0
  for _ in 0..demand {
    if left == 0 {
      left = capacity
      trips += 1
    }

    left -= 1
  }

  expect serve(capacity, held, demand) == Delivery { trips, left }
}
