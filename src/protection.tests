import ./model { RequestSketches, Sketch, may_go_straight, request_for, round_with, stop_with }

// The forced refills before a lone stop, with a tank of 3. Each limit is a fraction.
fn forced_for(demands: [(Int, Int)], limits: [(Int, Int)]) -> List<Bool> {
  requests = limits.map(((times, out_of)) => request_for([0], times, out_of))
  forced_refills(round_with(3, [stop_with(demands, 1, 1, 1)], 1), requests, 0)
}

test "a risk that equals the limit is allowed, and one just above it isn't" {
  // The risks of 0 to 3 drums are 1, 1/2, 1/4 and 0.
  demands = [(1, 2), (2, 1), (3, 1)]
  expect forced_for(demands, [(0, 1)]) == [true, true, true, false]
  expect forced_for(demands, [(249, 1000)]) == [true, true, true, false]
  expect forced_for(demands, [(1, 4)]) == [true, true, false, false]
  expect forced_for(demands, [(1, 1)]) == [false, false, false, false]
}

test "no refill is forced where a full tank would be no safer" {
  expect forced_for([(1, 1), (3, 0), (9, 1)], [(0, 1)]) == [true, false, false, false]
  expect forced_for([(9, 1)], [(0, 1)]) == [false, false, false, false]
}

test "two requests for a stop both hold, in either order" {
  limits = each([(0, 1), (1, 2)], [(1, 2), (0, 1)])
  expect forced_for([(1, 1), (3, 1)], limits) == [true, true, true, false]
}

test "the finest odds are compared exactly with the finest limit" {
  most = 1 << 56
  demands = [(0, 1), (1, most - 1)]
  expect forced_for(demands, [(most - 1, most)]) == [false, false, false, false]
  expect forced_for(demands, [(most - 2, most - 1)]) == [true, false, false, false]
}

test "a refill is forced just where the model rules out going straight" (
  sketch: Sketch,
  requests: RequestSketches,
) {
  round = sketch.round(requests)
  for at in 0..round.stops.size {
    for held, is_forced in forced_refills(round, round.requests, at) {
      expect is_forced != may_go_straight(round, round.requests, at, held)
    }
  }
}
