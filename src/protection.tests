import ./model {
  RequestSketches, Sketch, leaves_a_choice, may_go_straight, request_for, round_with, stop_with,
}
import ./possible { possible_amounts }

// The refills that are asked for before a lone stop, with a tank of 3. Each limit is a
// fraction.
fn asked_for(demands: [(Int, Int)], limits: [(Int, Int)]) -> List<Bool> {
  requests = limits.map(((times, out_of)) => request_for([0], times, out_of))
  asked_refills(round_with(3, [stop_with(demands, 1, 1, 1)], 1), requests, 0)
}

test "a risk that equals the limit is allowed, and one just above it isn't" {
  // The risks of 0 to 3 drums are 1, 1/2, 1/4 and 0.
  demands = [(1, 2), (2, 1), (3, 1)]
  expect asked_for(demands, [(0, 1)]) == [true, true, true, false]
  expect asked_for(demands, [(249, 1000)]) == [true, true, true, false]
  expect asked_for(demands, [(1, 4)]) == [true, true, false, false]
  expect asked_for(demands, [(1, 1)]) == [false, false, false, false]
}

test "no refill is asked for where a full tank would be no safer" {
  expect asked_for([(1, 1), (3, 0), (9, 1)], [(0, 1)]) == [true, false, false, false]
  expect asked_for([(9, 1)], [(0, 1)]) == [false, false, false, false]
}

test "two requests for a stop both hold, in either order" {
  limits = each([(0, 1), (1, 2)], [(1, 2), (0, 1)])
  expect asked_for([(1, 1), (3, 1)], limits) == [true, true, true, false]
}

test "the finest odds are compared exactly with the finest limit" {
  most = 1 << 56
  demands = [(0, 1), (1, most - 1)]
  expect asked_for(demands, [(most - 1, most)]) == [false, false, false, false]
  expect asked_for(demands, [(most - 2, most - 1)]) == [true, false, false, false]
}

test "a refill is asked for just where the model rules out going straight" (
  sketch: Sketch,
  requests: RequestSketches,
) {
  round = sketch.round(requests)
  for at in 0..round.stops.size {
    for held, is_asked in asked_refills(round, round.requests, at) {
      expect is_asked != may_go_straight(round, round.requests, at, held)
    }
  }
}

test "`refill-up-to` wins over a request, at each amount that's on the card" {
  stop = stop_with([(3, 1)], 1, 1, 1)
  round = Round { ..round_with(3, [stop, stop], 1), refill_up_to: 1 }
  expect leeways(round, [request_for([1], 0, 1)], 1)
    == [:only_refill, :only_refill, :only_straight, :only_straight]
  expect leeways(round, [], 0) == [:either, :either, :either, :only_straight]
}

// What a request for no waiting at some stops needs, with a tank of 9. They want anything up to
// 8, 3, 6 and 4.
fn needed_for(stops: [Int], refill_up_to: Drums) -> Drums? {
  demands = [8, 3, 6, 4].map(most => List.filled_by(most + 1, drums => (drums, 1)))
  round = round_with(9, demands.map(each => stop_with(each, 1, 1, 1)), 1)
  needed_refill_up_to(
    Round { ..round, refill_up_to },
    request_for(stops, 0, 1),
    possible_amounts(round),
  )
}

test "a request needs `refill-up-to` to reach the most that it refills with, at any stop" {
  expect needed_for([1], 1) == 2
  expect needed_for([1], 2) is none
  expect needed_for([1, 2, 3], each(0..5)) == 5
  expect needed_for([1, 2, 3], each(5, 9, 100_000)) is none
}

test "the first stop needs no refill, since the tanker sets out full" {
  expect needed_for([0], 0) is none
  expect needed_for([0, 1], 0) == 2
}

test "a request needs the least `refill-up-to` that leaves the model a choice" (
  sketch: Sketch,
  requests: RequestSketches,
) {
  round = sketch.round(requests)
  for request in round.requests {
    var least = copy round
    while not leaves_a_choice(least, [request]) { least.refill_up_to += 1 }
    expect needed_refill_up_to(round, request, possible_amounts(round))
      == if least == round { none } else { least.refill_up_to }
  }
}
