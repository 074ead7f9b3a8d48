import ./model {
  RequestSketches, Sketch, average, chance_of_waiting, compare, every_day, may_refill, ratio,
  request_for, risk, round_with, stop_with,
}

test "a request that uses up all the saving is granted, and each adds to those before it" {
  // The first street empties the tank, and never refilling early then averages 2. Protecting the
  // second makes that 8 + 1/4, and the third as well 8 + 2, which is just refilling when empty.
  seldom = stop_with([(0, 3), (1, 1)], 0, 8, 4)
  round = round_with(1, [stop_with([(1, 1)], 0, 0, 0), seldom, seldom], 0)
  decision = decide(Round { ..round, requests: [request_for([1], 0, 1), request_for([2], 0, 1)] })
  expect decision.verdicts == [:granted(ratio(100, 16)), :granted(ratio(28, 16))]
  expect decision.advised.distance == decision.usual.distance
}

test "a request that isn't granted leaves no mark, and later ones are still tried" {
  // The second street is reached with 1 drum, and wants 2 on 1 day in 4. Its emergency trips
  // average 1, where a refill costs 3.
  round = round_with(2, [stop_with([(1, 1)], 0, 0, 0), stop_with([(1, 3), (2, 1)], 0, 3, 4)], 0)
  decision = decide(Round { ..round, requests: [request_for([1], 0, 1), request_for([1], 1, 4)] })
  expect decision.verdicts == [:too_long(ratio(8, 4)), :granted(ratio(0, 4))]
  expect decision.advised == decision.unprotected
}

test "a request that `refill-up-to` rules out leaves no mark, and later ones are still tried" {
  // Refills are free. The second street wants 3 on 1 day in 4, so with 2 left only a refill is
  // safe.
  stops = [stop_with([(1, 1)], 0, 0, 0), stop_with([(2, 3), (3, 1)], 0, 0, 4)]
  requests = [request_for([1], 0, 1), request_for([1], 1, 4)]
  decision = decide(Round { ..round_with(3, stops, 0), requests, refill_up_to: 1 })
  expect decision.verdicts == [:ruled_out(2), :granted(ratio(0, 4))]
  expect decision.advised == decision.unprotected
}

test "over every possible day, granted limits hold, and the card is no longer than the usual plan" (
  sketch: Sketch,
  requests: RequestSketches,
) {
  round = sketch.round(requests)
  decision = decide(round)
  days = every_day(round, decision.advised.plan)
  usual_days = every_day(round, refill_when_empty(round))
  expect compare(average(days, day => day.metres), average(usual_days, day => day.metres)) <= 0

  // Whatever was granted, neither plan sends a well-filled tanker for water.
  for plan in [decision.advised.plan, decision.unprotected.plan] {
    for at, choices in plan {
      for held, refills in choices { expect may_refill(round, at, held) or not refills }
    }
  }

  for position, request in round.requests {
    if decision.verdicts[position] is not :granted(_) { continue }
    for at in request.stops {
      waits = chance_of_waiting(days, at)
      expect compare(waits, ratio(request.limit.times, request.limit.out_of)) <= 0
        or compare(waits, risk(round.stops[at], round.capacity)) <= 0
    }
  }
}
