import ./model {
  RequestSketches, Sketch, average, compare, every_day, leaves_a_choice, may_go_straight,
  may_refill, numbered_plan, request_for, round_with, stop_with,
}
import ./round { refill_when_empty }

// The choices before a second street, which is 5 from the first and has an emergency trip of 8.
fn choices_for(demands: [(Int, Int)], early: Int) -> List<Bool> {
  first = stop_with([(1, 1)], 1, 1, 2)
  advise(round_with(3, [first, stop_with(demands, 5, early, 8)], 1), []).plan[1]
}

test "refills when the detour is shorter than the expected emergency trips" {
  // Going straight risks 8, 4, 2 and 0 for each amount held.
  demands = [(1, 2), (2, 1), (3, 1)]
  expect choices_for(demands, 5 + 3) == [true, true, false, false]
  expect choices_for(demands, 5 + 1) == [true, true, true, false]
}

test "on a tie, refills only if the next street may need the water" {
  expect choices_for([(2, 1), (3, 0)], 5) == [true, true, false, false]
  expect choices_for([(2, 1)], 5 + 8) == [true, true, false, false]
  expect choices_for([(6, 1)], 5) == [true, true, true, false]
}

test "goes on with an empty tank to a street that seldom wants water" {
  expect choices_for([(0, 9), (1, 1)], 5 + 1) == [false, false, false, false]
}

test "refills for a later street's sake, while a filling point is near" {
  near = stop_with([(1, 1)], 5, 6, 2)
  far = stop_with([(2, 1)], 5, 50, 50)
  expect advise(round_with(3, [near, near, far], 1), []).plan[1] == [true, true, true, false]
}

test "protecting a street can move the refill to an earlier leg" {
  near = stop_with([(1, 1)], 5, 6, 2)
  clinic = stop_with([(1, 9), (2, 1)], 5, 50, 2)
  round = round_with(3, [near, near, clinic], 1)
  expect advise(round, []).plan[1..] == [[true, true, false, false], [false, false, false, false]]
  expect advise(round, [request_for([2], 0, 1)]).plan[1..]
    == [[true, true, true, false], [true, true, false, false]]
}

test "with more left than `refill-up-to`, goes straight even if a refill is shorter or as short" {
  stop = stop_with([(3, 1)], 5, each(1, 5 + 8), 8)
  round = Round { ..round_with(3, [stop, stop], 1), refill_up_to: 1 }
  plan = advise(round, []).plan
  expect not plan[0][3]
  expect plan[1] == [true, true, false, false]
}

test "a `refill-up-to` at or above the capacity changes nothing, and one below stops a full tank" {
  shortcut = stop_with([(1, 1)], 5, 1, 8)
  round = round_with(3, [shortcut, shortcut], 1)
  expect advise(round, []).plan[0][3]
  expect advise(Round { ..round, refill_up_to: each(3, 4) }, []) == advise(round, [])
  expect not advise(Round { ..round, refill_up_to: 2 }, []).plan[0][3]
}

test "`refill-up-to` can move the refill to an earlier leg" {
  // The first street leaves 1 drum. Going straight on leaves 3 after an emergency trip of 1, and
  // the cheap refill that the third street then needs is ruled out. Refilling now, for 3, leaves
  // just 2.
  stops = [
    stop_with([(4, 1)], 5, 6, 2),
    stop_with([(3, 1)], 5, 8, 1),
    stop_with([(5, 1)], 5, 6, 50),
  ]
  round = round_with(5, stops, 1)
  expect not advise(round, []).plan[1][1]
  expect advise(Round { ..round, refill_up_to: 2 }, []).plan[1][1]
}

// The same plan, with the other choice wherever the requests or `refill-up-to` rule one out. If
// both are ruled out, it goes straight.
fn made_to_keep(plan: Plan, round: Round, requests: [Request]) -> Plan {
  List.filled_by(plan.size, at => List.filled_by(plan[at].size, held => {
    may_refill(round, at, held)
      and (plan[at][held] or not may_go_straight(round, requests, at, held))
  }))
}

test "over every possible day, no other plan drives less" (
  sketch: Sketch,
  asked: RequestSketches,
  number: u32,
) {
  round = sketch.round(asked)
  requests =
    each(List<Request>(), round.requests.filter(request => leaves_a_choice(round, [request])))
  measured = advise(round, requests)
  plan = measured.plan
  expect plan == made_to_keep(plan, round, requests)
  advised = average(every_day(round, plan), day => day.metres)
  expect measured.distance == advised

  // Changing just one of the advised choices makes a closer rival than a plan picked at random.
  var rivals: List<Plan> = [refill_when_empty(round), numbered_plan(round, number)]
  for at in 0..round.stops.size {
    var rival = plan
    held = Int(number) % (round.capacity + 1)
    rival[at][held] = not rival[at][held]
    rivals.push(rival)
  }

  for rival in rivals {
    days = every_day(round, made_to_keep(rival, round, requests))
    expect compare(advised, average(days, day => day.metres)) <= 0
  }
}
