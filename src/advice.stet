// Chooses when to refill early, working backward from the last stop.
import ./distance { MeasuredPlan, Outlook, expected_distance, expected_from, expected_if, scale }
import ./protection
import ./round { Plan, Request, Round, Stop, fits }
import ./rules { Leeway, can_be_kept, is_allowed, leeway }
import ./tank { Capacity, Drums }

part proofs/advice, proofs/farther_points

// Whether a plan is allowed, and no other that's allowed is shorter.
pub spec fn is_shortest(plan: Plan, round: Round, requests: [Request]) -> Bool {
  is_allowed(plan, round, requests) and every other: Plan {
    if is_allowed(other, round, requests) {
      none_longer(expected_from(round, plan, 0), expected_from(round, other, 0))
    }
  }
}

// The expected distance of such a plan, scaled.
pub spec fn least_distance(round: Round, requests: [Request]) -> Int {
  least_from(round, requests, 0)[round.capacity]
}

// Returns the plan with the shortest expected distance, among those that keep the requests and
// `refill-up-to`.
pub fn advise(round: Round, requests: [Request]) -> MeasuredPlan {
  proved require can_be_kept(round, requests)
  claim is_shortest(result.plan, round, requests)
  claim result.is_for(round)
  claim result.distance.numerator.value() == least_distance(round, requests)

  var plan = List.filled(round.stops.size, List<Bool>())
  var outlook = distance.at_end(round)
  for at, stop in reverse round.stops {
    invariant outlook.scale.value() == scale(round, at)
    invariant outlook.values() == least_from(round, requests, at)
    invariant every later in at..plan.size { are_best(plan[later], round, requests, later) }

    arrival = distance.on_arrival(round.capacity, stop, outlook)
    plan[at] = choose(round.capacity, stop, protection.leeways(round, requests, at), arrival)
    outlook = distance.on_setting_out(round.capacity, stop, plan[at], arrival)
  }

  proof best_choices_reach_least(round, requests, plan, 0)
  proof distance.never_negative(round, plan, 0)
  prove every other: Plan {
    if is_allowed(other, round, requests) {
      none_longer(least_from(round, requests, 0), expected_from(round, other, 0))
    }
  } by {
    if is_allowed(other, round, requests) { no_plan_beats_least(round, requests, other, 0) }
  }

  MeasuredPlan { plan, distance: outlook.metres(round.capacity) }
}

// Says, for each amount in the tank, whether to refill on the way to a stop.
fn choose(capacity: Capacity, stop: Stop, leeways: [Leeway], arrival: Outlook) -> List<Bool> {
  require leeways.size == arrival.by_held.size == capacity + 1
  claim result.size == capacity + 1
  claim every held, refills in result {
    refilling = arrival.value_with_drive(stop.early.length, capacity)
    straight = arrival.value_with_drive(stop.direct, held)
    match leeways[held] {
      :only_straight => not refills
      :only_refill => refills
      :either => if refills { refilling <= straight } else { straight <= refilling }
    }
  }

  // On a tie, a driver who may choose refills just if there's room, and the street may want more.
  claim every held, refills in result {
    if leeways[held] == :either
        and arrival.value_with_drive(stop.early.length, capacity)
          == arrival.value_with_drive(stop.direct, held) {
      refills
        == (held < capacity
          and any demand in stop.odds.demands { demand.weight > 0 and demand.drums > held })
    }
  }

  refilling = arrival.with_drive(stop.early.length, capacity)
  var choices = List<Bool>()
  for held in 0..capacity + 1 {
    invariant choices.size == held

    choices.push(match leeways[held] {
      :only_straight => false
      :only_refill => true
      :either => {
        order = refilling.compare(arrival.with_drive(stop.direct, held))
        order < 0 or (order == 0 and refill_could_help(capacity, stop, held))
      }
    })
  }

  choices
}

// This settles a tie in distance: the driver stops for water only if the next street may need it.
fn refill_could_help(capacity: Capacity, stop: Stop, held: Drums) -> Bool {
  held < capacity and stop.odds.demands.any(demand => demand.weight > 0 and demand.drums > held)
}

spec fn none_longer(these: [Int], those: [Int]) -> Bool {
  these.size == those.size and every held in 0..these.size { these[held] <= those[held] }
}

// The scaled distances from setting out for stop `at`, if the shortest choice that's allowed is
// always taken.
spec fn least_from(round: Round, requests: [Request], at: Int) -> [Int] {
  decreases round.stops.size - at
  claim result.size == round.capacity + 1

  amounts = range_list(0, round.capacity + 1)
  if not 0 <= at < round.stops.size { return amounts.map(_ => round.home) }
  onward = least_from(round, requests, at + 1)
  amounts.map(held => {
    refilling = expected_if(true, round, at, onward, held)
    straight = expected_if(false, round, at, onward, held)
    match leeway(round, requests, at, held) {
      :only_straight => straight
      :only_refill => refilling
      :either => min(refilling, straight)
    }
  })
}
