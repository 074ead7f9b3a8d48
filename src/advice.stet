// Chooses when to refill early, working backward from the last stop.
import ./distance { MeasuredPlan, Outlook, expected_distance, expected_from, expected_if, scale }
import ./protection
import ./round { Plan, Request, Round, Stop, fits }
import ./rules { Leeway, can_be_kept, is_allowed, leeway }
import ./tank { Capacity, Drums }

// Whether a plan is allowed, and no other that's allowed is shorter.
pub spec fn is_shortest(plan: Plan, round: Round, requests: [Request]) -> Bool {
  is_allowed(plan, round, requests) and every other: Plan {
    if is_allowed(other, round, requests) {
      none_longer(expected_from(round, plan, 0), expected_from(round, other, 0))
    }
  }
}

// The expected distance of such a plan, scaled.
pub spec fn least_distance(round: Round, requests: [Request]) -> Int {
  least_from(round, requests, 0)[round.capacity]
}

// Returns the plan with the shortest expected distance, among those that keep the requests and
// `refill-up-to`.
pub fn advise(round: Round, requests: [Request]) -> MeasuredPlan {
  proved require can_be_kept(round, requests)
  claim is_shortest(result.plan, round, requests)
  claim result.is_for(round)
  claim result.distance.numerator.value() == least_distance(round, requests)

  var plan = List.filled(round.stops.size, List<Bool>())
  var outlook = distance.at_end(round)
  for at, stop in reverse round.stops {
    invariant outlook.scale.value() == scale(round, at)
    invariant outlook.values() == least_from(round, requests, at)
    invariant every later in at..plan.size { are_best(plan[later], round, requests, later) }

    arrival = distance.on_arrival(round.capacity, stop, outlook)
    plan[at] = choose(round.capacity, stop, protection.leeways(round, requests, at), arrival)
    outlook = distance.on_setting_out(round.capacity, stop, plan[at], arrival)
  }

  proof best_choices_reach_least(round, requests, plan, 0)
  proof distance.never_negative(round, plan, 0)
  prove every other: Plan {
    if is_allowed(other, round, requests) {
      none_longer(least_from(round, requests, 0), expected_from(round, other, 0))
    }
  } by {
    if is_allowed(other, round, requests) { no_plan_beats_least(round, requests, other, 0) }
  }

  MeasuredPlan { plan, distance: outlook.metres(round.capacity) }
}

// Says, for each amount in the tank, whether to refill on the way to a stop.
fn choose(capacity: Capacity, stop: Stop, leeways: [Leeway], arrival: Outlook) -> List<Bool> {
  require leeways.size == arrival.by_held.size == capacity + 1
  claim result.size == capacity + 1
  claim every held, refills in result {
    refilling = arrival.value_with_drive(stop.early.length, capacity)
    straight = arrival.value_with_drive(stop.direct, held)
    match leeways[held] {
      :only_straight => not refills
      :only_refill => refills
      :either => if refills { refilling <= straight } else { straight <= refilling }
    }
  }

  // On a tie, a driver who may choose refills just if there's room, and the street may want more.
  claim every held, refills in result {
    if leeways[held] == :either
        and arrival.value_with_drive(stop.early.length, capacity)
          == arrival.value_with_drive(stop.direct, held) {
      refills
        == (held < capacity
          and any demand in stop.odds.demands { demand.weight > 0 and demand.drums > held })
    }
  }

  refilling = arrival.with_drive(stop.early.length, capacity)
  var choices = List<Bool>()
  for held in 0..capacity + 1 {
    invariant choices.size == held

    choices.push(match leeways[held] {
      :only_straight => false
      :only_refill => true
      :either => {
        order = refilling.compare(arrival.with_drive(stop.direct, held))
        order < 0 or (order == 0 and refill_could_help(capacity, stop, held))
      }
    })
  }

  choices
}

// This settles a tie in distance: the driver stops for water only if the next street may need it.
fn refill_could_help(capacity: Capacity, stop: Stop, held: Drums) -> Bool {
  held < capacity and stop.odds.demands.any(demand => demand.weight > 0 and demand.drums > held)
}

spec fn none_longer(these: [Int], those: [Int]) -> Bool {
  these.size == those.size and every held in 0..these.size { these[held] <= those[held] }
}

// The scaled distances from setting out for stop `at`, if the shortest choice that's allowed is
// always taken.
spec fn least_from(round: Round, requests: [Request], at: Int) -> [Int] {
  decreases round.stops.size - at
  claim result.size == round.capacity + 1

  amounts = range_list(0, round.capacity + 1)
  if not 0 <= at < round.stops.size { return amounts.map(_ => round.home) }
  onward = least_from(round, requests, at + 1)
  amounts.map(held => {
    refilling = expected_if(true, round, at, onward, held)
    straight = expected_if(false, round, at, onward, held)
    match leeway(round, requests, at, held) {
      :only_straight => straight
      :only_refill => refilling
      :either => min(refilling, straight)
    }
  })
}

spec fn are_best(choices: [Bool], round: Round, requests: [Request], at: Int) -> Bool {
  0 <= at < round.stops.size
    and choices.size == round.capacity + 1
    and every held, refills in choices {
      leeway(round, requests, at, held) != (if refills { :only_straight } else { :only_refill })
        and expected_if(refills, round, at, least_from(round, requests, at + 1), held)
          == least_from(round, requests, at)[held]
    }
}

proof fn best_choices_reach_least(round: Round, requests: [Request], plan: [List<Bool>], at: Int) {
  require fits(plan, round), 0 <= at <= round.stops.size
  require every each in 0..plan.size { are_best(plan[each], round, requests, each) }
  decreases round.stops.size - at
  claim expected_from(round, plan, at) == least_from(round, requests, at)

  if at < round.stops.size { best_choices_reach_least(round, requests, plan, at + 1) }
}

proof fn no_plan_beats_least(round: Round, requests: [Request], plan: [List<Bool>], at: Int) {
  require is_allowed(plan, round, requests), 0 <= at <= round.stops.size
  decreases round.stops.size - at
  claim none_longer(least_from(round, requests, at), expected_from(round, plan, at))

  if at < round.stops.size {
    no_plan_beats_least(round, requests, plan, at + 1)
    least = least_from(round, requests, at + 1)
    planned = expected_from(round, plan, at + 1)
    prove every held in 0..=round.capacity {
      expected_if(plan[at][held], round, at, least, held)
        <= expected_if(plan[at][held], round, at, planned, held)
    } by {
      shorter_onward_is_shorter(plan[at][held], round, at, least, planned, held)
    }
  }
}

proof fn shorter_onward_is_shorter(
  refills: Bool,
  round: Round,
  at: Int,
  shorter: [Int],
  longer: [Int],
  held: Int,
) {
  require 0 <= at < round.stops.size, none_longer(shorter, longer)
  claim expected_if(refills, round, at, shorter, held)
    <= expected_if(refills, round, at, longer, held)
}

// Whether `other` is the same round, but perhaps with filling points that are farther away.
pub spec fn has_no_nearer_points(other: Round, round: Round) -> Bool {
  other.capacity == round.capacity
    and other.home == round.home
    and other.stops.size == round.stops.size
    and every at, stop in round.stops {
      same = other.stops[at]
      same.odds == stop.odds
        and same.direct == stop.direct
        and same.early.length >= stop.early.length
        and same.emergency.length >= stop.emergency.length
    }
}

// Each drive's filling point is picked for that drive alone. This says that a farther one never
// pays, whatever the plan.
pub proof fn farther_points_never_pay(round: Round, requests: [Request], other: Round, plan: Plan) {
  require has_no_nearer_points(other, round), is_allowed(plan, round, requests)
  claim expected_distance(round, advise(round, requests).plan)
    .is_at_most(expected_distance(other, plan))

  nearer_points_are_shorter(round, other, plan, 0)
}

proof fn nearer_points_are_shorter(round: Round, other: Round, plan: [List<Bool>], at: Int) {
  require has_no_nearer_points(other, round), fits(plan, round), 0 <= at <= round.stops.size
  decreases round.stops.size - at
  claim scale(round, at) == scale(other, at)
  claim none_longer(expected_from(round, plan, at), expected_from(other, plan, at))

  if at < round.stops.size {
    nearer_points_are_shorter(round, other, plan, at + 1)
    near = expected_from(round, plan, at + 1)
    far = expected_from(other, plan, at + 1)
    prove every held in 0..=round.capacity {
      expected_if(plan[at][held], round, at, near, held)
        <= expected_if(plan[at][held], other, at, far, held)
    } by {
      shorter_onward_is_shorter(plan[at][held], round, at, near, far, held)
      nearer_point_is_shorter(plan[at][held], round, other, at, far, held)
    }
  }
}

proof fn nearer_point_is_shorter(
  refills: Bool,
  round: Round,
  other: Round,
  at: Int,
  onward: [Int],
  held: Int,
) {
  require has_no_nearer_points(other, round), 0 <= at < round.stops.size
  require scale(round, at + 1) == scale(other, at + 1)
  claim expected_if(refills, round, at, onward, held)
    <= expected_if(refills, other, at, onward, held)

  brought = if refills { round.capacity } else { held }
  near = scale(round, at + 1) * round.stops[at].emergency.length
  far = scale(round, at + 1) * other.stops[at].emergency.length
  sum_le(
    round.stops[at].odds.demands,
    demand => distance.share(round.capacity, near, onward, brought, demand),
    demand => distance.share(round.capacity, far, onward, brought, demand),
  )
}
