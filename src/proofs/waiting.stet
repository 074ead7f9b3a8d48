// Why going forward gives the chances that the definition gets by going backward, what bounds those
// chances, and why no day is overlooked.
part of waiting

// Any number for each amount in the tank. It's a spec type so that the numbers have no limit.
spec data Onward { by_held: List<Int> }

// Multiplies each amount's weight by what `onward` has for that amount, and adds them up.
spec fn weighed(weights: [Integer], onward: [Int]) -> Int {
  decreases weights.size

  last = weights.last() else return 0
  held = weights.size - 1
  weighed(weights[..held], onward) + last.value() * (onward.get(held) else 0)
}

// Whether the weights going forward to stop `at` meet those coming back from each street that's
// still to be served, and give that street's whole weight of waiting.
spec fn is_halfway(weights: [Integer], round: Round, plan: [List<Bool>], at: Int) -> Bool {
  require fits(plan, round), 0 <= at

  every street in at..round.stops.size {
    weighed(weights, waits_from(round, plan, street, at))
      == waits_from(round, plan, street, 0)[round.capacity]
  }
}

proof fn full_tank_is_halfway(weights: [Integer], round: Round, plan: [List<Bool>]) {
  require fits(plan, round), weights.size == round.capacity + 1
  require every held, weight in weights {
    weight.value() == if held == round.capacity { 1 } else { 0 }
  }

  claim is_halfway(weights, round, plan, 0)
}

proof fn stays_halfway(
  before: [Integer],
  after: [Integer],
  round: Round,
  plan: [List<Bool>],
  at: Int,
) {
  require fits(plan, round), 0 <= at < round.stops.size, is_halfway(before, round, plan, at)
  require every onward: Onward {
    weighed(after, onward.by_held)
      == weighed(before, waits_later(round.capacity, round.stops[at], plan[at], onward.by_held))
  }

  claim is_halfway(after, round, plan, at + 1)
}

proof fn one_weight_grows(before: [Integer], after: [Integer], at: Int, more: Int) {
  require 0 <= at, after.size == before.size
  require every held, weight in after {
    weight.value() == before[held].value() + if held == at { more } else { 0 }
  }

  decreases before.size
  claim every onward: Onward {
    weighed(after, onward.by_held)
      == weighed(before, onward.by_held)
        + if at < before.size { more * (onward.by_held.get(at) else 0) } else { 0 }
  }

  if before.size > 0 {
    one_weight_grows(before[..before.size - 1], after[..after.size - 1], at, more)
  }
}

proof fn all_days_with_one_more(round: Round, street: Int, at: Int) {
  require 0 <= at <= street < round.stops.size
  decreases street - at
  claim all_days(round, street, at)
    == all_days(round, street - 1, at) * round.stops[street].odds.total

  if at < street { all_days_with_one_more(round, street, at + 1) }
}

// Whether the weight is from 0 to `most` at each amount that's possible on setting out for stop
// `at`. No day sets out with any other.
spec fn are_bounded(weights: [Int], most: Int, round: Round, at: Int) -> Bool {
  every held, weight in weights {
    if is_possible(round.capacity, round.stops, at, held) { 0 <= weight <= most }
  }
}

// A bound on the street's own weights carries back to each stop before it.
proof fn waits_are_bounded(round: Round, plan: [List<Bool>], street: Int, at: Int, most: Int) {
  require fits(plan, round), 0 <= at <= street < round.stops.size
  require are_bounded(waits_from(round, plan, street, street), most, round, street)
  decreases street - at

  spec bound = most * all_days(round, street - 1, at)
  claim are_bounded(waits_from(round, plan, street, at), bound, round, at)

  demands = round.stops[at].odds.demands
  if at < street {
    waits_are_bounded(round, plan, street, at + 1, most)
    onward = waits_from(round, plan, street, at + 1)
    onward_bound = most * all_days(round, street - 1, at + 1)
    prove every held in 0..=round.capacity {
      if held == round.capacity or is_possible(round.capacity, round.stops, at, held) {
        0 <= carried(round.capacity, demands, held, onward) <= bound
      }
    } by {
      if held == round.capacity or is_possible(round.capacity, round.stops, at, held) {
        carried_is_bounded(round.capacity, demands, held, onward, onward_bound)
      }
    }
  }
}

// The days on which a street waits are some of all the days.
proof fn waits_on_some_days(round: Round, plan: [List<Bool>], street: Int, at: Int) {
  require fits(plan, round), 0 <= at <= street < round.stops.size
  claim are_bounded(waits_from(round, plan, street, at), all_days(round, street, at), round, at)

  waits_are_bounded(round, plan, street, at, round.stops[street].odds.total)
  all_days_with_one_more(round, street, at)
}

// A street's chance of waiting is no more than the greatest risk that the plan may arrive with.
// That risk is `most` out of the stop's total weight.
pub proof fn chance_is_within_worst_risk(
  chance: Fraction,
  round: Round,
  plan: Plan,
  street: Int,
  most: Int,
) {
  require fits(plan, round), 0 <= street < round.stops.size
  require is_chance_of_waiting(chance, round, plan, street)
  require every held, refills in plan[street] {
    brought = if refills { round.capacity } else { held }
    if is_possible(round.capacity, round.stops, street, held) {
      uncovered(round.stops[street].odds.demands, brought) <= most
    }
  }

  claim chance.numerator.value() * round.stops[street].odds.total
    <= most * chance.denominator.value()

  waits_are_bounded(round, plan, street, 0, most)
  all_days_with_one_more(round, street, 0)
}

// Whether the weight of waiting shows this day, at the amount that it sets out for stop `at` with.
spec fn counts(day: [Demand], round: Round, plan: [List<Bool>], street: Int, at: Int) -> Bool {
  require fits(plan, round), 0 <= at <= street < day.size == round.stops.size

  weight = waits_from(round, plan, street, at)[held_before(day, round, plan, at)]
  if waits_on(day, round, plan, street) { weight > 0 } else { weight < all_days(round, street, at) }
}

proof fn day_is_possible(day: [Demand], round: Round, plan: [List<Bool>], at: Int) {
  require fits(plan, round), can_happen(day, round), 0 <= at <= round.stops.size
  decreases at
  claim is_possible(round.capacity, round.stops, at, held_before(day, round, plan, at))

  if at > 0 { day_is_possible(day, round, plan, at - 1) }
}

proof fn day_counts(day: [Demand], round: Round, plan: [List<Bool>], street: Int, at: Int) {
  require fits(plan, round), can_happen(day, round), 0 <= at <= street < round.stops.size
  decreases street - at
  claim counts(day, round, plan, street, at)

  day_is_possible(day, round, plan, at)
  demands = round.stops[at].odds.demands
  held = held_before(day, round, plan, at)
  brought = if plan[at][held] { round.capacity } else { held }
  if at < street {
    day_counts(day, round, plan, street, at + 1)
    waits_on_some_days(round, plan, street, at + 1)
    onward = waits_from(round, plan, street, at + 1)
    carried_is_bounded(round.capacity, demands, brought, onward, all_days(round, street, at + 1))
  } else {
    uncovered_is_bounded(demands, brought)
  }
}

// Each of these sums is within its bounds, and one demand is enough to move it off a bound.
proof fn uncovered_is_bounded(demands: [Demand], held: Int) {
  decreases demands.size
  claim 0 <= uncovered(demands, held) <= demands.sum(demand => demand.weight)
  claim every demand in demands {
    if demand.weight > 0 {
      if demand.drums > held {
        uncovered(demands, held) > 0
      } else {
        uncovered(demands, held) < demands.sum(each => each.weight)
      }
    }
  }

  if demands.size > 0 { uncovered_is_bounded(demands[..demands.size - 1], held) }
}

proof fn carried_is_bounded(
  capacity: Capacity,
  demands: [Demand],
  held: Int,
  onward: [Int],
  most: Int,
) {
  require 0 <= held <= capacity, onward.size == capacity + 1

  // A demand with no chance adds nothing, so it doesn't matter what it would leave.
  require every demand in demands {
    if demand.weight > 0 {
      0 <= onward[tank.left_after(capacity, held, demand.drums)] <= most
    }
  }

  decreases demands.size

  spec sum = carried(capacity, demands, held, onward)
  spec whole = demands.sum(demand => demand.weight) * most
  claim 0 <= sum <= whole
  claim every demand in demands {
    next = onward[tank.left_after(capacity, held, demand.drums)]
    if demand.weight > 0 { (next == 0 or sum > 0) and (next == most or sum < whole) }
  }

  if demands.size > 0 {
    carried_is_bounded(capacity, demands[..demands.size - 1], held, onward, most)
  }
}
