// Each street's chance of waiting through an emergency refill.
//
// A *day* is one demand for each stop, and its weight is the product of theirs. The definition adds
// up the days backward from one street. The code goes forward, to do every street in one pass.
import big { Integer }
import ./fraction { Fraction }
import ./possible { is_possible }
import ./round { Demand, Plan, Round, Stop, fits }
import ./tank { Capacity, Drums }

part proofs/waiting

// The definition of a street's chance of waiting: the share of all days on which it does.
pub spec fn is_chance_of_waiting(chance: Fraction, round: Round, plan: Plan, street: Int) -> Bool {
  require fits(plan, round), 0 <= street < round.stops.size

  chance.numerator.value() == waits_from(round, plan, street, 0)[round.capacity]
    and chance.denominator.value() == all_days(round, street, 0)
}

// The weight of all days, counting only the stops from `at` to `street`.
spec fn all_days(round: Round, street: Int, at: Int) -> Int {
  require 0 <= at, street < round.stops.size
  decreases street + 1 - at
  claim result > 0

  if at > street { 1 } else { round.stops[at].odds.total * all_days(round, street, at + 1) }
}

// The weight of those on which `street` waits, for each amount on setting out for stop `at`.
spec fn waits_from(round: Round, plan: [List<Bool>], street: Int, at: Int) -> [Int] {
  require fits(plan, round), 0 <= at <= street < round.stops.size
  decreases street - at
  claim result.size == round.capacity + 1

  if at == street { return waits_here(round.capacity, round.stops[at], plan[at]) }
  waits_later(round.capacity, round.stops[at], plan[at], waits_from(round, plan, street, at + 1))
}

// The same on setting out for the street itself.
spec fn waits_here(capacity: Capacity, stop: Stop, choices: [Bool]) -> [Int] {
  range_list(0, choices.size)
    .map(held => uncovered(stop.odds.demands, if choices[held] { capacity } else { held }))
}

// The same on setting out for an earlier stop, given the weights on leaving that stop.
spec fn waits_later(capacity: Capacity, stop: Stop, choices: [Bool], onward: [Int]) -> [Int] {
  range_list(0, choices.size).map(
    held => carried(
      capacity,
      stop.odds.demands,
      if choices[held] { capacity } else { held },
      onward,
    )
  )
}

// The weight of the demands that `held` drums can't cover.
pub spec fn uncovered(demands: [Demand], held: Int) -> Int {
  demands.sum(demand => if demand.drums > held { demand.weight } else { 0 })
}

// Adds up each demand's weight, times what `onward` has for the amount that the demand leaves.
spec fn carried(capacity: Capacity, demands: [Demand], held: Int, onward: [Int]) -> Int {
  demands.sum(demand => {
    demand.weight * (onward.get(tank.left_after(capacity, held, demand.drums)) else 0)
  })
}

// Whether each of a day's demands is one that its stop has some chance of.
pub spec fn can_happen(day: [Demand], round: Round) -> Bool {
  day.size == round.stops.size and every at, demand in day {
    demand.weight > 0 and round.stops[at].odds.demands.has(demand)
  }
}

// Whether a street wants more than the tanker brings it on one day, if the driver follows the plan.
pub spec fn waits_on(day: [Demand], round: Round, plan: [List<Bool>], street: Int) -> Bool {
  require fits(plan, round), 0 <= street < day.size == round.stops.size

  held = held_before(day, round, plan, street)
  day[street].drums > if plan[street][held] { round.capacity } else { held }
}

// What the tank holds that day on setting out for stop `at`.
spec fn held_before(day: [Demand], round: Round, plan: [List<Bool>], at: Int) -> Int {
  require fits(plan, round), 0 <= at <= day.size == round.stops.size
  decreases at
  claim 0 <= result <= round.capacity

  if at == 0 { return round.capacity }
  held = held_before(day, round, plan, at - 1)
  brought = if plan[at - 1][held] { round.capacity } else { held }
  tank.left_after(round.capacity, brought, day[at - 1].drums)
}

// Returns a chance for each stop, in order. A street that waits for several trips counts once.
pub fn chances(round: Round, plan: Plan) -> List<Fraction> {
  proved require fits(plan, round)
  claim result.size == round.stops.size
  claim every street, chance in result { is_chance_of_waiting(chance, round, plan, street) }
  claim every street, chance in result { chance.is_chance() } by {
    waits_on_some_days(round, plan, street, 0)
  }

  // No possible day is overlooked. If a street waits on even one, its chance isn't 0, and if it's
  // spared on even one, its chance isn't 1.
  claim every day: List<Demand> {
    if can_happen(day, round) {
      every street, chance in result {
        if waits_on(day, round, plan, street) { not chance.is_zero() } else { not chance.is_one() }
      }
    }
  } by {
    if can_happen(day, round) {
      prove every street in 0..round.stops.size { counts(day, round, plan, street, 0) } by {
        day_counts(day, round, plan, street, 0)
      }
    }
  }

  var waits = List<Fraction>()

  // The chance of setting out for the next stop with `held` drums is `weights[held] / total`.
  var weights = List.filled(round.capacity + 1, Integer.from_int(0)), total = Integer.from_int(1)
  weights[round.capacity] = total
  prove is_halfway(weights, round, plan, 0) by { full_tank_is_halfway(weights, round, plan) }

  for at, stop in round.stops {
    invariant waits.size == at and weights.size == round.capacity + 1
    invariant total.value() == all_days(round, at - 1, 0)
    invariant every street, chance in waits { is_chance_of_waiting(chance, round, plan, street) }
    invariant is_halfway(weights, round, plan, at)

    visit = visit_stop(round.capacity, stop, plan[at], weights)
    proof stays_halfway(weights, visit.after, round, plan, at)
    proof all_days_with_one_more(round, at, 0)
    weights = visit.after
    total = total.mul_int(stop.odds.total)
    waits.push(Fraction { numerator: visit.waiting, denominator: total })
  }

  waits
}

// The weight of the days that leave a stop with each amount, and of those on which it waited.
data Visit { after: List<Integer>, waiting: Integer }

// `weights` has the weight of the days that set out for this stop with each amount.
fn visit_stop(capacity: Capacity, stop: Stop, choices: [Bool], weights: [Integer]) -> Visit {
  require choices.size == weights.size == capacity + 1
  claim result.after.size == capacity + 1
  claim result.waiting.value() == weighed(weights, waits_here(capacity, stop, choices))
  claim every onward: Onward {
    weighed(result.after, onward.by_held)
      == weighed(weights, waits_later(capacity, stop, choices, onward.by_held))
  }

  zero = Integer.from_int(0)
  var visit = Visit { after: List.filled(capacity + 1, zero), waiting: zero }
  for held, weight in weights {
    invariant visit.waiting.value() == weighed(weights[..held], waits_here(capacity, stop, choices))
    invariant every onward: Onward {
      weighed(visit.after, onward.by_held)
        == weighed(weights[..held], waits_later(capacity, stop, choices, onward.by_held))
    }

    if weight.is_zero() { continue }
    brought = if choices[held] { capacity } else { held }
    visit.add_days(capacity, brought, weight, stop.odds.demands)
  }

  visit
}

// Adds the days that arrive with `held` drums, whose weight so far is `weight`.
fn Visit.add_days(edit self, capacity: Capacity, held: Drums, weight: Integer, demands: [Demand]) {
  proved require held <= capacity
  require @after.size == capacity + 1
  claim @after.size == capacity + 1
  claim @waiting.value() == (old @waiting).value() + weight.value() * uncovered(demands, held)
  claim every onward: Onward {
    weighed(@after, onward.by_held)
      == weighed(old @after, onward.by_held)
        + weight.value() * carried(capacity, demands, held, onward.by_held)
  }

  for done, demand in demands {
    invariant every onward: Onward {
      weighed(@after, onward.by_held)
        == weighed(old @after, onward.by_held)
          + weight.value() * carried(capacity, demands[..done], held, onward.by_held)
    }

    delivery = tank.serve(capacity, held, demand.drums)
    both = weight.mul_int(demand.weight)
    spec before = @after
    @after[delivery.left] = @after[delivery.left].add(both)
    proof one_weight_grows(before, @after, delivery.left, both.value())
    if delivery.trips > 0 { @waiting = @waiting.add(both) }
  }
}
