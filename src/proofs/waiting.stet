// Why going forward gives the chances that the definition gets by going backward.
part of waiting

// Any number for each amount in the tank. It's a spec type so that the numbers have no limit.
spec data Onward { by_held: List<Int> }

// Multiplies each amount's weight by what `onward` has for that amount, and adds them up.
spec fn weighed(weights: [Integer], onward: [Int]) -> Int {
  decreases weights.size

  last = weights.last() else return 0
  held = weights.size - 1
  weighed(weights[..held], onward) + last.value() * (onward.get(held) else 0)
}

// Whether the weights going forward to stop `at` meet those coming back from each street that's
// still to be served, and give that street's whole weight of waiting.
spec fn is_halfway(weights: [Integer], round: Round, plan: [List<Bool>], at: Int) -> Bool {
  require fits(plan, round), 0 <= at

  every street in at..round.stops.size {
    weighed(weights, waits_from(round, plan, street, at))
      == waits_from(round, plan, street, 0)[round.capacity]
  }
}

proof fn full_tank_is_halfway(weights: [Integer], round: Round, plan: [List<Bool>]) {
  require fits(plan, round), weights.size == round.capacity + 1
  require every held, weight in weights {
    weight.value() == if held == round.capacity { 1 } else { 0 }
  }

  claim is_halfway(weights, round, plan, 0)

  zeros_weigh_nothing(weights[..round.capacity])
}

proof fn stays_halfway(
  before: [Integer],
  after: [Integer],
  round: Round,
  plan: [List<Bool>],
  at: Int,
) {
  require fits(plan, round), 0 <= at < round.stops.size, is_halfway(before, round, plan, at)
  require every onward: Onward {
    weighed(after, onward.by_held)
      == weighed(before, waits_later(round.capacity, round.stops[at], plan[at], onward.by_held))
  }

  claim is_halfway(after, round, plan, at + 1)

  prove every street in at + 1..round.stops.size {
    weighed(after, waits_from(round, plan, street, at + 1))
      == weighed(before, waits_from(round, plan, street, at))
  } by {
    onward = Onward { by_held: waits_from(round, plan, street, at + 1) }
    prove weighed(after, onward.by_held)
      == weighed(before, waits_later(round.capacity, round.stops[at], plan[at], onward.by_held))
  }
}

proof fn zeros_weigh_nothing(weights: [Integer]) {
  require every weight in weights { weight.value() == 0 }
  decreases weights.size
  claim every onward: Onward { weighed(weights, onward.by_held) == 0 }

  if weights.size > 0 { zeros_weigh_nothing(weights[..weights.size - 1]) }
}

proof fn one_weight_grows(before: [Integer], after: [Integer], at: Int, more: Int) {
  require 0 <= at, after.size == before.size
  require every held, weight in after {
    weight.value() == before[held].value() + if held == at { more } else { 0 }
  }

  decreases before.size
  claim every onward: Onward {
    weighed(after, onward.by_held)
      == weighed(before, onward.by_held)
        + if at < before.size { more * (onward.by_held.get(at) else 0) } else { 0 }
  }

  if before.size > 0 {
    one_weight_grows(before[..before.size - 1], after[..after.size - 1], at, more)
  }
}

proof fn all_days_with_one_more(round: Round, street: Int, at: Int) {
  require 0 <= at <= street < round.stops.size
  decreases street - at
  claim all_days(round, street, at)
    == all_days(round, street - 1, at) * round.stops[street].odds.total

  if at < street { all_days_with_one_more(round, street, at + 1) }
}
