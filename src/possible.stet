// The amounts that can be left after each stop. They depend on no plan, request or `refill-up-to`.
import ./round { Demand, Round, Stop }
import ./tank { Capacity, Drums }

// Whether the tanker may set out for stop `at` with `held` drums. It may have come to the stop
// before either full or with an amount that was possible there.
pub spec fn is_possible(capacity: Capacity, stops: [Stop], at: Int, held: Int) -> Bool {
  decreases at

  before = stops.get(at - 1) else return held == capacity
  any brought in 0..=capacity {
    (brought == capacity or is_possible(capacity, stops, at - 1, brought))
      and may_leave(capacity, before.odds.demands, brought, held)
  }
}

// Whether a demand that has some chance leaves this amount, out of what was brought.
spec fn may_leave(capacity: Capacity, demands: [Demand], brought: Int, left: Int) -> Bool {
  any demand in demands {
    demand.weight > 0 and tank.left_after(capacity, brought, demand.drums) == left
  }
}

// Whether `possible[at][held]` says that, for each stop and each amount that the tank can hold.
pub spec fn are_possible(possible: [List<Bool>], round: Round) -> Bool {
  possible.size == round.stops.size
    and every at, amounts in possible { are_possible_before(amounts, round, at) }
}

spec fn are_possible_before(amounts: [Bool], round: Round, at: Int) -> Bool {
  amounts.size == round.capacity + 1 and every held, is_marked in amounts {
    is_marked == is_possible(round.capacity, round.stops, at, held)
  }
}

// Says, for each stop and amount, whether the tanker may set out for that stop with that amount.
pub fn possible_amounts(round: Round) -> List<List<Bool>> {
  claim are_possible(result, round)

  var possible = List<List<Bool>>()
  var amounts = List.filled_by(round.capacity + 1, held => held == round.capacity)
  for at, stop in round.stops {
    invariant possible.size == at and are_possible_before(amounts, round, at)

    possible.push(amounts)
    amounts = left_by(round.capacity, stop.odds.demands, amounts)
  }

  possible
}

// Marks the amounts that a stop may leave, if the tanker arrives full or with a marked amount.
fn left_by(capacity: Capacity, demands: [Demand], before: [Bool]) -> List<Bool> {
  require before.size == capacity + 1
  claim result.size == capacity + 1
  claim every left, is_marked in result {
    is_marked == any brought in 0..=capacity {
      (brought == capacity or before[brought]) and may_leave(capacity, demands, brought, left)
    }
  }

  var after = List.filled(capacity + 1, false)
  for brought in 0..capacity + 1 {
    if brought == capacity or before[brought] { mark_left(edit after, capacity, demands, brought) }
  }

  after
}

fn mark_left(edit after: List<Bool>, capacity: Capacity, demands: [Demand], brought: Drums) {
  proved require brought <= capacity
  require after.size == capacity + 1
  claim after.size == capacity + 1
  claim every left, is_marked in after {
    is_marked == ((old after)[left] or may_leave(capacity, demands, brought, left))
  }

  for demand in demands {
    if demand.weight > 0 {
      after[tank.serve(capacity, brought, demand.drums).left] = true
    }
  }
}
