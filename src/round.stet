// A round as the planner sees it: the stops in order, each with the distances that matter to it.
import ./tank { Capacity, Drums, max_capacity }

pub type Metres = Size

pub data Demand { drums: Drums, weight: Size }

// A demand's chance is its weight divided by the total.
pub data Odds { demands: List<Demand>, total: Size }
  where total > 0 and total == demands.sum(demand => demand.weight)

// A chance from 0 to 1.
pub data Chance { times: Size, out_of: Size } where times <= out_of and out_of > 0

// A drive that goes by way of a filling point.
pub data Refill { point: Text, length: Metres }

pub data Stop {
  name: Text,
  odds: Odds,
  direct: Metres,     // from the place before, straight to this stop
  early: Refill,      // from the place before, to a filling point and on to this stop
  emergency: Refill,  // from this stop, to a filling point and back
}

// The dispatcher's request to limit the risk of waiting at some stops.
pub data Request {
  street: Text?,    // as on its first `stop` line, or none for every street
  stops: Set<Int>,  // the positions in the round of the stops that it covers
  limit: Chance,
}

pub data Round {
  capacity: Capacity,
  start: Text,  // the filling point where the tanker sets out full, and where it ends
  stops: List<Stop>,
  home: Metres,  // from the last stop back to the start
  requests: List<Request> = [],
  refill_up_to: Drums = max_capacity,  // the most that may be left at an early refill
}

// `plan[at][held]` says whether a driver with `held` drums refills on the way to stop `at`.
pub type Plan = List<List<Bool>>

// A plan fits a round if it has a choice for each stop and each amount that the tank can hold.
pub spec fn fits(plan: [List<Bool>], round: Round) -> Bool {
  plan.size == round.stops.size and every choices in plan { choices.size == round.capacity + 1 }
}

// The plan that the advice is compared with.
pub fn refill_when_empty(round: Round) -> Plan {
  claim fits(result, round)
  claim every choices in result {
    every held, refills in choices { refills == (held == 0) }
  }

  List.filled(round.stops.size, List.filled_by(round.capacity + 1, held => held == 0))
}
