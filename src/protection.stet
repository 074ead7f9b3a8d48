// What a request for protection asks of a plan.
import ./round { Chance, Odds, Request, Round, fits }
import ./tank { Capacity, Drums }
import ./waiting { uncovered }

// The *risk* of an amount is the chance that the stop wants more than that.
pub spec fn risk_is_within(limit: Chance, odds: Odds, held: Int) -> Bool {
  uncovered(odds.demands, held) * limit.out_of <= limit.times * odds.total
}

// Whether a limit lets the driver go straight to a stop with `held` drums.
spec fn allows_straight(limit: Chance, capacity: Capacity, odds: Odds, held: Int) -> Bool {
  risk_is_within(limit, odds, held)
    or uncovered(odds.demands, held) <= uncovered(odds.demands, capacity)
}

// Whether one of the requests rules out going straight to stop `at` with `held` drums.
pub spec fn must_refill(round: Round, requests: [Request], at: Int, held: Int) -> Bool {
  require 0 <= at < round.stops.size

  any request in requests {
    request.stops.has(at)
      and not allows_straight(request.limit, round.capacity, round.stops[at].odds, held)
  }
}

// A plan keeps the requests if it refills wherever they say that it must.
pub spec fn keeps_all(plan: [List<Bool>], round: Round, requests: [Request]) -> Bool {
  fits(plan, round) and every at in 0..round.stops.size {
    every held in 0..=round.capacity {
      if must_refill(round, requests, at, held) { plan[at][held] }
    }
  }
}

// Says, for each amount in the tank, whether the driver must refill on the way to stop `at`.
pub fn forced_refills(round: Round, requests: [Request], at: Size) -> List<Bool> {
  require at < round.stops.size
  claim result.size == round.capacity + 1
  claim every held, is_forced in result { is_forced == must_refill(round, requests, at, held) }

  odds = round.stops[at].odds
  var forced = List.filled(round.capacity + 1, false)
  for done, request in requests {
    invariant forced.size == round.capacity + 1
    invariant every held, is_forced in forced {
      is_forced == must_refill(round, requests[..done], at, held)
    }

    if not request.stops.has(at) { continue }
    forced = List.filled_by(round.capacity + 1, held => {
      forced[held] or forces_refill(request.limit, round.capacity, odds, held)
    })
  }

  forced
}

fn forces_refill(limit: Chance, capacity: Capacity, odds: Odds, held: Drums) -> Bool {
  claim result == not allows_straight(limit, capacity, odds, held)

  is_over_limit(limit, odds, held) and risk_weight(odds, held) > risk_weight(odds, capacity)
}

pub fn is_over_limit(limit: Chance, odds: Odds, held: Drums) -> Bool {
  claim result == not risk_is_within(limit, odds, held)

  i128(risk_weight(odds, held)) * limit.out_of > i128(limit.times) * odds.total
}

// The risk of an amount, times the odds' total.
fn risk_weight(odds: Odds, held: Drums) -> Int {
  claim result == uncovered(odds.demands, held)

  odds.demands.sum(demand => if demand.drums > held { demand.weight } else { 0 })
}
