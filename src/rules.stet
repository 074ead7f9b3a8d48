// The rules that a plan has to keep: what a request asks, what `refill-up-to` forbids, and which
// wins. These are the definitions that the claims use. src/protection.stet has the code.
import ./possible { is_possible }
import ./round { Chance, Odds, Request, Round, fits }
import ./tank { Capacity, Drums }
import ./waiting { uncovered }

// ---- What a request asks ----

// The *risk* of an amount is the chance that the stop wants more than that.
pub spec fn risk_is_within(limit: Chance, odds: Odds, held: Int) -> Bool {
  uncovered(odds.demands, held) * limit.out_of <= limit.times * odds.total
}

// Whether a limit lets the driver go straight to a stop with `held` drums.
pub spec fn allows_straight(limit: Chance, capacity: Capacity, odds: Odds, held: Int) -> Bool {
  risk_is_within(limit, odds, held)
    or uncovered(odds.demands, held) <= uncovered(odds.demands, capacity)
}

// Whether one of the requests asks for a refill on the way to stop `at` with `held` drums. This
// goes by the risk alone, so it may hold where `refill-up-to` has the card go straight.
pub spec fn asks_for_refill(round: Round, requests: [Request], at: Int, held: Int) -> Bool {
  require 0 <= at < round.stops.size

  any request in requests {
    request.stops.has(at)
      and not allows_straight(request.limit, round.capacity, round.stops[at].odds, held)
  }
}

// ---- What `refill-up-to` forbids ----

// Whether `refill-up-to` forbids a refill on the way to stop `at` with `held` drums. The tanker
// sets out full, so the card has no line for any other amount before the first stop.
spec fn is_too_full(round: Round, at: Int, held: Int) -> Bool {
  held > round.refill_up_to and (at > 0 or held == round.capacity)
}

// ---- Which wins ----
//
// `refill-up-to` always does. What becomes of a request that asks for a forbidden refill depends
// on the amount. If the tanker can never have that much left, going straight harms nobody, so the
// request gives way there. If the amount is possible, the request can't be kept, and isn't granted.

// What the card may say, for one stop and one amount.
pub type Leeway = only_straight | only_refill | either

pub spec fn leeway(round: Round, requests: [Request], at: Int, held: Int) -> Leeway {
  require 0 <= at < round.stops.size

  if is_too_full(round, at, held) {
    :only_straight
  } else if asks_for_refill(round, requests, at, held) {
    :only_refill
  } else {
    :either
  }
}

// Whether a plan has to refill here to keep the requests. That's wherever they ask for a refill,
// except at an amount that's both too full and impossible.
spec fn is_binding(round: Round, requests: [Request], at: Int, held: Int) -> Bool {
  require 0 <= at < round.stops.size

  asks_for_refill(round, requests, at, held)
    and (is_possible(round.capacity, round.stops, at, held) or not is_too_full(round, at, held))
}

// Whether the requests never ask for a refill at a possible amount that's too full for one.
pub spec fn can_be_kept(round: Round, requests: [Request]) -> Bool {
  every at in 0..round.stops.size {
    every held in 0..=round.capacity {
      not (is_binding(round, requests, at, held) and is_too_full(round, at, held))
    }
  }
}

// Whether `drums` is the least `refill-up-to` with which a request can be kept.
pub spec fn needs_up_to(request: Request, round: Round, drums: Drums) -> Bool {
  drums > 0
    and can_be_kept(Round { ..round, refill_up_to: drums }, [request])
    and not can_be_kept(Round { ..round, refill_up_to: drums - 1 }, [request])
}

// ---- The plans that are allowed ----

// Whether a plan does all that the dispatcher asks.
pub spec fn is_allowed(plan: [List<Bool>], round: Round, requests: [Request]) -> Bool {
  keeps_all(plan, round, requests) and keeps_up_to(plan, round)
}

// A plan keeps the requests if it refills wherever they're binding.
pub spec fn keeps_all(plan: [List<Bool>], round: Round, requests: [Request]) -> Bool {
  fits(plan, round) and every at in 0..round.stops.size {
    every held in 0..=round.capacity {
      if is_binding(round, requests, at, held) { plan[at][held] }
    }
  }
}

// Whether a plan refills only where `refill-up-to` lets it.
spec fn keeps_up_to(plan: [List<Bool>], round: Round) -> Bool {
  fits(plan, round) and every at in 0..round.stops.size {
    every held in 0..=round.capacity {
      if is_too_full(round, at, held) { not plan[at][held] }
    }
  }
}
