// Applies the rules in src/rules.stet to a round: what they leave the planner to choose, and what
// `refill-up-to` a request needs.
import ./fraction { Fraction }
import ./possible { are_possible, is_possible }
import ./round { Chance, Odds, Plan, Request, Round, fits }
import ./rules {
  Leeway, allows_straight, asks_for_refill, can_be_kept, keeps_all, leeway, needs_up_to,
  risk_is_within,
}
import ./tank { Capacity, Drums }
import ./waiting { is_chance_of_waiting, uncovered }

part proofs/protection

// Says, for each amount in the tank, what the card may say on the way to stop `at`.
pub fn leeways(round: Round, requests: [Request], at: Size) -> List<Leeway> {
  require at < round.stops.size
  claim result.size == round.capacity + 1
  claim every held, each in result { each == leeway(round, requests, at, held) }

  asked = asked_refills(round, requests, at)
  List.filled_by(round.capacity + 1, held => {
    is_on_card = at > 0 or held == round.capacity
    if is_on_card and held > round.refill_up_to {
      Leeway.only_straight
    } else if asked[held] {
      :only_refill
    } else {
      :either
    }
  })
}

// Says, for each amount in the tank, whether a request asks for a refill on the way to stop `at`.
fn asked_refills(round: Round, requests: [Request], at: Size) -> List<Bool> {
  require at < round.stops.size
  claim result.size == round.capacity + 1
  claim every held, is_asked in result { is_asked == asks_for_refill(round, requests, at, held) }

  odds = round.stops[at].odds
  var asked = List.filled(round.capacity + 1, false)
  for done, request in requests {
    // An amount is marked just if one of the requests so far asks for a refill with it.
    invariant every held, is_asked in asked {
      is_asked == asks_for_refill(round, requests[..done], at, held)
    }

    if not request.stops.has(at) { continue }
    asked = List.filled_by(round.capacity + 1, held => {
      asked[held] or is_too_risky(request.limit, round.capacity, odds, held)
    })
  }

  asked
}

// Returns the least `refill-up-to` with which a request can be kept, which is the largest possible
// amount at which it asks for a refill. Returns none if the round's own is high enough.
pub fn needed_refill_up_to(round: Round, request: Request, possible: [List<Bool>]) -> Drums? {
  proved require are_possible(possible, round)
  claim (result is none) == can_be_kept(round, [request])
  claim if result is some(drums) { needs_up_to(request, round, drums) }

  // The first stop is reached with a full tank, which no request rules out.
  var needed = round.refill_up_to
  for at in 1..round.stops.size {
    invariant needed == round.refill_up_to or is_asked_with(round, request, needed)
    invariant every earlier in 1..at { none_asked(round, request, earlier, needed, round.capacity) }

    if not request.stops.has(at) { continue }
    spec before = needed
    for held in needed + 1..round.capacity + 1 {
      invariant needed >= before
      invariant needed == round.refill_up_to or is_asked_with(round, request, needed)
      invariant none_asked(round, request, at, needed, held - 1)

      if not possible[at][held] { continue }
      if is_too_risky(request.limit, round.capacity, round.stops[at].odds, held) { needed = held }
    }
  }

  if needed > round.refill_up_to { needed } else { none }
}

// Whether a request asks for a refill with `held` drums, on the way to some stop after the
// first where that amount is possible.
spec fn is_asked_with(round: Round, request: Request, held: Int) -> Bool {
  0 <= held <= round.capacity and any at in 1..round.stops.size {
    is_possible(round.capacity, round.stops, at, held)
      and asks_for_refill(round, [request], at, held)
  }
}

// Whether it asks for none on the way to stop `at`, at any possible amount that's more than `low`
// drums and at most `high`.
spec fn none_asked(round: Round, request: Request, at: Int, low: Int, high: Int) -> Bool {
  0 <= at < round.stops.size and every held in low + 1..=high {
    if is_possible(round.capacity, round.stops, at, held) {
      not asks_for_refill(round, [request], at, held)
    }
  }
}

fn is_too_risky(limit: Chance, capacity: Capacity, odds: Odds, held: Drums) -> Bool {
  claim result == not allows_straight(limit, capacity, odds, held)

  is_over_limit(limit, odds, held) and risk_weight(odds, held) > risk_weight(odds, capacity)
}

pub fn is_over_limit(limit: Chance, odds: Odds, held: Drums) -> Bool {
  claim result == not risk_is_within(limit, odds, held)

  i128(risk_weight(odds, held)) * limit.out_of > i128(limit.times) * odds.total
}

// The risk of an amount, times the odds' total.
fn risk_weight(odds: Odds, held: Drums) -> Int {
  claim result == uncovered(odds.demands, held)

  odds.demands.sum(demand => if demand.drums > held { demand.weight } else { 0 })
}

// What a request is for: at each stop that it covers, the chance of waiting is at most the limit,
// or a full tank's risk if that's greater.
pub spec fn limits_waiting(plan: Plan, round: Round, request: Request) -> Bool {
  fits(plan, round) and every at, stop in round.stops {
    every chance: Fraction {
      if request.stops.has(at) and is_chance_of_waiting(chance, round, plan, at) {
        is_low_enough(chance, request.limit, round.capacity, stop.odds)
      }
    }
  }
}

spec fn is_low_enough(chance: Fraction, limit: Chance, capacity: Capacity, odds: Odds) -> Bool {
  waits = chance.numerator.value()
  days = chance.denominator.value()
  waits * limit.out_of <= limit.times * days
    or waits * odds.total <= uncovered(odds.demands, capacity) * days
}
