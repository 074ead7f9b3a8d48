// Decides which requests to grant. Protection is paid for out of what the card saves.
import ./advice { advise, is_shortest, least_distance }
import ./distance { MeasuredPlan, expected_distance, expected_from, is_scaled }
import ./fraction { Fraction }
import ./possible { is_possible, possible_amounts }
import ./protection { limits_waiting }
import ./round { Plan, Request, Round, refill_when_empty }
import ./rules { asks_for_refill, can_be_kept, is_allowed, needs_up_to }
import ./tank { Drums }

// The last two are both printed as NOT GRANTED.
pub type Verdict =
  | granted(added: Fraction)    // metres more than with only the earlier granted requests
  | too_long(excess: Fraction)  // metres more than refilling only when empty
  | ruled_out(needed: Drums)    // the least `refill-up-to` with which it could be kept

pub data Decision {
  advised: MeasuredPlan,
  unprotected: MeasuredPlan,
  usual: MeasuredPlan,      // refilling only when empty
  verdicts: List<Verdict>,  // one for each of the round's requests
}

// The expected distance of refilling only when empty, scaled.
spec fn usual_distance(round: Round) -> Int {
  expected_from(round, refill_when_empty(round), 0)[round.capacity]
}

// The definition of which of the round's first `count` requests are granted.
spec fn granted_among(round: Round, count: Int) -> [Request] {
  decreases count

  request = round.requests.get(count - 1) else return []
  earlier = granted_among(round, count - 1)
  if not can_be_kept(round, [request]) { return earlier }
  tried = earlier + [request]
  if least_distance(round, tried) <= usual_distance(round) { tried } else { earlier }
}

// Whether a plan is the shortest that keeps the granted requests and `refill-up-to`.
pub spec fn is_advised(plan: Plan, round: Round) -> Bool {
  is_shortest(plan, round, granted_among(round, round.requests.size))
}

// Whether this is the verdict on request `at`, with the right figure.
pub spec fn Verdict.is_for(self, round: Round, at: Int) -> Bool {
  request = round.requests.get(at) else return false
  earlier = granted_among(round, at)
  tried = least_distance(round, earlier + [request])
  usual = usual_distance(round)
  is_keepable = can_be_kept(round, [request])
  match self {
    :granted(added) => is_keepable
      and tried <= usual
      and is_scaled(added, round, tried - least_distance(round, earlier))
    :too_long(excess) => is_keepable and tried > usual and is_scaled(excess, round, tried - usual)
    :ruled_out(needed) => not is_keepable and needs_up_to(request, round, needed)
  }
}

pub fn decide(round: Round) -> Decision {
  claim result.advised.is_for(round) and is_advised(result.advised.plan, round)
  claim result.unprotected.is_for(round) and is_shortest(result.unprotected.plan, round, [])
  claim result.usual.is_for(round) and result.usual.plan == refill_when_empty(round)
  claim result.verdicts.size == round.requests.size
  claim every at, verdict in result.verdicts { verdict.is_for(round, at) }

  // The promise in SPEC.md, whatever is requested.
  claim result.advised.distance.is_at_most(result.usual.distance)

  // No street that's told it's protected waits more often than was asked.
  claim every at, verdict in result.verdicts {
    if verdict is :granted(_) {
      limits_waiting(result.advised.plan, round, round.requests[at])
    }
  } by {
    if verdict is :granted(_) {
      all = granted_among(round, round.requests.size)
      protection.keeping_limits_waiting(result.advised.plan, round, all, round.requests[at])
    }
  }

  // No request is turned down over an amount that the tanker can never have left.
  claim every position, verdict in result.verdicts {
    if verdict is :ruled_out(needed) {
      needed > round.refill_up_to and any at in 0..round.stops.size {
        is_possible(round.capacity, round.stops, at, needed)
          and asks_for_refill(round, [round.requests[position]], at, needed)
      }
    }
  }

  when_empty = refill_when_empty(round)
  usual = MeasuredPlan { distance: expected_distance(round, when_empty), plan: when_empty }
  unprotected = advise(round, [])

  // Only a request needs these, and they're the same for each.
  amounts = if round.requests.is_empty() { [] } else { possible_amounts(round) }

  var advised = unprotected, granted = List<Request>(), verdicts = List<Verdict>()
  for at, request in round.requests {
    invariant identical(granted[..], granted_among(round, at))
    invariant advised.is_for(round) and is_shortest(advised.plan, round, granted)
    invariant advised.distance.numerator.value() == least_distance(round, granted)
    invariant least_distance(round, granted) <= usual_distance(round)
    invariant verdicts.size == at

    // Each verdict so far is right.
    invariant every earlier, verdict in verdicts { verdict.is_for(round, earlier) }

    // A request that was granted stays among those that are kept.
    invariant every earlier, verdict in verdicts {
      if verdict is :granted(_) { granted.has(round.requests[earlier]) }
    }

    if protection.needed_refill_up_to(round, request, amounts) is some(needed) {
      verdicts.push(:ruled_out(needed))
      continue
    }

    tried = advise(round, copy granted + [request])
    if tried.distance.exceeds(usual.distance) {
      verdicts.push(:too_long(tried.distance.minus(usual.distance)))
    } else {
      // The new plan keeps the earlier requests too, so it can't be shorter than their best.
      prove is_allowed(tried.plan, round, granted)
      verdicts.push(:granted(tried.distance.minus(advised.distance)))
      granted.push(request)
      advised = tried
    }
  }

  Decision { advised, unprotected, usual, verdicts }
}
