// Why a plan that keeps a request limits the chance of waiting.
part of protection

pub proof fn keeping_limits_waiting(
  plan: Plan,
  round: Round,
  requests: [Request],
  request: Request,
) {
  require keeps_all(plan, round, requests), requests.has(request)
  claim limits_waiting(plan, round, request)

  prove every at in 0..round.stops.size, chance: Fraction {
    if request.stops.has(at) and is_chance_of_waiting(chance, round, plan, at) {
      is_low_enough(chance, request.limit, round.capacity, round.stops[at].odds)
    }
  } by {
    if request.stops.has(at) and is_chance_of_waiting(chance, round, plan, at) {
      one_stop_is_limited(plan, round, request.limit, at, chance)
    }
  }
}

proof fn one_stop_is_limited(plan: Plan, round: Round, limit: Chance, at: Int, chance: Fraction) {
  require fits(plan, round), 0 <= at < round.stops.size
  require is_chance_of_waiting(chance, round, plan, at)
  require every held, refills in plan[at] {
    if is_possible(round.capacity, round.stops, at, held) {
      refills or allows_straight(limit, round.capacity, round.stops[at].odds, held)
    }
  }

  claim is_low_enough(chance, limit, round.capacity, round.stops[at].odds)

  odds = round.stops[at].odds
  most = max(limit.times * odds.total / limit.out_of, uncovered(odds.demands, round.capacity))
  waiting.chance_is_within_worst_risk(chance, round, plan, at, most)
}
