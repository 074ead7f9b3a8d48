// Why it's enough to pick each drive's filling point by that drive's length alone.
part of advice

// Whether `other` is the same round, but perhaps with filling points that are farther away.
pub spec fn has_no_nearer_points(other: Round, round: Round) -> Bool {
  other.capacity == round.capacity
    and other.home == round.home
    and other.stops.size == round.stops.size
    and every at, stop in round.stops {
      same = other.stops[at]
      same.odds == stop.odds
        and same.direct == stop.direct
        and same.early.length >= stop.early.length
        and same.emergency.length >= stop.emergency.length
    }
}

// Each drive's filling point is picked for that drive alone. This says that a farther one never
// pays, whatever the plan.
pub proof fn farther_points_never_pay(round: Round, requests: [Request], other: Round, plan: Plan) {
  require has_no_nearer_points(other, round), is_allowed(plan, round, requests)
  claim expected_distance(round, advise(round, requests).plan)
    .is_at_most(expected_distance(other, plan))

  nearer_points_are_shorter(round, other, plan, 0)
}

proof fn nearer_points_are_shorter(round: Round, other: Round, plan: [List<Bool>], at: Int) {
  require has_no_nearer_points(other, round), fits(plan, round), 0 <= at <= round.stops.size
  decreases round.stops.size - at
  claim scale(round, at) == scale(other, at)
  claim none_longer(expected_from(round, plan, at), expected_from(other, plan, at))

  if at < round.stops.size {
    nearer_points_are_shorter(round, other, plan, at + 1)
    near = expected_from(round, plan, at + 1)
    far = expected_from(other, plan, at + 1)
    prove every held in 0..=round.capacity {
      expected_if(plan[at][held], round, at, near, held)
        <= expected_if(plan[at][held], other, at, far, held)
    } by {
      shorter_onward_is_shorter(plan[at][held], round, at, near, far, held)
      nearer_point_is_shorter(plan[at][held], round, other, at, far, held)
    }
  }
}

proof fn nearer_point_is_shorter(
  refills: Bool,
  round: Round,
  other: Round,
  at: Int,
  onward: [Int],
  held: Int,
) {
  require has_no_nearer_points(other, round), 0 <= at < round.stops.size
  require scale(round, at + 1) == scale(other, at + 1)
  claim expected_if(refills, round, at, onward, held)
    <= expected_if(refills, other, at, onward, held)

  brought = if refills { round.capacity } else { held }
  near = scale(round, at + 1) * round.stops[at].emergency.length
  far = scale(round, at + 1) * other.stops[at].emergency.length
  sum_le(
    round.stops[at].odds.demands,
    demand => distance.share(round.capacity, near, onward, brought, demand),
    demand => distance.share(round.capacity, far, onward, brought, demand),
  )
}
