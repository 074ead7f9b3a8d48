// Why taking the best choice at each stop, going backward, gives the shortest plan.
part of advice

spec fn are_best(choices: [Bool], round: Round, requests: [Request], at: Int) -> Bool {
  0 <= at < round.stops.size
    and choices.size == round.capacity + 1
    and every held, refills in choices {
      leeway(round, requests, at, held) != (if refills { :only_straight } else { :only_refill })
        and expected_if(refills, round, at, least_from(round, requests, at + 1), held)
          == least_from(round, requests, at)[held]
    }
}

proof fn best_choices_reach_least(round: Round, requests: [Request], plan: [List<Bool>], at: Int) {
  require fits(plan, round), 0 <= at <= round.stops.size
  require every each in 0..plan.size { are_best(plan[each], round, requests, each) }
  decreases round.stops.size - at
  claim expected_from(round, plan, at) == least_from(round, requests, at)

  if at < round.stops.size { best_choices_reach_least(round, requests, plan, at + 1) }
}

proof fn no_plan_beats_least(round: Round, requests: [Request], plan: [List<Bool>], at: Int) {
  require is_allowed(plan, round, requests), 0 <= at <= round.stops.size
  decreases round.stops.size - at
  claim none_longer(least_from(round, requests, at), expected_from(round, plan, at))

  if at < round.stops.size {
    no_plan_beats_least(round, requests, plan, at + 1)
    least = least_from(round, requests, at + 1)
    planned = expected_from(round, plan, at + 1)
    prove every held in 0..=round.capacity {
      expected_if(plan[at][held], round, at, least, held)
        <= expected_if(plan[at][held], round, at, planned, held)
    } by {
      shorter_onward_is_shorter(plan[at][held], round, at, least, planned, held)
    }
  }
}

proof fn shorter_onward_is_shorter(
  refills: Bool,
  round: Round,
  at: Int,
  shorter: [Int],
  longer: [Int],
  held: Int,
) {
  require 0 <= at < round.stops.size, none_longer(shorter, longer)
  claim expected_if(refills, round, at, shorter, held)
    <= expected_if(refills, round, at, longer, held)
}
