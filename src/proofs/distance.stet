// Why an expected distance is never negative.
part of distance

pub proof fn never_negative(round: Round, plan: [List<Bool>], at: Int) {
  require fits(plan, round), 0 <= at <= round.stops.size
  decreases round.stops.size - at
  claim every distance in expected_from(round, plan, at) { distance >= 0 }

  if at < round.stops.size {
    never_negative(round, plan, at + 1)
    onward = expected_from(round, plan, at + 1)
    prove every held in 0..=round.capacity {
      expected_if(plan[at][held], round, at, onward, held) >= 0
    }
  }
}
