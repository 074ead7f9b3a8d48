// Each street's chance of waiting through an emergency refill, worked out forward from the start.
import big { Integer }
import ./fraction { Fraction }
import ./round { Plan, Round, fits }
import ./tank

// Returns a chance for each stop, in order. A street that waits for several trips counts once.
pub fn chances(round: Round, plan: Plan) -> List<Fraction> {
  proved require fits(plan, round)
  claim result.size == round.stops.size

  zero = Integer.from_int(0)
  var waits = List<Fraction>()

  // The chance of setting out for the next stop with `held` drums is `weights[held] / total`.
  var weights = List.filled(round.capacity + 1, zero), total = Integer.from_int(1)
  weights[round.capacity] = total

  for at, stop in round.stops {
    var after = List.filled(round.capacity + 1, zero), waiting = zero
    for held, weight in weights {
      if weight.is_zero() { continue }

      brought = if plan[at][held] { round.capacity } else { held }
      for demand in stop.odds.demands {
        delivery = tank.serve(round.capacity, brought, demand.drums)
        both = weight.mul_int(demand.weight)
        after[delivery.left] = after[delivery.left].add(both)
        if delivery.trips > 0 { waiting = waiting.add(both) }
      }
    }

    weights = after
    total = total.mul_int(stop.odds.total)
    waits.push(Fraction { numerator: waiting, denominator: total })
  }

  waits
}
