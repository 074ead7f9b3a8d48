// The expected distance of a plan, worked out backward from the last stop.
//
// To stay in whole numbers, a distance from stop `at` onward is *scaled*: it's multiplied by
// `scale(round, at)`, the product of the total weights of the stops that are still to be served.
import big { Integer }
import ./fraction { Fraction }
import ./round { Demand, Metres, Plan, Round, Stop, fits }
import ./tank { Capacity, Drums }

part proofs/distance

pub spec fn scale(round: Round, at: Int) -> Int {
  decreases round.stops.size - at
  claim result > 0

  stop = round.stops.get(at) else return 1
  stop.odds.total * scale(round, at + 1)
}

// The definition of a plan's expected distance, scaled, from setting out for stop `at` to the end
// of the round. There's one for each amount in the tank.
pub spec fn expected_from(round: Round, plan: [List<Bool>], at: Int) -> [Int] {
  require fits(plan, round)
  decreases round.stops.size - at
  claim result.size == round.capacity + 1

  amounts = range_list(0, round.capacity + 1)
  if not 0 <= at < round.stops.size { return amounts.map(_ => round.home) }
  onward = expected_from(round, plan, at + 1)
  amounts.map(held => expected_if(plan[at][held], round, at, onward, held))
}

// The same for one amount and one choice, given the distances from the next stop onward.
pub spec fn expected_if(refills: Bool, round: Round, at: Int, onward: [Int], held: Int) -> Int {
  require 0 <= at < round.stops.size

  stop = round.stops[at]
  drive = if refills { stop.early.length } else { stop.direct }
  brought = if refills { round.capacity } else { held }
  drive * scale(round, at)
    + expected_on_arrival(round.capacity, stop, scale(round, at + 1), onward, brought)
}

// The same on arriving at a stop with `held` drums, over all that its street may ask for.
pub spec fn expected_on_arrival(
  capacity: Capacity,
  stop: Stop,
  onward_scale: Int,
  onward: [Int],
  held: Int,
) -> Int {
  one_trip = onward_scale * stop.emergency.length
  stop.odds.demands.sum(demand => share(capacity, one_trip, onward, held, demand))
}

// What one demand adds to that: its emergency trips and the rest of the round, times its weight.
pub spec fn share(
  capacity: Capacity,
  one_trip: Int,
  onward: [Int],
  held: Int,
  demand: Demand,
) -> Int {
  trips = tank.trips_for(capacity, held, demand.drums)
  rest = onward.get(tank.left_after(capacity, held, demand.drums)) else 0
  (one_trip * trips + rest) * demand.weight
}

// The scaled distance that's expected from some place to the end of the round, for each amount in
// the tank.
pub data Outlook { by_held: List<Integer>, scale: Integer }

pub spec fn Outlook.values(self) -> [Int] { @by_held.map(distance => distance.value()) }

pub fn Outlook.metres(self, held: Drums) -> Fraction {
  Fraction { numerator: @by_held[held], denominator: @scale }
}

// The outlook after the last stop, when only the drive home remains.
pub fn at_end(round: Round) -> Outlook {
  Outlook {
    by_held: List.filled(round.capacity + 1, Integer.from_int(round.home)),
    scale: Integer.from_int(1),
  }
}

// The outlook on arriving at a stop, given the one on leaving it.
pub fn on_arrival(capacity: Capacity, stop: Stop, onward: Outlook) -> Outlook {
  require onward.by_held.size == capacity + 1
  claim result.scale.value() == stop.odds.total * onward.scale.value()
  claim result.by_held.size == capacity + 1
  claim every held, distance in result.by_held {
    distance.value()
      == expected_on_arrival(capacity, stop, onward.scale.value(), onward.values(), held)
  }

  one_trip = onward.scale.mul_int(stop.emergency.length)
  var by_held = List<Integer>()
  for held in 0..capacity + 1 {
    invariant by_held.size == held

    by_held.push(sum_shares(capacity, one_trip, onward, held, stop.odds.demands))
  }

  Outlook { by_held, scale: onward.scale.mul_int(stop.odds.total) }
}

fn sum_shares(
  capacity: Capacity,
  one_trip: Integer,
  onward: Outlook,
  held: Drums,
  demands: [Demand],
) -> Integer {
  proved require held <= capacity
  require onward.by_held.size == capacity + 1
  claim result.value()
    == demands.sum(demand => share(capacity, one_trip.value(), onward.values(), held, demand))

  var total = Integer.from_int(0)
  for done, demand in demands {
    invariant total.value()
      == demands[..done].sum(each => share(capacity, one_trip.value(), onward.values(), held, each))

    delivery = tank.serve(capacity, held, demand.drums)
    rest = one_trip.mul_int(delivery.trips).add(onward.by_held[delivery.left])
    total = total.add(rest.mul_int(demand.weight))
  }

  total
}

// Adds the drive to a stop to the distance that's expected on arriving there with `held` drums.
pub fn Outlook.with_drive(self, drive: Metres, held: Drums) -> Integer {
  @scale.mul_int(drive).add(@by_held[held])
}

pub spec fn Outlook.value_with_drive(self, drive: Metres, held: Int) -> Int {
  require 0 <= held < @by_held.size

  drive * @scale.value() + @by_held[held].value()
}

// The outlook on setting out for a stop, for a driver who refills first where `choices` says to.
pub fn on_setting_out(
  capacity: Capacity,
  stop: Stop,
  choices: [Bool],
  arrival: Outlook,
) -> Outlook {
  require choices.size == arrival.by_held.size == capacity + 1
  claim result.scale == arrival.scale and result.by_held.size == capacity + 1
  claim every held, distance in result.by_held {
    distance.value()
      == if choices[held] {
        arrival.value_with_drive(stop.early.length, capacity)
      } else {
        arrival.value_with_drive(stop.direct, held)
      }
  }

  refilling = arrival.with_drive(stop.early.length, capacity)
  var by_held = List<Integer>()
  for held, refills in choices {
    by_held.push(if refills { refilling } else { arrival.with_drive(stop.direct, held) })
  }

  Outlook { by_held, scale: arrival.scale }
}

// The expected length of the whole round in metres, for a driver who follows the plan.
pub fn expected_distance(round: Round, plan: Plan) -> Fraction {
  proved require fits(plan, round)
  claim result.numerator.value() == expected_from(round, plan, 0)[round.capacity]
  claim result.denominator.value() == scale(round, 0)
  claim result.is_valid() by { never_negative(round, plan, 0) }

  var outlook = at_end(round)
  for at, stop in reverse round.stops {
    invariant outlook.scale.value() == scale(round, at)
    invariant outlook.values() == expected_from(round, plan, at)

    arrival = on_arrival(round.capacity, stop, outlook)
    outlook = on_setting_out(round.capacity, stop, plan[at], arrival)
  }

  outlook.metres(round.capacity)
}

// A plan, and its expected distance.
pub data MeasuredPlan { plan: Plan, distance: Fraction }

pub spec fn MeasuredPlan.is_for(self, round: Round) -> Bool {
  fits(@plan, round) and is_scaled(@distance, round, expected_from(round, @plan, 0)[round.capacity])
}

// Whether a fraction is the metres that a scaled distance for the whole round stands for.
pub spec fn is_scaled(metres: Fraction, round: Round, scaled: Int) -> Bool {
  metres.is_valid()
    and metres.numerator.value() == scaled
    and metres.denominator.value() == scale(round, 0)
}
