// Small rounds for tests, and a slow model that drives them one day and one drum at a time. It
// shares no logic with the planner.
import big { Integer }
import ./fraction { Fraction }
import ./round { Chance, Demand, Odds, Plan, Refill, Request, Round, Stop }
import ./tank { max_capacity }

type Length = Int where 0 <= it <= 9
type Amount = Int where 0 <= it <= 9
type Weight = Int where 0 <= it <= 4
type SmallCapacity = Int where 1 <= it <= 4

// The three lengths are unrelated, so going by a filling point may even be the shorter way.
pub data StopSketch {
  demands: [(Amount, Weight); 2],
  one_more_demand: Amount,  // This has a weight of 1, so that the total isn't 0.
  direct: Length,
  early: Length,
  emergency: Length,
}

type StopSketches = List<StopSketch> where it.size <= 4
type UpTo = Int where 0 <= it <= 4
pub data Sketch { capacity: SmallCapacity, stops: StopSketches, home: Length, refill_up_to: UpTo? }

type Sixths = Int where 0 <= it <= 6
pub data RequestSketch { covers: [Bool; 4], limit: Sixths }
pub type RequestSketches = List<RequestSketch> where it.size <= 4

pub fn Sketch.round(self, requests: [RequestSketch] = []) -> Round {
  stops = @stops.map(
    stop => stop_with(
      [stop.demands[0], stop.demands[1], (stop.one_more_demand, 1)],
      stop.direct,
      stop.early,
      stop.emergency,
    )
  )

  positions = List.filled_by(stops.size, at => at)
  Round {
    ..round_with(@capacity, stops, @home),
    requests: requests.map(request => {
      request_for(positions.filter(at => request.covers[at]), request.limit, 6)
    }),
    refill_up_to: @refill_up_to else max_capacity,
  }
}

pub fn request_for(stops: [Int], times: Int, out_of: Int) -> Request {
  Request { street: "Street", stops: Set.of(stops), limit: Chance { times, out_of } }
}

// Each demand is a number of drums and its weight.
pub fn stop_with(demands: [(Int, Int)], direct: Int, early: Int, emergency: Int) -> Stop {
  Stop {
    name: "Street",
    odds: Odds {
      demands: demands.map(((drums, weight)) => Demand { drums, weight }),
      total: demands.sum(((_, weight)) => weight),
    },
    direct,
    early: Refill { point: "Depot", length: early },
    emergency: Refill { point: "Depot", length: emergency },
  }
}

pub fn round_with(capacity: Int, stops: [Stop], home: Int) -> Round {
  Round { capacity, start: "Depot", stops, home }
}

// The plan whose choices are the bits of a number.
pub fn numbered_plan(round: Round, number: u32) -> Plan {
  width = round.capacity + 1
  List.filled_by(round.stops.size, at => {
    List.filled_by(width, held => ((number >> (at * width + held)) & 1) == 1)
  })
}

// One way that the day could go. `waited` has a stop's position for each emergency trip from it.
pub data Day { weight: Int, held: Int, metres: Int, waited: List<Int> = [] }

pub fn every_day(round: Round, plan: Plan) -> List<Day> {
  var days: List<Day> = [Day { weight: 1, held: round.capacity, metres: 0 }]
  for at, stop in round.stops {
    days = days.flat_map(so_far => stop.odds.demands.map(demand => {
      var day = so_far
      day.weight *= demand.weight
      if plan[at][day.held] {
        day.metres += stop.early.length
        day.held = round.capacity
      } else {
        day.metres += stop.direct
      }

      for _ in 0..demand.drums {
        if day.held == 0 {
          day.waited.push(at)
          day.metres += stop.emergency.length
          day.held = round.capacity
        }

        day.held -= 1
      }

      day
    }))
  }

  for edit day in days { day.metres += round.home }
  days
}

// The chance that a stop wants more than an amount.
pub fn risk(stop: Stop, amount: Int) -> Fraction {
  met = stop.odds.demands.filter(demand => demand.drums <= amount)
  ratio(stop.odds.total - met.sum(demand => demand.weight), stop.odds.total)
}

pub fn may_go_straight(round: Round, requests: [Request], at: Int, held: Int) -> Bool {
  straight = risk(round.stops[at], held)
  requests.filter(request => request.stops.has(at)).all(request => {
    compare(straight, ratio(request.limit.times, request.limit.out_of)) <= 0
      or compare(straight, risk(round.stops[at], round.capacity)) <= 0
  })
}

// Whether the dispatcher lets the card say REFILL. It has one line for the start, with a full tank.
pub fn may_refill(round: Round, at: Int, held: Int) -> Bool {
  if at == 0 and held < round.capacity { return true }
  held <= round.refill_up_to
}

// All that a driver can set out for stop `at` with, on any day and wherever he chooses to refill.
pub fn possible_before(round: Round, at: Int) -> Set<Int> {
  so_far = Round { ..round, stops: round.stops[..at] }
  var amounts = Set<Int>()
  for legs in 0..1 << at {
    plan = List.filled_by(at, leg => List.filled(round.capacity + 1, ((legs >> leg) & 1) == 1))
    for day in every_day(so_far, plan) {
      if day.weight > 0 { amounts.add(day.held) }
    }
  }

  amounts
}

// Whether the requests and `refill-up-to` leave the driver something to do, whatever he can have
// left.
pub fn leaves_a_choice(round: Round, requests: [Request]) -> Bool {
  for at in 0..round.stops.size {
    for held in possible_before(round, at) {
      if not may_refill(round, at, held) and not may_go_straight(round, requests, at, held) {
        return false
      }
    }
  }

  true
}

pub fn average(days: [Day], measure: fn(Day) -> Int) -> Fraction {
  ratio(days.sum(day => day.weight * measure(day)), days.sum(day => day.weight))
}

// The share of the days on which stop `at` waits, for one trip or several.
pub fn chance_of_waiting(days: [Day], at: Int) -> Fraction {
  average(days, day => if day.waited.has(at) { 1 } else { 0 })
}

pub fn ratio(numerator: Int, denominator: Int) -> Fraction {
  Fraction { numerator: Integer.from_int(numerator), denominator: Integer.from_int(denominator) }
}

// Returns -1, 0 or 1, as `a` is less than, equal to or more than `b`.
pub fn compare(a: Fraction, b: Fraction) -> Int {
  a.numerator.mul(b.denominator).compare(b.numerator.mul(a.denominator))
}
