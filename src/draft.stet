// Checks the lines of the dispatcher's file against each other, and builds the round from them.
import ./mistake { Mistake }
import ./roads { Place, RoadLength, Roads }
import ./round { Chance, Odds, Request, Round, Stop }
import ./tank { Capacity, Drums, max_capacity }

pub data StopLine { place: Place, odds: Odds }
pub data DistanceLine { line: Int, from: Place, to: Place, is_two_way: Bool, length: RoadLength }
pub data RequestLine { line: Int, street: Place?, limit: Chance }  // `protect-all` has no street.

// Whether this line gives the distance in one direction.
spec fn DistanceLine.gives(self, from: Place, to: Place) -> Bool {
  (@from.key == from.key and @to.key == to.key)
    or (@is_two_way and @from.key == to.key and @to.key == from.key)
}

fn RequestLine.covers(self, place: Place) -> Bool {
  street = @street else return true
  street.key == place.key
}

// What the file has said so far.
pub type Draft {
  pub capacity: Capacity? = none,
  pub start: Place? = none,
  pub filling_points: List<Place> = [],
  stops: List<StopLine> = [],
  pub distances: List<DistanceLine> = [],
  requests: List<RequestLine> = [],
  pub refill_up_to: Drums? = none,
}
  // The driver is never sent from a street to the same street.
  claim every at in 1..@stops.size { @stops[at].place.key != @stops[at - 1].place.key }

pub fn Draft.new() -> Draft { Draft {} }

pub fn Draft.add_stop(edit self, take stop: StopLine) {
  if @stops.last() is some(previous) and previous.place.key == stop.place.key {
    fail Mistake { message: "{stop.place.name} is a stop twice in a row" }
  }

  @stops.push(stop)
}

pub fn Draft.add_request(edit self, take request: RequestLine) {
  if @requests.any(earlier => earlier.street?.key == request.street?.key) {
    words = if request.street is some(street) { "protect {street.name}" } else { "protect-all" }
    fail Mistake { message: "`{words}` is given twice" }
  }

  @requests.push(request)
}

// Whether the roads have each line's distance, and no others.
spec fn are_as_listed(roads: Roads, lines: [DistanceLine]) -> Bool {
  every from: Place, to: Place {
    (every line in lines {
      if line.gives(from, to) { roads.given(from, to) == line.length }
    })
      and (roads.given(from, to) is none
        or from.key == to.key
        or any line in lines { line.gives(from, to) })
  }
}

// A name that's only in a distance is refused, since it's probably a misspelling of another.
fn Draft.roads(self) -> Roads {
  claim if succeeds { are_as_listed(result, @distances) }

  var known = Set.of(@filling_points.map(point => point.key))
  for stop in @stops { known.add(stop.place.key) }

  var roads = Roads()
  for done, distance in @distances {
    invariant are_as_listed(roads, @distances[..done])

    {
      for place in [distance.from, distance.to] {
        if not known.has(place.key) {
          fail Mistake { message: "{place.name} isn't a stop or a filling point" }
        }
      }

      roads.add(distance.from, distance.to, distance.length)
      if distance.is_two_way { roads.add(distance.to, distance.from, distance.length) }
    } catch e {
      fail Mistake { ..e, line: distance.line }
    }
  }

  roads
}

// Whether a request has its line's limit, and covers just the stops that the line does.
spec fn is_as_asked(request: Request, line: RequestLine, stops: [StopLine]) -> Bool {
  request.limit == line.limit
    and every at, stop in stops { request.stops.has(at) == line.covers(stop.place) }
}

// Finds the stops that a request covers.
fn resolve(request: RequestLine, stops: [StopLine]) -> Request {
  claim if succeeds { is_as_asked(result, request, stops) }

  var covered = Set<Int>()
  for at, stop in stops {
    if request.covers(stop.place) { covered.add(at) }
  }

  street = request.street else return Request { street: none, stops: covered, limit: request.limit }
  first = stops.first_where(stop => request.covers(stop.place))
    else fail Mistake { message: "{street.name} isn't a stop", line: request.line }
  Request { street: first.place.name, stops: covered, limit: request.limit }
}

// Whether a round has this draft's stops and requests in order, and takes all its distances from
// the roads.
spec fn Draft.describes(self, round: Round, roads: Roads) -> Bool {
  start = @start else return false
  last = @stops.last() else return false
  round.capacity == @capacity
    and round.refill_up_to == (@refill_up_to else max_capacity)
    and round.start == start.name
    and round.home == roads.given(last.place, start)
    and round.requests.size == @requests.size
    and (every at, request in round.requests { is_as_asked(request, @requests[at], @stops) })
    and round.stops.size == @stops.size
    and every at, stop in round.stops {
      is_located(stop, @stops[at], leg_start(start, @stops, at), roads, @filling_points)
    }
}

pub fn Draft.round(self) -> Round {
  claim if succeeds { @roads() returns roads and @describes(result, roads) }

  // No filling point is listed in vain.
  claim if succeeds {
    @roads() returns roads
      and @start is some(start)
      and every point in @filling_points { is_usable(point, start, @stops, roads) }
  }

  capacity = @capacity else fail Mistake { message: "there's no `capacity` line" }
  start = @start else fail Mistake { message: "there's no `start` line" }
  last = @stops.last() else fail Mistake { message: "there's no `stop` line" }
  roads = @roads()
  requests = @requests.map(request => resolve(request, @stops))

  // The order decides which mistake is reported. A distance that the round lacks comes between
  // the two checks of the filling points.
  @check_points_are_mentioned()
  var stops = List<Stop>()
  for at, line in @stops {
    invariant stops.size == at

    stops.push(locate(line, place_before(start, @stops, at), roads, @filling_points))
  }

  home = roads.direct(last.place, start)
  for point in @filling_points { check_usable(point, start, @stops, roads) }

  Round {
    capacity,
    start: start.name,
    stops,
    home,
    requests,
    // No tank holds more, so that rules nothing out.
    refill_up_to: @refill_up_to else max_capacity,
  }
}

// The place that the tanker leaves for stop `at`.
fn place_before(start: Place, stops: [StopLine], at: Size) -> read Place {
  require at < stops.size
  claim identical(result, leg_start(start, stops, at))

  if at == 0 { start } else { stops[at - 1].place }
}

// The same for the claims. They don't call `place_before`, so that a slip there would show.
spec fn leg_start(start: Place, stops: [StopLine], at: Int) -> Place {
  require 0 <= at < stops.size

  if at == 0 { start } else { stops[at - 1].place }
}

// Whether a stop has its line's odds, the given distance, and the best filling point for each
// drive.
spec fn is_located(
  stop: Stop,
  line: StopLine,
  previous: Place,
  roads: Roads,
  points: [Place],
) -> Bool {
  stop.name == line.place.name
    and stop.odds == line.odds
    and stop.direct == roads.given(previous, line.place)
    and roads.is_shortest(stop.early, previous, line.place, points)
    and roads.is_shortest(stop.emergency, line.place, line.place, points)
}

// Looks up the distances that a stop needs.
fn locate(stop: StopLine, previous: Place, roads: Roads, points: [Place]) -> Stop {
  claim if succeeds { is_located(result, stop, previous, roads, points) }

  // A stop is refused only for a distance that it can't do without.
  claim succeeds
    == (roads.given(previous, stop.place) is not none
      and (any point in points { roads.by_way_of(point, previous, stop.place) is not none })
      and (any point in points { roads.by_way_of(point, stop.place, stop.place) is not none }))

  name = stop.place.name
  direct = roads.direct(previous, stop.place)
  emergency = roads.shortest_refill(stop.place, stop.place, points)
    else fail Mistake { message: "no filling point has distances both from and to {name}" }
  early = roads.shortest_refill(previous, stop.place, points) else fail Mistake {
    message: "no filling point has distances both from {previous.name} and to {name}",
  }

  Stop { name, odds: stop.odds, direct, early, emergency }
}

// Whether a point has both distances for some refill: on the way to a stop, or from a stop and
// back.
spec fn is_usable(point: Place, start: Place, stops: [StopLine], roads: Roads) -> Bool {
  any at, stop in stops {
    roads.by_way_of(point, leg_start(start, stops, at), stop.place) is not none
      or roads.by_way_of(point, stop.place, stop.place) is not none
  }
}

// Refuses a filling point that no refill can use. It has its turn after the distances that the
// round needs, since a missing one of those is the clearer thing to report.
fn check_usable(point: Place, start: Place, stops: [StopLine], roads: Roads) {
  claim succeeds == is_usable(point, start, stops, roads)

  for at, stop in stops {
    if roads.has_way_by(point, place_before(start, stops, at), stop.place)
        or roads.has_way_by(point, stop.place, stop.place) {
      return
    }
  }

  fail Mistake {
    message: "the filling point {point.name} doesn't have both distances for any refill",
  }
}

// Refuses a filling point that's in no `stop` or `distance` line. `check_usable` would refuse it
// too, so this is here only for its message and its turn, which both have to stay. Such a name is
// probably misspelled, and that's reported ahead of any distance that the round then lacks.
fn Draft.check_points_are_mentioned(self) {
  var named = Set.of(@stops.map(stop => stop.place.key))
  for distance in @distances {
    named.add(distance.from.key)
    named.add(distance.to.key)
  }

  if @filling_points.first_where(point => not named.has(point.key)) is some(point) {
    fail Mistake {
      message: "the filling point {point.name} isn't a stop, and no distance is given to or from it",
    }
  }
}
