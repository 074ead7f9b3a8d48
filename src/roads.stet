// The dispatcher's distances, and the choice of a filling point. Distances are used as they're
// given: none is worked out from the others.
import printf
import unicode
import ./mistake { Mistake }
import ./round { Metres, Refill }

// Any two of these add up to a number of Metres.
pub type RoadLength = Metres where it <= 1 << 55

// Two places are the same if their keys are, so that capitals and invisible characters don't
// matter.
pub type Place { pub readonly name: Text, pub readonly key: Text }

// Names are printed to a terminal, so control characters and direction marks are replaced. The key
// has to drop its invisible characters before that, or a direction mark would become visible.
pub fn Place.new(typed: Str) -> Place {
  Place {
    name: printf.replace_control_chars(typed),
    key: unicode.name_key(printf.replace_control_chars(without_invisibles(typed))),
  }
}

// It also drops any extra spaces that they leave.
fn without_invisibles(name: Str) -> Text {
  unicode.split_where(name, unicode.is_default_ignorable).join("").words().list().join(" ")
}

pub type Roads { lengths: Map<(Text, Text), RoadLength> = Map() }

pub fn Roads.new() -> Roads {
  claim every from: Place, to: Place { (result.given(from, to) is none) == (from.key != to.key) }

  Roads {}
}

// The distance that was given for one direction, if any. A place is 0 from itself.
pub spec fn Roads.given(self, from: Place, to: Place) -> Int? {
  if from.key == to.key { return 0 }
  length = @lengths.get((from.key, to.key)) else return none
  length
}

// The length of a drive by way of a filling point, if both its distances were given.
pub spec fn Roads.by_way_of(self, point: Place, from: Place, to: Place) -> Int? {
  there = @given(from, point) else return none
  onward = @given(point, to) else return none
  there + onward
}

// Whether a refill is at one of the points, none of them is shorter, and none before it is as
// short.
pub spec fn Roads.is_shortest(
  self,
  refill: Refill,
  from: Place,
  to: Place,
  points: [Place],
) -> Bool {
  any picked, point in points {
    point.name == refill.point
      and @by_way_of(point, from, to) == refill.length
      and every at, other in points {
        if @by_way_of(other, from, to) is some(length) {
          if at < picked { refill.length < length } else { refill.length <= length }
        }
      }
  }
}

// Records the distance in one direction.
pub fn Roads.add(edit self, from: Place, to: Place, length: RoadLength) {
  claim fails == ((old self).given(from, to) is not none)
  claim every a: Place, b: Place {
    @given(a, b)
      == if succeeds and a.key == from.key and b.key == to.key {
        length
      } else {
        (old self).given(a, b)
      }
  }

  if from.key == to.key {
    fail Mistake { message: "a distance needs two different places" }
  }

  if @lengths.has((from.key, to.key)) {
    fail Mistake { message: "the distance from {from.name} to {to.name} is given twice" }
  }

  @lengths[(from.key, to.key)] = length
}

fn Roads.length(self, from: Place, to: Place) -> RoadLength? {
  if from.key == to.key { 0 } else { @lengths.get((from.key, to.key)) }
}

pub fn Roads.direct(self, from: Place, to: Place) -> Metres {
  claim if @given(from, to) is some(length) { succeeds and result == length } else { fails }

  @length(from, to)
    else fail Mistake { message: "no distance is given from {from.name} to {to.name}" }
}

pub fn Roads.has_way_by(self, point: Place, from: Place, to: Place) -> Bool {
  claim result == (@by_way_of(point, from, to) is not none)

  @length(from, point) is not none and @length(point, to) is not none
}

// The shortest drive from one place to another by way of a filling point, among those whose two
// distances are given. On a tie, it's the one that's listed first.
pub fn Roads.shortest_refill(self, from: Place, to: Place, points: [Place]) -> Refill? {
  claim if result is some(refill) { @is_shortest(refill, from, to, points) }
  claim (result is none) == every point in points { @by_way_of(point, from, to) is none }

  var best: Refill? = none
  for at, point in points {
    invariant if best is some(refill) { @is_shortest(refill, from, to, points[..at]) }
    invariant (best is none) == every other in points[..at] { @by_way_of(other, from, to) is none }

    there = @length(from, point) else continue
    onward = @length(point, to) else continue
    if best is some(refill) and refill.length <= there + onward { continue }
    best = Refill { point: point.name, length: there + onward }
  }

  best
}
