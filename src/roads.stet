// The dispatcher's distances, and the choice of a filling point. Distances are used as they're
// given: none is worked out from the others.
import unicode
import ./mistake { Mistake }
import ./round { Metres, Refill }

// Any two of these add up to a number of Metres.
pub type RoadLength = Metres where it <= 1 << 55

// Two places are the same if their keys are, so that capitals don't matter.
pub type Place { pub readonly name: Text, pub readonly key: Text }

pub fn Place.new(name: Str) -> Place { Place { name, key: unicode.name_key(name) } }

pub type Roads { lengths: Map<(Text, Text), RoadLength> = Map() }

pub fn Roads.new() -> Roads { Roads {} }

// Records the distance in one direction.
pub fn Roads.add(edit self, from: Place, to: Place, length: RoadLength) {
  if from.key == to.key {
    fail Mistake { message: "a distance needs two different places" }
  }

  if @lengths.has((from.key, to.key)) {
    fail Mistake { message: "the distance from {from.name} to {to.name} is given twice" }
  }

  @lengths[(from.key, to.key)] = length
}

fn Roads.length(self, from: Place, to: Place) -> RoadLength? {
  if from.key == to.key { 0 } else { @lengths.get((from.key, to.key)) }
}

pub fn Roads.direct(self, from: Place, to: Place) -> Metres {
  @length(from, to)
    else fail Mistake { message: "no distance is given from {from.name} to {to.name}" }
}

// The shortest drive from one place to another by way of a filling point, among those whose two
// distances are given. On a tie, it's the one that's listed first.
pub fn Roads.shortest_refill(self, from: Place, to: Place, points: [Place]) -> Refill? {
  refills = points.filter_map(point => {
    Refill { point: point.name, length: (try @length(from, point)) + (try @length(point, to)) }
  })

  refills.min_by(refill => refill.length)
}
