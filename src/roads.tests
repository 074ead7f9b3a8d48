fn roads_of(lengths: [(Str, Str, Int)]) -> Roads {
  var roads = Roads()
  for (from, to, length) in lengths { roads.add(Place(from), Place(to), length) }
  roads
}

fn refill(roads: Roads, from: Str, to: Str) -> Refill? {
  roads.shortest_refill(Place(from), Place(to), [Place("Lake"), Place("Well")])
}

test "a distance is for one direction, and capitals don't matter" {
  roads = roads_of([("Luz", "Adyar", 7)])
  expect roads.direct(Place("LUZ"), Place("adyar")) == 7
  expect roads.direct(Place("Luz"), Place("Luz")) == 0
  expect roads.direct(Place("Adyar"), Place("Luz")) fails Mistake {
    message: "no distance is given from Adyar to Luz",
    ..,
  }
}

test "a distance can't be given twice, or from a place to itself" {
  expect roads_of([("A", "B", 1), ("a", "b", 1)]) fails Mistake {
    message: "the distance from a to b is given twice",
    ..,
  }

  expect roads_of([("A", "a", 1)]) fails Mistake {
    message: "a distance needs two different places",
    ..,
  }
}

test "the filling point on the way needn't be the nearest one" {
  roads = roads_of([
    ("A", "Lake", 2),
    ("Lake", "A", 3),
    ("Lake", "B", 9),
    ("A", "Well", 4),
    ("Well", "A", 4),
    ("Well", "B", 1),
  ])

  expect refill(roads, "A", "A") == Refill { point: "Lake", length: 5 }
  expect refill(roads, "A", "B") == Refill { point: "Well", length: 5 }
}

test "a filling point is only used if both its distances are given" {
  roads = roads_of([("A", "Lake", 1), ("A", "Well", 8), ("Well", "B", 8)])
  expect refill(roads, "A", "B") == Refill { point: "Well", length: 16 }
  expect refill(roads, "A", "A") is none
}

test "a tie goes to the first filling point, even at the greatest lengths" {
  most = 1 << 55
  roads =
    roads_of([("A", "Well", most), ("Well", "B", most), ("A", "Lake", most), ("Lake", "B", most)])
  expect refill(roads, "A", "B") == Refill { point: "Lake", length: 2 * most }
}
