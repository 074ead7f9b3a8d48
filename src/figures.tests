import ./model { ratio }

test "a distance is rounded to the nearest metre" {
  expect distance(ratio(0, 7), :rounded) == "0.000 km"
  expect distance(ratio(1, 2), :rounded) == "0.001 km"
  expect distance(ratio(37_000, 3), :rounded) == "12.333 km"
  expect distance(ratio(19_999, 2), :rounded) == "10.000 km"
}

test "a difference is rounded like a distance, but never to nothing" {
  expect difference(ratio(0, 7), :rounded) == "0.000 km"
  expect difference(ratio(499, 1000), :rounded) == "<0.001 km"
  expect difference(ratio(1, 2), :rounded) == "0.001 km"
  expect difference(ratio(0, 7), :exact) == "0 km"
  expect difference(ratio(1, 4), :exact) == "1/4000 km"
}

test "a chance is rounded to a tenth of a percent, but never to 0% or 100%" {
  expect chance(ratio(0, 9), :rounded) == "0%"
  expect chance(ratio(1, 2001), :rounded) == "<0.1%"
  expect chance(ratio(1, 2000), :rounded) == "0.1%"
  expect chance(ratio(2, 3), :rounded) == "66.7%"
  expect chance(ratio(1999, 2000), :rounded) == ">99.9%"
  expect chance(ratio(9, 9), :rounded) == "100%"
}

test "exact figures are in lowest terms" {
  expect distance(ratio(74_000, 6), :exact) == "37/3 km"
  expect distance(ratio(8000, 4), :exact) == "2 km"
  expect chance(ratio(0, 8), :exact) == "0"
  expect chance(ratio(6, 8), :exact) == "3/4"
  expect chance(ratio(8, 8), :exact) == "1"
}

test "figures that outgrow an Int keep every digit" {
  huge = Integer.from_int(10).pow(30)
  one = Integer.from_int(1)
  expect distance(Fraction { numerator: huge.add_int(7), denominator: one }, :rounded)
    == "1{"0".repeat(27)}.007 km"
  expect chance(Fraction { numerator: one, denominator: huge }, :rounded) == "<0.1%"
  expect chance(Fraction { numerator: one, denominator: huge }, :exact) == "1/1{"0".repeat(30)}"
  expect chance(Fraction { numerator: huge.sub_int(1), denominator: huge }, :rounded) == ">99.9%"
}
