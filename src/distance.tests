import ./model { Sketch, average, compare, every_day, numbered_plan, ratio, round_with, stop_with }
import ./round { refill_when_empty }

test "two streets, worked by hand" {
  first = stop_with([(1, 1), (2, 1)], 10, 10, 20)
  second = stop_with([(1, 1), (2, 3)], 5, 12, 14)
  round = round_with(2, [first, second], 7)

  // Half the time the tank is empty after the first street, and the driver refills on the way: 12.
  // Otherwise it's 5, and an emergency trip of 14 three times in four: 15.5. The ends add 10 and 7.
  expect compare(expected_distance(round, refill_when_empty(round)), ratio(3075, 100)) == 0
}

test "any plan's expected distance is the average over every possible day" (
  sketch: Sketch,
  number: u32,
) {
  round = sketch.round()
  plan = numbered_plan(round, number)
  expect expected_distance(round, plan) == average(every_day(round, plan), day => day.metres)
}

test "a long round stays exact, though its denominator has 200 digits" {
  // Every street takes a whole tank or two, so each after the first starts with a refill.
  stop = stop_with([(1, 99), (2, 1)], 3, 5, 7)
  round = round_with(1, List.filled(100, stop), 0)
  expect compare(expected_distance(round, refill_when_empty(round)), ratio(3 + 99 * 5 + 7, 1)) == 0
}
