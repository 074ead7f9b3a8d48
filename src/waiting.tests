import ./model {
  Sketch, chance_of_waiting, compare, every_day, numbered_plan, ratio, round_with, stop_with,
}
import ./round { refill_when_empty }

test "two streets, worked by hand" {
  first = stop_with([(1, 1), (2, 1)], 10, 10, 20)
  second = stop_with([(1, 1), (2, 3)], 5, 12, 14)
  round = round_with(2, [first, second], 7)

  // The second waits if the first took 1 drum, and it then wants 2.
  expect chances(round, refill_when_empty(round)) == [ratio(0, 2), ratio(3, 8)]
}

test "a street that wants more than a tank always waits, and counts once" {
  round = round_with(2, [stop_with([(3, 1), (9, 1)], 1, 1, 2)], 1)
  expect chances(round, refill_when_empty(round)) == [ratio(2, 2)]
}

test "each chance is the share of all possible days on which that street waits" (
  sketch: Sketch,
  number: u32,
) {
  round = sketch.round()
  plan = numbered_plan(round, number)
  days = every_day(round, plan)
  for at, chance in chances(round, plan) {
    expect not chance.denominator.is_zero()
    expect compare(chance, chance_of_waiting(days, at)) == 0
  }
}
