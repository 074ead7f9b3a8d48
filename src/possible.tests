import ./model { Sketch, possible_before, round_with, stop_with }

fn marked(amounts: [Bool]) -> List<Int> {
  List.filled_by(amounts.size, held => held).filter(held => amounts[held])
}

test "an amount is possible after a refill or none, or an emergency trip, but not at no chance" {
  // The second street is reached with 4 or 10. With 4, it leaves 1, or 9 after a trip.
  demands: [List<(Int, Int)>] = [[(6, 1)], [(2, 0), (3, 1), (5, 1)], [(1, 1)]]
  round = round_with(10, demands.map(each => stop_with(each, 1, 1, 1)), 1)
  expect possible_amounts(round).map(amounts => marked(amounts)) == [[10], [4], [1, 5, 7, 9]]
}

test "an amount is possible just if some day and some plan leave it" (sketch: Sketch) {
  round = sketch.round()
  for at, amounts in possible_amounts(round) {
    expect Set.of(marked(amounts)) == possible_before(round, at)
  }
}
