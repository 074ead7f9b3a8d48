import ./model { Sketch, numbered_plan, round_with, stop_with }
import ./round { Refill }

test "the card names the right street and filling point for each step" {
  plain = stop_with([(1, 1)], 1, 1, 1)
  first = Stop { ..plain, name: "Luz", emergency: Refill { point: "Well", length: 1 } }
  second = Stop { ..plain, name: "Adyar", early: Refill { point: "Lake", length: 1 } }
  plan: Plan = [[true, true, true, false], [true, false, true, true]]
  expect text(round_with(3, [first, second], 1), plan) == """
    DRIVER'S CARD

    Start at Depot with a full tank of 3 drums.
    Go straight to Luz.

    1. Luz
       If you run dry here, refill at Well and come back.
       0 drums left:       REFILL at Lake, then go to Adyar.
       1 drum left:        Go straight to Adyar.
       2 to 3 drums left:  REFILL at Lake, then go to Adyar.

    2. Adyar
       If you run dry here, refill at Depot and come back.
       When the street is served, return to Depot.

    """
}

// For each line in one part of the card that covers this amount, whether it says to refill.
fn read_choices(part: Str, held: Int) -> List<Bool> {
  part.lines().filter_map(line => {
    if not line.contains(" left:") { return none }
    numbers = line.words().filter_map(word => word.to_int())
    if numbers[0] <= held <= numbers[numbers.size - 1] { line.contains("REFILL") } else { none }
  })
}

test "a driver finds one instruction for each amount, and it's the plan's" (
  sketch: Sketch,
  number: u32,
) {
  round = sketch.round()
  if round.stops.is_empty() { return }  // A file with no stops is refused.

  plan = numbered_plan(round, number)
  parts = text(round, plan).split_text("\n\n").list()
  expect parts[1].contains("REFILL") == plan[0][round.capacity]
  for at in 1..round.stops.size {
    for held, refills in plan[at] { expect read_choices(parts[at + 1], held) == [refills] }
  }
}
