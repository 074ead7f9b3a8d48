import ./model { Sketch, numbered_plan, round_with, stop_with }
import ./round { Refill }

test "the card names the right street and filling point for each step" {
  plain = stop_with([(1, 1)], 1, 1, 1)
  first = Stop { ..plain, name: "Luz", emergency: Refill { point: "Well", length: 1 } }
  second = Stop { ..plain, name: "Adyar", early: Refill { point: "Lake", length: 1 } }
  plan: Plan = [[true, true, true, false], [true, false, true, true]]
  expect text(round_with(3, [first, second], 1), plan) == """
    DRIVER'S CARD

    Start at Depot with a full tank of 3 drums.
    Go straight to Luz.

    1. Luz
       If you run dry before the street is served, refill at Well and come back.
       0 drums left:       REFILL at Lake, then go to Adyar.
       1 drum left:        Go straight to Adyar.
       2 to 3 drums left:  REFILL at Lake, then go to Adyar.

    2. Adyar
       If you run dry before the street is served, refill at Depot and come back.
       When the street is served, return to Depot.

    """
}

// Whether a line's condition is true of a driver at a street that still wants some drums. Each
// phrase has its everyday meaning, whatever the planner meant by it.
fn applies(condition: Str, held: Int, wanted: Int) -> Bool {
  if condition.starts_with("If you run dry") {
    return held == 0 and (wanted > 0 or not condition.contains("before the street is served"))
  }

  if condition == "When the street is served" { return wanted == 0 }

  expect condition.ends_with(" left")
  numbers = condition.words().filter_map(word => word.to_int())
  wanted == 0 and numbers[0] <= held <= numbers[numbers.size - 1]
}

// All that one stop's part of the card tells that driver to do.
fn orders(part: Str, held: Int, wanted: Int) -> List<Text> {
  part.lines()[1..].filter_map(line => {
    (condition, order) = line.trim().cut(if line.contains(":") { ':' } else { ',' })
    if applies(condition, held, wanted) { order?.trim() } else { none }
  })
}

test "a driver who takes the card at its word has just the plan's order, at any moment" (
  sketch: Sketch,
  number: u32,
) {
  round = sketch.round()
  if round.stops.is_empty() { return }  // A file with no stops is refused.

  plan = numbered_plan(round, number)
  parts = text(round, plan).split_text("\n\n").list()
  expect parts.size == 2 + round.stops.size
  expect parts[1].contains("REFILL") == plan[0][round.capacity]
  for at, part in parts[2..] {
    is_last = at + 1 == round.stops.size
    expect part.contains(" left:") != is_last
    for held in 0..=round.capacity {
      // He pours for as long as he can, and only then fetches more.
      expect orders(part, held, wanted: 1)
        == if held == 0 { ["refill at Depot and come back."] } else { [] }

      onward = if is_last {
        "return to Depot."
      } else if plan[at + 1][held] {
        "REFILL at Depot, then go to Street."
      } else {
        "Go straight to Street."
      }

      expect orders(part, held, wanted: 0) == [onward]
    }
  }
}
