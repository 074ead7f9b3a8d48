// All that the command prints for a round.
import unicode
import ./advice
import ./card
import ./distance { expected_distance }
import ./figures { Style }
import ./round { Plan, Round, fits, refill_when_empty }
import ./waiting

pub fn text(round: Round, style: Style) -> Text {
  advised = advice.advise(round)
  "{card.text(round, advised)}\n{comparison(round, advised, style)}"
}

// The advised plan's figures, beside those of refilling only when empty.
fn comparison(round: Round, advised: Plan, style: Style) -> Text {
  proved require fits(advised, round)

  usual = refill_when_empty(round)
  var rows: List<List<Text>> = [
    ["WHAT TO EXPECT", "With this card", "Refilling only when empty"],
    [],
    [
      "Expected distance",
      figures.distance(expected_distance(round, advised), style),
      figures.distance(expected_distance(round, usual), style),
    ],
    [],
    ["Chance of waiting for a refill"],
  ]

  advised_waits = waiting.chances(round, advised)
  usual_waits = waiting.chances(round, usual)
  for at, stop in round.stops {
    rows.push([
      "{at + 1}. {stop.name}",
      figures.chance(advised_waits[at], style),
      figures.chance(usual_waits[at], style),
    ])
  }

  unicode.format_table(rows, [:left, :right, :right])
}
