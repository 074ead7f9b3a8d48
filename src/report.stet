// All that the command prints for a round.
import unicode
import ./advice
import ./card
import ./distance { expected_distance }
import ./figures { Style }
import ./round { Demand, Plan, Round, fits, refill_when_empty }
import ./waiting

pub fn text(round: Round, style: Style) -> Text {
  advised = advice.advise(round, []).plan
  "{card.text(round, advised)}\n{comparison(round, advised, style)}"
}

// The advised plan's figures, beside those of refilling only when empty.
fn comparison(round: Round, advised: Plan, style: Style) -> Text {
  proved require fits(advised, round)

  usual = refill_when_empty(round)
  var rows: List<List<Text>> = [
    ["WHAT TO EXPECT", "With this card", "Refilling only when empty"],
    [],
    [
      "Expected distance",
      figures.distance(expected_distance(round, advised), style),
      figures.distance(expected_distance(round, usual), style),
    ],
    [],
    ["Chance of waiting for a refill"],
  ]

  advised_waits = waits_column(round, advised, style)
  usual_waits = waits_column(round, usual, style)
  for at, stop in round.stops {
    rows.push(["{at + 1}. {stop.name}", advised_waits[at], usual_waits[at]])
  }

  unicode.format_table(rows, [:left, :right, :right])
}

// Each street's chance of waiting under one plan, as it's printed.
fn waits_column(round: Round, plan: Plan, style: Style) -> List<Text> {
  proved require fits(plan, round)
  claim result.size == round.stops.size

  // A street that might wait is never shown as 0%, nor one that might be spared as 100%.
  claim every day: List<Demand> {
    if waiting.can_happen(day, round) {
      every street, figure in result {
        if waiting.waits_on(day, round, plan, street) {
          figures.reads_above_zero(figure)
        } else {
          style == :exact or figure != "100%"
        }
      }
    }
  }

  waiting.chances(round, plan).map(chance => figures.chance(chance, style))
}
