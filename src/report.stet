// All that the command prints for a round.
import unicode
import ./advice { is_shortest }
import ./card
import ./distance { MeasuredPlan }
import ./figures { Style }
import ./granting { Verdict, is_advised }
import ./protection
import ./round { Demand, Plan, Round, fits, refill_when_empty }
import ./waiting

pub fn text(round: Round, style: Style) -> Text {
  // The card is written from the advised plan, and no other.
  claim before card.text(_, plan) { is_advised(plan, round) }

  // Whatever is requested, no driver is sent for water with more left than the dispatcher allows.
  claim before card.text(_, plan) {
    every at, choices in plan {
      every held, refills in choices {
        if refills and (at > 0 or held == round.capacity) { held <= round.refill_up_to }
      }
    }
  }

  decision = granting.decide(round)
  has_requests = not round.requests.is_empty()
  var columns: List<Column> = [column("With this card", round, decision.advised, style)]
  if has_requests {
    columns.push(column("Without protection", round, decision.unprotected, style))
  }

  columns.push(column("Refilling only when empty", round, decision.usual, style))

  var report = "{card.text(round, decision.advised.plan)}\n{comparison(round, columns)}"
  if has_requests {
    report.add("\n{protection_section(round, decision.verdicts, style)}")
  }

  report
}

// One plan's figures, as they're printed.
data Column { heading: Text, distance: Text, waits: List<Text> }

// Whether a heading is true of a plan.
spec fn describes(heading: Str, plan: Plan, round: Round) -> Bool {
  match heading {
    "With this card" => is_advised(plan, round)
    "Without protection" => is_shortest(plan, round, [])
    "Refilling only when empty" => plan == refill_when_empty(round)
    else => false
  }
}

fn column(heading: Str, round: Round, measured: MeasuredPlan, style: Style) -> Column {
  // A plan's figures can't be put under another plan's heading.
  proved require measured.is_for(round) and describes(heading, measured.plan, round)

  Column {
    heading,
    distance: figures.distance(measured.distance, style),
    waits: waits_column(round, measured.plan, style),
  }
}

fn comparison(round: Round, columns: [Column]) -> Text {
  var rows: List<List<Text>> = [
    ["WHAT TO EXPECT"] + columns.map(each => each.heading),
    [],
    ["Expected distance"] + columns.map(each => each.distance),
    [],
    ["Chance of waiting for a refill"],
  ]

  for at, stop in round.stops {
    rows.push(["{at + 1}. {stop.name}"] + columns.map(each => each.waits[at]))
  }

  unicode.format_table(rows, [:left, :right, :right, :right])
}

// Each street's chance of waiting under one plan, as it's printed.
fn waits_column(round: Round, plan: Plan, style: Style) -> List<Text> {
  proved require fits(plan, round)
  claim result.size == round.stops.size

  // A street that might wait is never shown as 0%, nor one that might be spared as 100%.
  claim every day: List<Demand> {
    if waiting.can_happen(day, round) {
      every street, figure in result {
        if waiting.waits_on(day, round, plan, street) {
          figures.reads_above_zero(figure)
        } else {
          style == :exact or figure != "100%"
        }
      }
    }
  }

  waiting.chances(round, plan).map(chance => figures.chance(chance, style))
}

// What became of each request, and what it costs.
fn protection_section(round: Round, verdicts: [Verdict], style: Style) -> Text {
  proved require every position, verdict in verdicts { verdict.is_for(round, position) }

  var section = "PROTECTION\n"
  for position, request in round.requests {
    street = request.street else "Every street"
    match verdicts[position] {
      :granted(added) => {
        section.add("{street}: granted, adds {figures.difference(added, style)}.\n")
        for at, stop in round.stops {
          if request.stops.has(at)
              and protection.is_over_limit(request.limit, stop.odds, round.capacity) {
            section.add("   {at + 1}. {stop.name} is over the limit even with a full tank.\n")
          }
        }
      }
      :too_long(excess) => {
        figure = figures.difference(excess, style)
        section.add("{street}: NOT GRANTED, {figure} longer than refilling only when empty.\n")
      }
      :ruled_out(needed) =>
        section.add("{street}: NOT GRANTED, needs refill-up-to {needed} or more.\n")
    }
  }

  section
}
