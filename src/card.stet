// The driver's card: what to do after each street, by the drums that are left.
import unicode
import ./round { Plan, Round, Stop, fits }

// A run of amounts that share one choice. It includes both its ends.
data Band { low: Size, high: Size, refills: Bool }

fn bands(choices: [Bool]) -> List<Band> {
  require choices.size > 0

  // The bands follow each other with no gap or overlap, from an empty tank to a full one.
  claim tile(result, choices)

  var found = List<Band>(), low = 0
  for held in 1..choices.size {
    // The amounts below `low` are in finished bands.
    invariant 0 <= low < held and tile(found, choices[..low])

    // Those from `low` on share one choice.
    invariant every same in low..held { choices[same] == choices[low] }

    if choices[held] != choices[low] {
      found.push(Band { low, high: held - 1, refills: choices[low] })
      low = held
    }
  }

  found.push(Band { low, high: choices.size - 1, refills: choices[low] })
  found
}

// Whether each amount is in exactly one band, and that band has its choice.
spec fn tile(runs: [Band], choices: [Bool]) -> Bool {
  last = runs.last() else return choices.is_empty()
  last.low <= last.high
    and last.high == choices.size - 1
    and (every held in last.low..=last.high { choices[held] == last.refills })
    and tile(runs[..runs.size - 1], choices[..last.low])
}

pub fn text(round: Round, plan: Plan) -> Text {
  proved require fits(plan, round)
  require round.stops.size > 0

  var card = "DRIVER'S CARD\n\n"
  card.add("Start at {round.start} with a full tank of {drums(round.capacity)}.\n")
  card.add("{instruction(plan[0][round.capacity], round.stops[0])}\n")

  for at, stop in round.stops {
    card.add("\n{at + 1}. {stop.name}\n")
    point = stop.emergency.point
    card.add("   If you run dry before the street is served, refill at {point} and come back.\n")
    if round.stops.get(at + 1) is some(next) {
      rows: List<List<Text>> = bands(plan[at + 1])
        .map(band => { ["{amounts(band)} left:", instruction(band.refills, next)] })

      for line in unicode.format_table(rows, []).lines() { card.add("   {line}\n") }
    } else {
      card.add("   When the street is served, return to {round.start}.\n")
    }
  }

  card
}

fn instruction(refills: Bool, next: Stop) -> Text {
  if refills {
    "REFILL at {next.early.point}, then go to {next.name}."
  } else {
    "Go straight to {next.name}."
  }
}

fn amounts(band: Band) -> Text {
  if band.low == band.high { drums(band.low) } else { "{band.low} to {band.high} drums" }
}

fn drums(count: Int) -> Text {
  if count == 1 { "1 drum" } else { "{count} drums" }
}
