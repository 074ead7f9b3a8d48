// Writes all that the command should print for a round, from just the parts that vary. So a test
// checks the whole output, and spells out only what it's about. It shares no code with the program.

// One plan's column in the table: its expected distance, and each street's chance of waiting.
pub data Figures { distance: Text, waits: List<Text> }

pub fn Figures.new(distance: Str, waits: [Str]) -> Figures {
  Figures { distance, waits: waits.map(wait => "{wait}") }
}

// The round starts at Depot.
pub data Printout {
  capacity: Int,
  streets: List<Text>,
  points: List<Text>,  // for each street, where to refill on running dry there or on leaving it
  first_refill: Text? = none,  // where to refill on the way to the first street, if anywhere

  // After each street but the last, the card says REFILL with fewer drums left than this, and
  // otherwise to go straight.
  refills_below: List<Int>,

  with_card: Figures,
  unprotected: Figures? = none,
  when_empty: Figures,
  protection: List<Text> = [],  // the lines under that heading
}

pub fn Printout.text(self) -> Text {
  var parts: List<List<Text>> = [["DRIVER'S CARD"], @opening()]
  for at in 0..@streets.size { parts.push(@street_part(at)) }
  parts.append(@comparison())
  if not @protection.is_empty() { parts.push(["PROTECTION"] + @protection) }
  parts.map(lines => lines.join("\n") + "\n").join("\n")
}

fn Printout.opening(self) -> List<Text> {
  ["Start at Depot with a full tank of {drums(@capacity)}.", order(@first_refill, @streets[0])]
}

fn Printout.street_part(self, at: Int) -> List<Text> {
  point = @points[at]
  var lines: List<Text> = [
    "{at + 1}. {@streets[at]}",
    "   If you run dry before the street is served, refill at {point} and come back.",
  ]

  next = @streets.get(at + 1) else return lines + ["   When the street is served, return to Depot."]
  least_straight = @refills_below[at]
  var rows = List<(Text, Text)>()
  if least_straight > 0 {
    rows.push((amounts_left(0, least_straight - 1), order(point, next)))
  }

  rows.push((amounts_left(least_straight, @capacity), order(none, next)))
  width = max(rows[0].0.size, rows[rows.size - 1].0.size)
  for (amounts, words) in rows { lines.push("   {amounts.pad_end(width)}  {words}") }
  lines
}

fn Printout.comparison(self) -> List<List<Text>> {
  var columns: List<(Text, Figures)> = [("With this card", @with_card)]
  if @unprotected is some(figures) { columns.push(("Without protection", figures)) }
  columns.push(("Refilling only when empty", @when_empty))

  // Each column is as wide as its heading.
  waits_heading = "Chance of waiting for a refill"
  width = waits_heading.size
  var headings = "WHAT TO EXPECT".pad_end(width), distances = "Expected distance".pad_end(width)
  var waits = List.filled_by(@streets.size, at => "{at + 1}. {@streets[at]}".pad_end(width))
  for (heading, figures) in columns {
    headings.add("  {heading}")
    distances.add("  {figures.distance.pad_start(heading.size)}")
    for at, wait in figures.waits { waits[at].add("  {wait.pad_start(heading.size)}") }
  }

  [[headings], [distances], [waits_heading] + waits]
}

fn order(refill: Str?, next: Str) -> Text {
  point = refill else return "Go straight to {next}."
  "REFILL at {point}, then go to {next}."
}

fn amounts_left(low: Int, high: Int) -> Text {
  if low == high { "{drums(low)} left:" } else { "{low} to {high} drums left:" }
}

fn drums(count: Int) -> Text {
  if count == 1 { "1 drum" } else { "{count} drums" }
}
