import ./round { Chance, Demand, Odds, Refill, Request, Stop }

const sample = """
  # Two streets, and a one-way road home.
  capacity 4
  start Depot
  fill Lake

  stop First St: 1 at 25%, 3 at 75%
  stop Second St: 2 at 100%
  distance Depot <-> First St: 1
  distance First St <-> Second St: 0.5 km
  distance Second St -> Depot: 1.25
  distance Lake <-> First St: 2
  distance Lake <-> Second St: 0.001
  """

fn refusal(text: Str) -> (Int?, Text) {
  _ = parse(text) catch e { return (e.line, e.message) }
  (none, "accepted")
}

// The message for a wrong line that's added to the sample.
fn refusal_of_line(line: Str) -> Text {
  (number, message) = refusal("{sample}\n{line}")
  expect number == 13
  message
}

fn refusal_without(start: Str) -> Text {
  (number, message) = refusal(sample.lines().filter(line => not line.starts_with(start)).join("\n"))
  expect number is none
  message
}

// A copy of the text for each use of a name, with just that use changed.
fn with_one_use_changed(text: Str, name: Str, changed: Str) -> List<Text> {
  pieces = text.split_text(name).list()
  List.filled_by(pieces.size - 1, at => {
    pieces[..at + 1].join(name) + changed + pieces[at + 1..].join(name)
  })
}

test "each stop gets its own distances and filling points" {
  first = Stop {
    name: "First St",
    odds: Odds {
      demands: [Demand { drums: 1, weight: 1 }, Demand { drums: 3, weight: 3 }],
      total: 4,
    },
    direct: 1000,
    early: Refill { point: "Depot", length: 1000 },
    emergency: Refill { point: "Depot", length: 2000 },
  }

  second = Stop {
    name: "Second St",
    odds: Odds { demands: [Demand { drums: 2, weight: 1 }], total: 1 },
    direct: 500,
    early: Refill { point: "Lake", length: 2001 },
    emergency: Refill { point: "Lake", length: 2 },
  }

  expect parse(sample) == Round { capacity: 4, start: "Depot", stops: [first, second], home: 1250 }
}

test "spacing, capitals, Windows line ends and the order of other lines don't matter" {
  round = parse(sample)
  expect parse("\u{feff}" + sample.replace("\n", "\r\n")) == round
  expect parse(sample.replace(" ", "\t\u{a0}")) == round
  expect parse(sample.replace("distance Lake <-> ", "Distance LAKE<->")) == round
  lines = sample.lines()
  expect parse((lines[7..] + lines[..7]).join("\n")) == round
}

test "a stop isn't lost in a comment that ends with a lone carriage return" {
  round = parse("{sample}\n# And once more.\rstop First St: 1 at 100%")
  expect round.stops.map(stop => stop.name) == ["First St", "Second St", "First St"]
}

// Each way that Unicode has to end a line.
table LineEnd         | text: Str {
  line_feed           | "\n"
  windows             | "\r\n"
  carriage_return     | "\r"
  vertical_tab        | "\u{b}"
  form_feed           | "\u{c}"
  next_line           | "\u{85}"
  line_separator      | "\u{2028}"
  paragraph_separator | "\u{2029}"
}

test "every line counts, and keeps its number, however the lines end" (ends: [LineEnd; 24]) {
  var text = ""
  for at, line in sample.lines() {
    // The space keeps a CR and an LF apart where the line is blank.
    text.add("# A comment{ends[2 * at].text} {line}{ends[2 * at + 1].text}")
  }

  expect parse(text) == parse(sample)
  expect refusal(text + "fill") == (25, "a place needs a name")
}

test "a distance may have more zeros, or an exponent" {
  expect parse(sample.replace("1.25", each("1.25000", "125e-2"))) == parse(sample)
}

test "a name may be in Tamil or have punctuation, but can't control the terminal" {
  name = each("கச்சேரி சாலை", "#4, Block B: North-East")
  expect parse(sample.replace("First St", name)).stops[0].name == name
  expect parse(sample.replace("First St", "A\u{1b}[2J")).stops[0].name == "A\u{fffd}[2J"
}

// The ranges of Unicode's Default_Ignorable_Code_Point, from its DerivedCoreProperties.txt.
const ignorable_ranges: List<(u32, u32)> = [
  (0xad, 0xad),
  (0x34f, 0x34f),
  (0x61c, 0x61c),
  (0x115f, 0x1160),
  (0x17b4, 0x17b5),
  (0x180b, 0x180f),
  (0x200b, 0x200f),
  (0x202a, 0x202e),
  (0x2060, 0x206f),
  (0x3164, 0x3164),
  (0xfe00, 0xfe0f),
  (0xfeff, 0xfeff),
  (0xffa0, 0xffa0),
  (0xfff0, 0xfff8),
  (0x1bca0, 0x1bca3),
  (0x1d173, 0x1d17a),
  (0xe0000, 0xe0fff),
]

fn character(code: u32) -> Char { Char.of(code) else panic("it's no surrogate") }

// The same round, without the names that it prints.
fn unnamed(take round: Round) -> Round {
  var bare = Round { ..round, start: "" }
  for edit request in bare.requests { request.street = none }
  for edit stop in bare.stops {
    stop.name = ""
    stop.early.point = ""
    stop.emergency.point = ""
  }

  bare
}

test "an invisible character changes nothing, wherever it is in any one use of a name" (
  pick: u16,
  is_spaced: Bool,
) {
  (low, high) = ignorable_ranges[Int(pick) % ignorable_ranges.size]
  mark = character(low + pick % (high - low + 1))
  name = each("Depot", "Lake", "First St", "Second St")
  text = "{sample}\nprotect First St: 5%\nprotect Second St: 0%"
  for at in 0..=name.size {
    // Spaces around it would split a word, so they only go at an end, or beside another space.
    is_at_gap = at == 0 or at == name.size or name[at] == ' '
    inserted = if is_spaced and is_at_gap { " {mark} {mark}\t" } else { "{mark}" }
    marked = name[..at] + inserted + name[at..]
    for pasted in with_one_use_changed(text, name, marked) {
      expect unnamed(parse(pasted)) == unnamed(parse(text))
    }
  }
}

test "just Unicode's invisible characters are ignored, and they're no name by themselves" {
  for (low, high) in ignorable_ranges {
    for code in low..=high {
      expect refusal("fill {character(code)}") == (1, "a place needs a name")
    }

    for code in [low - 1, high + 1] { expect Place("A{character(code)}B").key != Place("AB").key }
  }

  blank = "\u{200b} \u{200e}"
  for line in ["stop {blank}: 1 at 100%", "distance Lake -> {blank}: 1", "protect {blank}: 0%"] {
    expect refusal_of_line(line) == "a place needs a name"
  }
}

test "an invisible character doesn't hide a repeat, or keep an accent from its letter" {
  expect refusal_of_line("distance La\u{ad}ke -> First St: 1")
    == "the distance from La\u{ad}ke to First St is given twice"
  expect refusal("protect Caf\u{e9}: 0%\nprotect Cafe\u{34f}\u{301}: 0%")
    == (2, "`protect Cafe\u{34f}\u{301}` is given twice")
}

test "a name keeps its joiners, but no name or message has a direction mark or a control" {
  joined = "லக்\u{200c}ஷ்மி \u{200d}"
  expect parse(sample.replace("First St", joined)).stops[0].name == joined

  mark = each("\u{200e}", "\u{202e}", "\u{1b}")
  expect parse(sample.replace("First St", "A{mark}")).stops[0].name == "A\u{fffd}"
  expect refusal_of_line("protect A{mark}: 0%") == "A\u{fffd} isn't a stop"
  expect refusal_of_line("refill-up-to 1{mark}") == "`1\u{fffd}` isn't a whole number of drums"
}

test "a street may be visited twice, and may be a filling point" {
  round = parse("{sample}\nstop First St: 1 at 100%\nfill Second St")
  expect round.stops.map(stop => stop.direct) == [1000, 500, 500]
  expect round.stops[1].emergency == Refill { point: "Second St", length: 0 }
}

test "a wrong line is refused by its number" {
  expect refusal_of_line("tank 4")
    == "expected capacity, start, fill, stop, distance, protect, protect-all or refill-up-to, but found `tank`"
  expect refusal_of_line("capacity 4") == "the capacity is given twice"
  expect refusal_of_line("start Lake") == "the start is given twice"
  expect refusal_of_line("fill") == "a place needs a name"
  expect refusal_of_line("fill A -> B") == "a name can't have `->` in it"
  expect refusal_of_line("stop Third St") == "expected `stop NAME: DRUMS at CHANCE, ...`"
  expect refusal_of_line("stop Third St: 1 at 99%") == "the chances add up to less than 100%"
  expect refusal("capacity 0") == (1, "the tank has to hold at least 1 drum")
  expect refusal("capacity") == (1, "expected `capacity DRUMS`")
}

type Digit = Int where 0 <= it <= 9
type NearLimit = Int where 0 <= it <= 200_000

// Checks the sample with its capacity written as these digits. They're compared as text, since
// they needn't fit in an Int.
fn check_capacity(digits: Str) {
  text = sample.replace("capacity 4", "capacity {digits}")
  significant = digits[digits.skip(0, "0")..]
  if significant.is_empty() {
    expect refusal(text) == (2, "the tank has to hold at least 1 drum")
  } else if significant.size <= 5 or significant == "100000" {
    expect "{parse(text).capacity}" == significant
  } else {
    expect refusal(text) == (2, "the tank can hold at most 100000 drums")
  }
}

test "a capacity is read as 1 to 100000 drums, or else refused by its line" (
  number: NearLimit,
  more: List<Digit>,
) {
  padding = each("", "0".repeat(30))
  check_capacity("{padding}{number}")
  check_capacity("{padding}{number}" + more.map(digit => "{digit}").join(""))
}

test "capacities at the limits, and where a count would overflow" {
  for digits in ["0", "1", "99999", "100000", "100001"] { check_capacity(digits) }
  for digits in ["72057594037927937", "9223372036854775808", "18446744073709551617"] {
    check_capacity(digits)
  }
}

test "a wrong distance is refused by its line number" {
  expect refusal_of_line("distance Lake to Depot: 1") == "expected `distance NAME <-> NAME: KM`"
  expect refusal_of_line("distance Lake <-> Depot 1") == "expected `distance NAME <-> NAME: KM`"
  expect refusal_of_line("distance Lake <-> Dpot: 1") == "Dpot isn't a stop or a filling point"
  expect refusal_of_line("distance Depot <-> Second St: 1")
    == "the distance from Second St to Depot is given twice"
  expect refusal_of_line("distance Lake <-> Depot: -1") == "`-1` is negative or too long"
  expect refusal_of_line("distance Lake <-> Depot: 1e14") == "`1e14` is negative or too long"

  length = each("", "0.0001", "500 m", "1,5")
  expect refusal_of_line("distance Lake <-> Depot: {length}")
    == "`{length}` isn't a distance in km, with up to 3 decimal places"
}

test "requests keep their order, and cover each visit, wherever they are in the file" {
  requests = "PROTECT first  ST :1/3\nProtect-All 12.50%"
  stops = "{sample}\nstop FIRST st: 1 at 100%"
  expect parse(each("{requests}\n{stops}", "{stops}\n{requests}")).requests == [
    Request { street: "First St", stops: Set.of([0, 2]), limit: Chance { times: 1, out_of: 3 } },
    Request { street: none, stops: Set.of([0, 1, 2]), limit: Chance { times: 1, out_of: 8 } },
  ]
}

test "a street can be protected whatever its name, and isn't taken for every street" {
  name = each("Every street", "all", "#4, Block B: North-East", "கச்சேரி சாலை")
  round = parse(sample.replace("Second St", name) + "\nprotect-all 0%\nprotect {name}: 100%")
  expect round.requests[1]
    == Request { street: name, stops: Set.of([1]), limit: Chance { times: 1, out_of: 1 } }
}

test "a wrong request is refused by its line number" {
  expect refusal_of_line("protect Third St: 0%") == "Third St isn't a stop"
  expect refusal_of_line("protect Depot: 0%") == "Depot isn't a stop"
  expect refusal_of_line("protect : 0%") == "a place needs a name"
  for line in ["protect", "protect First St", "protect First St: ", "protect all 5%"] {
    expect refusal_of_line(line) == "expected `protect NAME: CHANCE`"
  }

  expect refusal_of_line("protect-all") == "expected `protect-all CHANCE`"

  start = each("protect First St:", "protect-all")
  expect refusal_of_line("{start} 101%") == "`101%` isn't between 0% and 100%"
  limit = each("0", "-5%", "5 %", "5% 6%", "5% # clinic")
  expect refusal_of_line("{start} {limit}") == "`{limit}` isn't a chance, such as 25%, 12.5% or 1/3"
}

test "a request that's given twice is refused at the second, even with the same limit" {
  asked = "{sample}\nprotect First St: 5%\nprotect-all 5%\nprotect Second St: 5%"
  expect refusal("{asked}\nprotect first st: 5%") == (16, "`protect first st` is given twice")
  expect refusal("{asked}\nprotect-all 5%") == (16, "`protect-all` is given twice")
}

test "`refill-up-to` is read from 0 to 100000, wherever it is in the file" {
  drums = each(0, 3, 4, 5, 100_000)
  line = each("refill-up-to {drums}", " REFILL-Up-To \t000{drums} ")
  expect parse(each("{line}\n{sample}", "{sample}\n{line}"))
    == Round { ..parse(sample), refill_up_to: drums }
}

test "a wrong `refill-up-to` is refused by its line number" {
  for rest in ["", "6 drums", "6 # at most"] {
    expect refusal_of_line("refill-up-to {rest}") == "expected `refill-up-to DRUMS`"
  }

  for word in ["2.5", "-1", "+1", "1e1", "six", "50%"] {
    expect refusal_of_line("refill-up-to {word}") == "`{word}` isn't a whole number of drums"
  }

  for digits in ["100001", "18446744073709551617", "9".repeat(10_000)] {
    expect refusal_of_line("refill-up-to {digits}") == "`refill-up-to` can be at most 100000 drums"
  }
}

test "a second `refill-up-to` is refused, even if it's the same or the first changes nothing" {
  expect refusal("refill-up-to {each(0, 4, 100_000)}\n{sample}\nrefill-up-to 4")
    == (14, "`refill-up-to` is given twice")
}

test "what's missing is named, and never guessed" {
  expect refusal("") == (none, "there's no `capacity` line")
  expect refusal_without("start") == "there's no `start` line"
  expect refusal_without("stop") == "there's no `stop` line"
  expect refusal(sample.replace("Depot <-> First St", "First St -> Depot"))
    == (none, "no distance is given from Depot to First St")
  expect refusal_without("distance First St") == "no distance is given from First St to Second St"
  expect refusal_without("distance Second St") == "no distance is given from Second St to Depot"
  expect refusal_without("distance Lake <-> Second")
    == "no filling point has distances both from and to Second St"
  expect refusal_without("distance Lake <-> First")
    == "no filling point has distances both from First St and to Second St"
}

test "a filling point that's meant to be a street isn't dropped for how it's written" {
  name = each("Secnd St", "Second St # has a tap", "First St, Second St")
  expect refusal("{sample}\nfill {name}")
    == (none, "the filling point {name} isn't a stop, and no distance is given to or from it")
  expect parse("{sample}\nfill Second St\u{200b}").stops[1].emergency
    == Refill { point: "Second St\u{200b}", length: 0 }
}

test "a filling point is accepted just if some refill can use it, whichever distances it has" {
  // Every set of one-way distances is tried. They're too long for Well ever to be the best choice.
  chosen = each(1..256)
  var text = "{sample}\nfill Well", from = Set<Text>(), to = Set<Text>()
  for at, place in ["Depot", "First St", "Second St", "Lake"] {
    if ((chosen >> at) & 1) == 1 {
      from.add(place)
      text.add("\ndistance {place} -> Well: 9")
    }

    if ((chosen >> (at + 4)) & 1) == 1 {
      to.add(place)
      text.add("\ndistance Well -> {place}: 9")
    }
  }

  // The way home isn't among these.
  refills = [
    ("Depot", "First St"),
    ("First St", "First St"),
    ("First St", "Second St"),
    ("Second St", "Second St"),
  ]

  if refills.any(((before, after)) => from.has(before) and to.has(after)) {
    expect parse(text) == parse(sample)
  } else {
    expect refusal(text)
      == (none, "the filling point Well doesn't have both distances for any refill")
  }
}

type Name = depot | lake | luz | adyar
type Fills = List<Name> where it.size <= 3
type Visits = List<Name> where 1 <= it.size <= 3

// The lines of a round that come before its stops.
fn opening_lines(start: Name, fills: Fills) -> Text {
  "capacity 2\nstart {start.name}\n" + fills.map(fill => "fill {fill.name}\n").join("")
}

// A line for the distance between each two of a round's places.
fn distance_lines(start: Name, fills: Fills, visits: Visits) -> Text {
  var lines = ""
  places = Name.all.filter(name => name == start or fills.has(name) or visits.has(name))
  for at, from in places {
    for to in places[..at] { lines.add("distance {from.name} <-> {to.name}: 1\n") }
  }

  lines
}

test "a round is refused just if a street comes twice in a row, by the later line" (
  start: Name,
  fills: Fills,
  visits: Visits,
) {
  // Each stop has other odds and capitals than the one before it, and may be some lines after it.
  between = each("", "\n# New odds\n\nfill {start.name}")
  var text = opening_lines(start, fills), expected: (Int?, Text) = (none, "accepted")
  for at, visit in visits {
    name = if at % 2 == 0 { visit.name } else { visit.name.upper_ascii() }
    if at > 0 and visit == visits[at - 1] and expected.0 is none {
      expected = (text.lines().size + 1, "{name} is a stop twice in a row")
    }

    text.add("stop {name}: {at} at 100%{between}\n")
  }

  expect refusal(text + distance_lines(start, fills, visits)) == expected
}

test "a round is refused if any one use of a name is misspelled" (
  start: Name,
  fills: Fills,
  visits: Visits,
) {
  stops = visits.map(visit => "stop {visit.name}: 1 at 100%\n").join("")
  text = opening_lines(start, fills) + stops + distance_lines(start, fills, visits)
  has_repeat = visits.chunks_by(visit => visit).size < visits.size
  if not has_repeat { expect parse(text) succeeds }

  for name in Name.all {
    for misspelled in with_one_use_changed(text, name.name, "{name.name}x") {
      expect parse(misspelled) fails Mistake { .. }
    }
  }
}

test "a damaged file is read or refused, and never panics" (at: u16, cut: u8, inserted: Text) {
  text = sample + each("", "\nprotect First St: 12.5%\nprotect-all 1/3\nrefill-up-to 2")
  from = Int(at) % text.size
  _ = refusal(text[..from] + inserted + text[min(from + Int(cut), text.size)..])
}
