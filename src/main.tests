// These tests run the real main on a simulated machine.
import server/scenarios { CommandResult, run_command, start_command }
import ./printout { Figures, Printout }

with scenarios

// ---- Shared rounds, and what they print ----

const example: Str = embed "../examples/mylapore.txt"
const example_output: Str = embed "../examples/mylapore.out"
const readme: Str = embed "../README.md"

const example_printout = Printout {
  capacity: 12,
  streets: ["Luz Church Road", "Kutchery Road", "Bazaar Road", "Nochikuppam"],
  points: ["Depot", "Canal Bank", "Canal Bank", "Canal Bank"],
  refills_below: [0, 2, 4],
  with_card: Figures("11.686 km", ["0%", "7.5%", "39.2%", "17.0%"]),
  when_empty: Figures("12.439 km", ["0%", "7.5%", "54.2%", "39.8%"]),
}

const exact_example_printout = Printout {
  ..example_printout,
  with_card: Figures("23371/2000 km", ["0", "3/40", "47/120", "17/100"]),
  when_empty: Figures("149273/12000 km", ["0", "3/40", "13/24", "159/400"]),
}

// Temple Street takes the whole tank on half of all days.
const temple_round = """
  capacity 6
  start Depot
  fill Lake
  stop Temple Street: 2 at 50%, 6 at 50%
  stop Market Lane: 3 at 75%, 5 at 25%
  distance Depot <-> Temple Street: 2
  distance Temple Street <-> Market Lane: 1
  distance Market Lane <-> Depot: 3
  distance Lake <-> Temple Street: 1
  distance Lake <-> Market Lane: 1.5
  """

const temple_printout = Printout {
  capacity: 6,
  streets: ["Temple Street", "Market Lane"],
  points: ["Lake", "Lake"],
  refills_below: [3],
  with_card: Figures("7.125 km", ["0%", "12.5%"]),
  when_empty: Figures("7.125 km", ["0%", "12.5%"]),
}

// The lake is almost on the way, so with 9 drums left a refill saves 120 metres.
const lake_round = """
  capacity 10
  start Depot
  fill Lake
  stop Temple Street: 1 at 25%, 4 at 25%, 8 at 50%
  stop Market Lane: 3 at 50%, 7 at 40%, 10 at 10%
  distance Depot <-> Temple Street: 2
  distance Temple Street <-> Market Lane: 2
  distance Market Lane <-> Depot: 3
  distance Lake <-> Temple Street: 1
  distance Lake <-> Market Lane: 1.1
  """

const lake_printout = Printout {
  capacity: 10,
  streets: ["Temple Street", "Market Lane"],
  points: ["Lake", "Lake"],
  refills_below: [10],
  with_card: Figures("7.100 km", ["0%", "0%"]),
  when_empty: Figures("8.430 km", ["0%", "65.0%"]),
}

// ---- Running the program ----

fn with_tool(scene: fn()) {
  files: [(Str, [u8])] = [("round", example), ("bad", "capacity 2\nstart\n"), ("binary", [255])]
  scenarios.run(main, autostart: false, files: files, scene)
}

fn run(arguments: Str, input: Str = "") -> CommandResult {
  var outcome = CommandResult {}
  with_tool(() => { outcome = run_command(arguments, input) })
  outcome
}

// Gives the round on standard input.
fn run_round(round: Str, options: Str = "") -> CommandResult { run("{options} -", round) }

fn prints(printout: Printout) -> CommandResult { CommandResult { stdout: printout.text() } }

// A mistake in a round exits with 1, and prints no card.
fn refused(message: Str, file: Str = "-") -> CommandResult {
  CommandResult { exit_code: 1, stderr: "refill: {file}: {message}\n" }
}

// ---- The card and its figures ----

test "the example round" {
  expect run("round") == CommandResult { stdout: example_output }
  expect example_printout.text() == example_output
}

test "README.md shows the example round, and what it prints" {
  expect readme.contains(example) and readme.contains(example_output)
}

test "exact figures for a round that's worked by hand, from standard input" {
  // Half the time the first street leaves 1 drum, and then going straight costs 1 + 2/3 * 4 km,
  // where a refill costs 3. The other legs add 1 and 2.
  round = """
    capacity 2
    start Depot
    stop A: 1 at 50%, 2 at 50%
    stop B: 1 at 1/3, 2 at 2/3
    distance Depot <-> A: 1
    distance A <-> B: 1
    distance B <-> Depot: 2
    """

  expect run_round(round, "--exact") == CommandResult {
    stdout: """
      DRIVER'S CARD

      Start at Depot with a full tank of 2 drums.
      Go straight to A.

      1. A
         If you run dry before the street is served, refill at Depot and come back.
         0 to 1 drums left:  REFILL at Depot, then go to B.
         2 drums left:       Go straight to B.

      2. B
         If you run dry before the street is served, refill at Depot and come back.
         When the street is served, return to Depot.

      WHAT TO EXPECT                  With this card  Refilling only when empty

      Expected distance                         6 km                    19/3 km

      Chance of waiting for a refill
      1. A                                         0                          0
      2. B                                         0                        1/3

      """,
  }
}

test "a driver who serves a street with his last drum isn't told to come back" {
  expect run_round(temple_round) == prints(temple_printout)
}

test "on a tie, the card says to refill if there's room and the next street may want more" {
  // After Temple Street, the way by the lake is 1 km longer. So is the expected emergency trip
  // with 2 or 3 drums left.
  round = """
    capacity 4
    fill Lake
    start Depot
    stop Temple Street: 1 at 50%, 3 at 50%
    stop Market Lane: 2 at 50%, 4 at 50%
    distance Depot <-> Temple Street: 2
    distance Lake <-> Temple Street: 2
    distance Temple Street <-> Market Lane: 2
    distance Lake <-> Market Lane: 1
    distance Depot <-> Market Lane: 1
    """

  // Lake and Depot are equally good for each refill, and Lake is listed first.
  expect run_round(round) == prints(Printout {
    ..temple_printout,
    capacity: 4,
    refills_below: [4],
    with_card: Figures("6.000 km", ["0%", "0%"]),
    when_empty: Figures("6.500 km", ["0%", "75.0%"]),
  })
}

test "by distance alone, a full tanker may refill and an empty one may go straight on" {
  round = """
    capacity 5
    start Depot
    fill Lake
    stop Temple Street: 5 at 100%
    stop Market Lane: 0 at 90%, 2 at 10%
    distance Depot -> Temple Street: 3
    distance Depot -> Lake: 1
    distance Lake <-> Temple Street: 1
    distance Temple Street -> Market Lane: 1
    distance Lake <-> Market Lane: 1.5
    distance Market Lane -> Depot: 2
    """

  expect run_round(round) == prints(Printout {
    ..temple_printout,
    capacity: 5,
    first_refill: "Lake",
    refills_below: [0],
    with_card: Figures("5.300 km", ["0%", "10.0%"]),
    when_empty: Figures("7.500 km", ["0%", "0%"]),
  })
}

test "the smallest tank, in a file from Windows with oddly written names and distances" {
  round = """
    # Typed on Windows
    capacity 1
    start Depot
    stop #4, Block B: 1 at 0.01%, 2 at 99.99%
    stop Market Lane: 3 at 100%
    distance Depot <-> #4, Block B: 1.5000 km
    distance #4, Block B <-> Market Lane: 0.25
    distance Market Lane <-> Depot: 1e0

    """

  expect run_round(round.replace("\n", "\r\n")) == prints(Printout {
    capacity: 1,
    streets: ["#4, Block B", "Market Lane"],
    points: ["Depot", "Depot"],
    refills_below: [0],
    with_card: Figures("11.750 km", [">99.9%", "100%"]),
    when_empty: Figures("12.000 km", [">99.9%", "100%"]),
  })
}

test "a street that's a filling point waits if it wants more than was brought" {
  round = """
    capacity 4
    start Depot
    fill Lake Road
    stop Lake Road: 4 at 70%, 5 at 30%
    distance Depot <-> Lake Road: 2
    """

  expect run_round(round) == prints(Printout {
    capacity: 4,
    streets: ["Lake Road"],
    points: ["Lake Road"],
    refills_below: [],
    with_card: Figures("4.000 km", ["30.0%"]),
    when_empty: Figures("4.000 km", ["30.0%"]),
  })
}

test "the start may be a stop, a street may come again, and a point may go unused" {
  round = """
    capacity 10
    start Depot
    fill Lake
    stop Depot: 1 at 100%
    stop A: 7 at 100%
    stop B: 1 at 50%, 5 at 50%
    stop A: 1 at 100%
    distance Depot <-> A: 2
    distance A <-> B: 1
    distance B <-> Depot: 2
    distance A -> Lake: 9
    distance Lake -> B: 9
    """

  expect run_round(round) == prints(Printout {
    capacity: 10,
    streets: ["Depot", "A", "B", "A"],
    points: ["Depot", "Depot", "Depot", "Depot"],
    refills_below: [9, 2, 1],
    with_card: Figures("8.000 km", ["0%", "0%", "50.0%", "0%"]),
    when_empty: Figures("8.000 km", ["0%", "0%", "50.0%", "0%"]),
  })
}

test "a street that waits on one day in 10^30 isn't shown as 0%" {
  // B waits only if it and A both want their larger amount.
  round = """
    capacity 2
    start Depot
    stop A: 0 at 99.9999999999999%, 1 at 0.0000000000001%
    stop B: 1 at 99.9999999999999%, 2 at 0.0000000000001%
    stop A: 0 at 0.0000000000001%, 3 at 99.9999999999999%
    distance Depot <-> A: 1
    distance Depot <-> B: 1
    distance A <-> B: 0
    """

  expect run_round(round).stdout.ends_with("""
    1. A                                        0%                         0%
    2. B                                     <0.1%                      <0.1%
    3. A                                    >99.9%                     >99.9%

    """)
}

test "the largest tank is planned for" {
  round = temple_round
    .replace("capacity 6", "capacity 100000")
    .replace("2 at 50%, 6 at 50%", "40000 at 50%, 100000 at 50%")
    .replace("3 at 75%, 5 at 25%", "60000 at 100%")

  expect run_round(round) == prints(Printout {
    ..temple_printout,
    capacity: 100_000,
    refills_below: [60_000],
    with_card: Figures("6.750 km", ["0%", "0%"]),
    when_empty: Figures("6.750 km", ["0%", "0%"]),
  })
}

test "a street may want more than the largest tank holds" {
  round = temple_round
    .replace("2 at 50%, 6 at 50%", "6 at 2/3, 600001 at 1/3")
    .replace("3 at 75%, 5 at 25%", "5 at 100%")

  expect run_round(round, "--exact") == prints(Printout {
    ..temple_printout,
    refills_below: [5],
    with_card: Figures("200021/3 km", ["1/3", "0"]),
    when_empty: Figures("200021/3 km", ["1/3", "0"]),
  })
}

// ---- Requests ----

test "requests are granted until the saving runs out" {
  round = example + """
    protect Bazaar Road: 0%
    protect Nochikuppam: 5%
    protect-all 0%
    """

  expect run_round(round) == prints(Printout {
    ..example_printout,
    refills_below: [0, 6, 8],
    with_card: Figures("12.033 km", ["0%", "7.5%", "0%", "10.0%"]),
    unprotected: example_printout.with_card,
    protection: [
      "Bazaar Road: granted, adds 0.271 km.",
      "Nochikuppam: granted, adds 0.076 km.",
      "   4. Nochikuppam is over the limit even with a full tank.",
      "Every street: NOT GRANTED, 0.131 km longer than refilling only when empty.",
    ],
  })
}

test "a limit that's a fraction, with exact figures" {
  round = example + "protect Bazaar Road: 1/3"
  expect run_round(round, "--exact") == prints(Printout {
    ..exact_example_printout,
    refills_below: [0, 5, 4],
    with_card: Figures("1487/125 km", ["0", "3/40", "1/30", "29/100"]),
    unprotected: exact_example_printout.with_card,
    protection: ["Bazaar Road: granted, adds 421/2000 km."],
  })
}

test "a request that isn't granted doesn't stop later ones" {
  round = example + """
    protect-all 0%
    protect Kutchery Road: 0%
    protect Bazaar Road: 0%
    protect Nochikuppam: 10%
    """

  expect run_round(round) == prints(Printout {
    ..example_printout,
    refills_below: [7, 2, 8],
    with_card: Figures("12.290 km", ["0%", "0%", "26.7%", "10.0%"]),
    unprotected: example_printout.with_card,
    protection: [
      "Every street: NOT GRANTED, 0.131 km longer than refilling only when empty.",
      "Kutchery Road: granted, adds 0.572 km.",
      "Bazaar Road: NOT GRANTED, 0.056 km longer than refilling only when empty.",
      "Nochikuppam: granted, adds 0.033 km.",
    ],
  })
}

test "a looser request doesn't undo a stricter one" {
  round = example + """
    protect-all 30%
    protect Bazaar Road: 50%
    protect Nochikuppam: 0%
    """

  expect run_round(round) == prints(Printout {
    ..example_printout,
    refills_below: [4, 6, 8],
    with_card: Figures("12.033 km", ["0%", "7.5%", "0%", "10.0%"]),
    unprotected: example_printout.with_card,
    protection: [
      "Every street: granted, adds 0.347 km.",
      "Bazaar Road: granted, adds 0.000 km.",
      "Nochikuppam: granted, adds 0.000 km.",
      "   4. Nochikuppam is over the limit even with a full tank.",
    ],
  })
}

test "a request covers both visits to its street, and is spelled as the first" {
  round = """
    protect CLINIC  lane: 0%
    capacity 6
    start Depot
    fill Lake
    stop Clinic Lane: 2 at 100%
    stop Temple Street: 1 at 50%, 3 at 50%
    stop clinic lane: 1 at 90%, 3 at 10%, 6 at 0%
    stop Market Lane: 6 at 100%
    distance Depot <-> Clinic Lane: 2
    distance Clinic Lane <-> Temple Street: 1
    distance Clinic Lane <-> Market Lane: 3
    distance Market Lane <-> Depot: 4
    distance Lake <-> Clinic Lane: 0.5
    distance Lake -> Temple Street: 0.7
    distance Temple Street -> Lake: 1.5
    distance Lake <-> Market Lane: 3
    """

  expect run_round(round) == prints(Printout {
    capacity: 6,
    streets: ["Clinic Lane", "Temple Street", "clinic lane", "Market Lane"],
    points: ["Lake", "Lake", "Lake", "Lake"],
    refills_below: [6, 3, 6],
    with_card: Figures("11.700 km", ["0%", "0%", "0%", "0%"]),
    unprotected: Figures("11.550 km", ["0%", "0%", "5.0%", "0%"]),
    when_empty: Figures("14.300 km", ["0%", "0%", "5.0%", "50.0%"]),
    protection: ["Clinic Lane: granted, adds 0.150 km."],
  })
}

test "a request that goes over by less than a metre isn't granted" {
  round = temple_round.replace("2 at 50%, 6 at 50%", "2 at 1/10000, 6 at 9999/10000")
    + "\nprotect Market Lane: 0%\nprotect-all 25%"
  figures = Figures("7.500 km", ["0%", "<0.1%"])
  expect run_round(round) == prints(Printout {
    ..temple_printout,
    with_card: figures,
    unprotected: figures,
    when_empty: figures,
    protection: [
      "Market Lane: NOT GRANTED, <0.001 km longer than refilling only when empty.",
      "Every street: granted, adds 0.000 km.",
    ],
  })
}

// ---- `refill-up-to` ----

test "a tanker with more than `refill-up-to` goes straight" {
  round = "{lake_round}\nrefill-up-to 6"
  expect run_round(round) == prints(Printout {
    ..lake_printout,
    refills_below: [7],
    with_card: Figures("7.130 km", ["0%", "2.5%"]),
  })
}

test "`refill-up-to` changes the choice at an earlier stop" {
  round = """
    refill-up-to 2
    capacity 6
    start Depot
    fill Lake
    stop Temple Street: 3 at 50%, 4 at 50%
    stop Market Lane: 3 at 100%
    stop School Road: 5 at 50%, 6 at 50%
    distance Depot <-> Temple Street: 2
    distance Temple Street <-> Market Lane: 1
    distance Market Lane <-> School Road: 2
    distance School Road <-> Depot: 3
    distance Lake <-> Temple Street: 1.1
    distance Lake <-> Market Lane: 1.2
    distance Lake <-> School Road: 2.4
    """

  expect run_round(round, "--exact") == prints(Printout {
    capacity: 6,
    streets: ["Temple Street", "Market Lane", "School Road"],
    points: ["Lake", "Lake", "Lake"],
    refills_below: [2, 3],
    with_card: Figures("56/5 km", ["0", "1/2", "1/4"]),
    when_empty: Figures("56/5 km", ["0", "1/2", "1/4"]),
  })
}

test "`refill-up-to` keeps the full tank at the start from a shorter way" {
  round = """
    capacity 6
    start Depot
    fill Lake
    stop Temple Street: 2 at 50%, 6 at 50%
    stop Market Lane: 5 at 100%
    distance Depot <-> Temple Street: 3
    distance Depot <-> Lake: 1.5
    distance Temple Street <-> Market Lane: 2
    distance Market Lane <-> Depot: 3
    distance Lake <-> Temple Street: 1
    distance Lake <-> Market Lane: 1.5
    refill-up-to 0
    """

  expect run_round(round) == prints(Printout {
    ..temple_printout,
    refills_below: [1],
    with_card: Figures("9.750 km", ["0%", "50.0%"]),
    when_empty: Figures("9.750 km", ["0%", "50.0%"]),
  })
}

test "the largest `refill-up-to` changes nothing" {
  expect run_round("{lake_round}\nREFILL-UP-TO  100000") == prints(lake_printout)
}

// ---- Requests and `refill-up-to` together ----

test "the plans with and without protection both keep to `refill-up-to`" {
  round = """
    capacity 10
    start Depot
    fill Lake
    stop Temple Street: 1 at 25%, 4 at 25%, 8 at 50%
    stop Market Lane: 3 at 50%, 7 at 40%, 10 at 10%
    stop Clinic Lane: 1 at 90%, 3 at 10%
    distance Depot <-> Temple Street: 2
    distance Temple Street <-> Market Lane: 2
    distance Market Lane <-> Clinic Lane: 0.5
    distance Clinic Lane <-> Depot: 3
    distance Lake <-> Temple Street: 1
    distance Lake <-> Market Lane: 1.1
    distance Lake <-> Clinic Lane: 1.2
    refill-up-to 5
    protect Clinic Lane: 0%
    """

  expect run_round(round) == prints(Printout {
    capacity: 10,
    streets: ["Temple Street", "Market Lane", "Clinic Lane"],
    points: ["Lake", "Lake", "Lake"],
    refills_below: [6, 3],
    with_card: Figures("8.150 km", ["0%", "15.0%", "0%"]),
    unprotected: Figures("7.994 km", ["0%", "15.0%", "1.0%"]),
    when_empty: Figures("8.966 km", ["0%", "65.0%", "1.5%"]),
    protection: ["Clinic Lane: granted, adds 0.156 km."],
  })
}

test "a request is granted only if `refill-up-to` allows the refills that it needs" {
  // Market Lane may want all 10 drums. Temple Street may want 8, but is reached with a full tank.
  requests = "protect Market Lane: 0%\nprotect Temple Street: 0%\nprotect-all 50%"
  output = run_round("{lake_round}\n{requests}\nrefill-up-to 6")
  expect output.exit_code == 0
  expect output.stdout.contains("7 to 10 drums left:  Go straight to Market Lane.")
  expect output.stdout.ends_with("""
    2. Market Lane                            2.5%                2.5%                      65.0%

    PROTECTION
    Market Lane: NOT GRANTED, needs refill-up-to 9 or more.
    Temple Street: granted, adds 0.000 km.
    Every street: granted, adds 0.000 km.

    """)

  expect run_round("{lake_round}\n{requests}\nrefill-up-to 9").stdout
    .contains("Market Lane: granted")
}

test "a request that's ruled out leaves the saving to a later one, with exact figures" {
  round = example + "refill-up-to 5\nprotect Nochikuppam: 5%\nprotect Bazaar Road: 0%"
  expect run_round(round, "--exact") == prints(Printout {
    ..exact_example_printout,
    refills_below: [0, 6, 4],
    with_card: Figures("3587/300 km", ["0", "3/40", "0", "19/60"]),
    unprotected: exact_example_printout.with_card,
    protection: [
      "Nochikuppam: NOT GRANTED, needs refill-up-to 7 or more.",
      "Bazaar Road: granted, adds 1627/6000 km.",
    ],
  })
}

test "a request isn't refused over an amount that can never be left" {
  // Luz Church Road always leaves at least 7 drums, though Kutchery Road would need a refill
  // with 6.
  round = example
      .replace("6 at 25%", "5 at 25%")
      .replace("4 at 50%, 8 at 40%, 14 at 10%", "2 at 90%, 6 at 10%")
    + "refill-up-to 5\nprotect-all 0%"

  expect run_round(round) == prints(Printout {
    ..example_printout,
    refills_below: [6, 6, 6],
    with_card: Figures("10.435 km", ["0%", "0%", "0%", "0%"]),
    unprotected: Figures("10.274 km", ["0%", "0%", "0%", "1.0%"]),
    when_empty: Figures("11.142 km", ["0%", "0%", "48.3%", "15.8%"]),
    protection: ["Every street: granted, adds 0.161 km."],
  })
}

test "the `refill-up-to` that a request needs is an amount that can be left" {
  // B leaves 6 or 7 drums after a refill. It would leave 8 only for a demand that has no chance.
  round = """
    capacity 10
    start Depot
    refill-up-to 4
    stop A: 6 at 100%
    stop B: 2 at 0%, 3 at 50%, 4 at 50%
    stop C: 1 at 50%, 10 at 50%
    distance Depot <-> A: 1
    distance Depot <-> B: 1
    distance Depot <-> C: 1
    distance A <-> B: 1
    distance B <-> C: 1
    protect C: 0%
    """

  expect run_round(round) == prints(Printout {
    capacity: 10,
    streets: ["A", "B", "C"],
    points: ["Depot", "Depot", "Depot"],
    refills_below: [4, 5],
    with_card: Figures("5.000 km", ["0%", "0%", "0%"]),
    unprotected: Figures("5.000 km", ["0%", "0%", "0%"]),
    when_empty: Figures("5.000 km", ["0%", "0%", "25.0%"]),
    protection: ["C: NOT GRANTED, needs refill-up-to 7 or more."],
  })
}

// ---- Invisible characters in names ----

test "a zero-width space after a stop's name gets the usual card" {
  name = "Bazaar Road\u{200b}"
  round = example.replace("stop Bazaar Road", "stop {name}")
  expect run_round(round) == CommandResult { stdout: example_output.replace("Bazaar Road", name) }
}

test "invisible characters don't matter in a distance or a request" {
  round = """
    capacity 10
    start Depot
    fill Lake
    refill-up-to 4
    stop A: 7 at 10%, 10 at 90%
    stop Clinic: 1 at 90%, 8 at 10%
    stop B: 2 at 100%
    distance De\u{ad}pot <-> A: 3
    distance A <-> Cli\u{200c}nic: 1
    distance Clinic <-> B: 1
    distance B <-> Depot: 3
    distance Lake <-> A: 1
    distance \u{2060}Lake <-> Clinic: 1
    distance Lake <-> B: 1
    protect Clinic\u{200e}: 0%
    """

  figures = Figures("8.920 km", ["0%", "1.0%", "0%"])
  expect run_round(round) == prints(Printout {
    capacity: 10,
    streets: ["A", "Clinic", "B"],
    points: ["Lake", "Lake", "Lake"],
    refills_below: [3, 2],
    with_card: figures,
    unprotected: figures,
    when_empty: figures,
    protection: ["Clinic: NOT GRANTED, 0.080 km longer than refilling only when empty."],
  })
}

test "an invisible character doesn't hide a street that comes twice in a row" {
  round = """
    capacity 10
    start Depot
    stop Temple Street: 4 at 50%, 6 at 50%
    # New odds
    distance Depot <-> Temple Street: 2
    stop TEMPLE \u{200b} Street: 5 at 100%
    """

  expect run_round(round) == refused("line 6: TEMPLE \u{200b} Street is a stop twice in a row")
}

// ---- Mistakes in a round ----

test "a mistake in the round exits with 1, and prints no card" {
  expect run("bad") == refused("line 2: a place needs a name", file: "bad")
  expect run_round("") == refused("there's no `capacity` line")
  expect run("binary") == refused("this isn't UTF-8 text", file: "binary")
}

test "a slip in the capacity is refused by its line, with the limit" {
  capacity = each("100001", "120000000000", "9".repeat(30), "9".repeat(10_000))
  round = "# A slip of the finger\n" + temple_round.replace("capacity 6", "capacity {capacity}")
  expect run_round(round) == refused("line 2: the tank can hold at most 100000 drums")
}

test "thirds that are written as 33.3% are refused by their line" {
  expect run_round(example.replace("1/3", "33.3%"))
    == refused("line 8: the chances add up to less than 100%")
}

test "a `stop` line that's pasted twice is refused by the later line" {
  line = "stop Bazaar Road: 3 at 1/3, 5 at 1/3, 6 at 1/3\n"
  round = example.replace(line, line.repeat(2))
  expect run_round(round) == refused("line 9: Bazaar Road is a stop twice in a row")
}

test "a filling point that the tanker can leave but never reach is refused" {
  round = """
    capacity 10
    start Depot
    fill Lake
    stop A: 8 at 100%
    stop B: 1 at 50%, 5 at 50%
    distance Depot <-> A: 5
    distance A <-> B: 1
    distance B <-> Depot: 5
    distance Lake -> A: 0.6
    distance Lake -> B: 0.6
    """

  expect run_round(round)
    == refused("the filling point Lake doesn't have both distances for any refill")

  expect run_round(round.replace("Lake ->", "Lake <->")).stdout
    .contains("Expected distance                    11.200 km")
}

test "a missing distance is reported after a point with no distances, but before one with some" {
  round = example.replace("distance Kutchery Road <-> Bazaar Road: 0.6\n", "") + "fill Well\n"
  expect run_round(round)
    == refused("the filling point Well isn't a stop, and no distance is given to or from it")
  expect run_round(round + "distance Well -> Depot: 1")
    == refused("no distance is given from Kutchery Road to Bazaar Road")
}

test "a mistake in a request exits with 1, by its line" {
  twice = "{temple_round}\nprotect Market Lane: 0%\nprotect market lane: 10%"
  expect run_round("{temple_round}\nprotect Lake: 0%") == refused("line 11: Lake isn't a stop")
  expect run_round(twice) == refused("line 12: `protect market lane` is given twice")
}

test "a mistake in `refill-up-to` exits with 1, by its line" {
  (round, message) = each(
    ("{lake_round}\nrefill-up-to 2.5", "line 11: `2.5` isn't a whole number of drums"),
    ("{lake_round}\nrefill-up-to 100001", "line 11: `refill-up-to` can be at most 100000 drums"),
    ("refill-up-to 4\n{lake_round}\nrefill-up-to 4", "line 12: `refill-up-to` is given twice"),
  )

  expect run_round(round) == refused(message)
}

// ---- The command line and lost output ----

test "a missing file or a wrong command line exits with 2" {
  expect run("none")
    == CommandResult { exit_code: 2, stderr: "refill: none: no such file or folder\n" }
  expect run("").exit_code == 2
  expect run("round --nope").exit_code == 2
}

test "the help shows the usage, how to ask for protection, and `refill-up-to`" {
  help = run("--help").stdout
  expect help.contains("usage: refill")
  for line in ["protect Luz Road: 0%", "protect-all 25%", "refill-up-to 6"] {
    expect help.lines().has(line)
  }
}

test "lost output exits with 3, on any command line that prints" {
  words = ["", "round", "bad", "none", "--exact", "--help", "-h", "--version"]
  command = "{each(words)} {each(words)}".trim()
  with_tool(() => {
    usual = run_command(command)
    process = start_command(command)
    process.close_output()
    expect process.wait_for_exit(1m) == if usual.stdout.is_empty() { usual.exit_code } else { 3 }
  })
}
