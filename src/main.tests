// These tests run the real main on a simulated machine.
import server/scenarios { CommandResult, run_command, start_command }

const example: [u8] = embed "../examples/mylapore.txt"
const example_output: [u8] = embed "../examples/mylapore.out"

// Half the time the first street leaves 1 drum, and then going straight costs 1 + 2/3 * 4 km, where
// a refill costs 3. The other legs add 1 and 2.
const two_streets = """
  capacity 2
  start Depot
  stop A: 1 at 50%, 2 at 50%
  stop B: 1 at 1/3, 2 at 2/3
  distance Depot <-> A: 1
  distance A <-> B: 1
  distance B <-> Depot: 2
  """

fn with_tool(scene: fn()) {
  files: [(Str, [u8])] = [("round", example), ("bad", "capacity 2\nstart\n"), ("binary", [255])]
  scenarios.run(main, autostart: false, files: files, scene)
}

test "the example round" with scenarios {
  with_tool(() => {
    expect run_command("round") == CommandResult { stdout: example_output.utf8_lossy() }
  })
}

test "exact figures for a round that's worked by hand, from standard input" with scenarios {
  with_tool(() => {
    expect run_command("--exact -", input: two_streets) == CommandResult {
      stdout: """
        DRIVER'S CARD

        Start at Depot with a full tank of 2 drums.
        Go straight to A.

        1. A
           If you run dry before the street is served, refill at Depot and come back.
           0 to 1 drums left:  REFILL at Depot, then go to B.
           2 drums left:       Go straight to B.

        2. B
           If you run dry before the street is served, refill at Depot and come back.
           When the street is served, return to Depot.

        WHAT TO EXPECT                  With this card  Refilling only when empty

        Expected distance                         6 km                    19/3 km

        Chance of waiting for a refill
        1. A                                         0                          0
        2. B                                         0                        1/3

        """,
    }
  })
}

// Temple Street takes the whole tank on half of all days.
const temple_round = """
  capacity 6
  start Depot
  fill Lake
  stop Temple Street: 2 at 50%, 6 at 50%
  stop Market Lane: 3 at 75%, 5 at 25%
  distance Depot <-> Temple Street: 2
  distance Temple Street <-> Market Lane: 1
  distance Market Lane <-> Depot: 3
  distance Lake <-> Temple Street: 1
  distance Lake <-> Market Lane: 1.5
  """

test "a driver who serves a street with his last drum isn't told to come back" with scenarios {
  with_tool(() => {
    expect run_command("-", input: temple_round) == CommandResult {
      stdout: """
        DRIVER'S CARD

        Start at Depot with a full tank of 6 drums.
        Go straight to Temple Street.

        1. Temple Street
           If you run dry before the street is served, refill at Lake and come back.
           0 to 2 drums left:  REFILL at Lake, then go to Market Lane.
           3 to 6 drums left:  Go straight to Market Lane.

        2. Market Lane
           If you run dry before the street is served, refill at Lake and come back.
           When the street is served, return to Depot.

        WHAT TO EXPECT                  With this card  Refilling only when empty

        Expected distance                     7.125 km                   7.125 km

        Chance of waiting for a refill
        1. Temple Street                            0%                         0%
        2. Market Lane                           12.5%                      12.5%

        """,
    }
  })
}

test "a street that's a filling point waits if it wants more than was brought" with scenarios {
  round = """
    capacity 4
    start Depot
    fill Lake Road
    stop Lake Road: 4 at 70%, 5 at 30%
    distance Depot <-> Lake Road: 2
    """

  with_tool(() => {
    expect run_command("-", input: round) == CommandResult {
      stdout: """
        DRIVER'S CARD

        Start at Depot with a full tank of 4 drums.
        Go straight to Lake Road.

        1. Lake Road
           If you run dry before the street is served, refill at Lake Road and come back.
           When the street is served, return to Depot.

        WHAT TO EXPECT                  With this card  Refilling only when empty

        Expected distance                     4.000 km                   4.000 km

        Chance of waiting for a refill
        1. Lake Road                             30.0%                      30.0%

        """,
    }
  })
}

test "a street that waits on one day in 10^30 isn't shown as 0%" with scenarios {
  // The second visit waits only if it and the first both want their larger amount.
  round = """
    capacity 2
    start Depot
    stop A: 0 at 99.9999999999999%, 1 at 0.0000000000001%
    stop A: 1 at 99.9999999999999%, 2 at 0.0000000000001%
    stop A: 0 at 0.0000000000001%, 3 at 99.9999999999999%
    distance Depot <-> A: 1
    """

  with_tool(() => {
    expect run_command("-", input: round).stdout.ends_with("""
      1. A                                        0%                         0%
      2. A                                     <0.1%                      <0.1%
      3. A                                    >99.9%                     >99.9%

      """)
  })
}

test "a mistake in the round exits with 1, and prints no card" with scenarios {
  with_tool(() => {
    expect run_command("bad")
      == CommandResult { exit_code: 1, stderr: "refill: bad: line 2: a place needs a name\n" }
    expect run_command("-")
      == CommandResult { exit_code: 1, stderr: "refill: -: there's no `capacity` line\n" }
    expect run_command("binary")
      == CommandResult { exit_code: 1, stderr: "refill: binary: this isn't UTF-8 text\n" }
  })
}

test "a slip in the capacity is refused by its line, with the limit" with scenarios {
  capacity = each("100001", "120000000000", "9".repeat(30), "9".repeat(10_000))
  round = "# A slip of the finger\n" + temple_round.replace("capacity 6", "capacity {capacity}")
  with_tool(() => {
    expect run_command("-", input: round) == CommandResult {
      exit_code: 1,
      stderr: "refill: -: line 2: the tank can hold at most 100000 drums\n",
    }
  })
}

test "the largest tank is planned for" with scenarios {
  round = temple_round
    .replace("capacity 6", "capacity 100000")
    .replace("2 at 50%, 6 at 50%", "40000 at 50%, 100000 at 50%")
    .replace("3 at 75%, 5 at 25%", "60000 at 100%")

  with_tool(() => {
    expect run_command("-", input: round) == CommandResult {
      stdout: """
        DRIVER'S CARD

        Start at Depot with a full tank of 100000 drums.
        Go straight to Temple Street.

        1. Temple Street
           If you run dry before the street is served, refill at Lake and come back.
           0 to 59999 drums left:       REFILL at Lake, then go to Market Lane.
           60000 to 100000 drums left:  Go straight to Market Lane.

        2. Market Lane
           If you run dry before the street is served, refill at Lake and come back.
           When the street is served, return to Depot.

        WHAT TO EXPECT                  With this card  Refilling only when empty

        Expected distance                     6.750 km                   6.750 km

        Chance of waiting for a refill
        1. Temple Street                            0%                         0%
        2. Market Lane                              0%                         0%

        """,
    }
  })
}

test "a street may want more than the largest tank holds" with scenarios {
  round = temple_round
    .replace("2 at 50%, 6 at 50%", "6 at 2/3, 600001 at 1/3")
    .replace("3 at 75%, 5 at 25%", "5 at 100%")

  with_tool(() => {
    expect run_command("--exact -", input: round) == CommandResult {
      stdout: """
        DRIVER'S CARD

        Start at Depot with a full tank of 6 drums.
        Go straight to Temple Street.

        1. Temple Street
           If you run dry before the street is served, refill at Lake and come back.
           0 to 4 drums left:  REFILL at Lake, then go to Market Lane.
           5 to 6 drums left:  Go straight to Market Lane.

        2. Market Lane
           If you run dry before the street is served, refill at Lake and come back.
           When the street is served, return to Depot.

        WHAT TO EXPECT                  With this card  Refilling only when empty

        Expected distance                  200021/3 km                200021/3 km

        Chance of waiting for a refill
        1. Temple Street                           1/3                        1/3
        2. Market Lane                               0                          0

        """,
    }
  })
}

test "a missing file or a wrong command line exits with 2" with scenarios {
  with_tool(() => {
    expect run_command("none")
      == CommandResult { exit_code: 2, stderr: "refill: none: no such file or folder\n" }
    expect run_command("").exit_code == 2
    expect run_command("round --nope").exit_code == 2
    expect run_command("--help").stdout.contains("usage: refill")
  })
}

test "the help shows how to ask for protection" with scenarios {
  with_tool(() => {
    help = run_command("--help").stdout
    expect help.lines().has("protect Luz Road: 0%") and help.lines().has("protect-all 25%")
  })
}

test "lost output exits with 3, on any command line that prints" with scenarios {
  words = ["", "round", "bad", "none", "--exact", "--help", "-h", "--version"]
  command = "{each(words)} {each(words)}".trim()
  with_tool(() => {
    usual = run_command(command)
    process = start_command(command)
    process.close_output()
    expect process.wait_for_exit(1m) == if usual.stdout.is_empty() { usual.exit_code } else { 3 }
  })
}
