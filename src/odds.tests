import big { Integer }

fn weights(text: Str) -> List<(Int, Int)> {
  parse(text).demands.map(demand => (demand.drums, demand.weight))
}

fn refusal(text: Str) -> Text {
  _ = parse(text) catch e { return e.message }
  "accepted"
}

test "percentages and fractions go over their least common denominator" {
  expect weights("3 at 100%") == [(3, 1)]
  expect weights(" 4 at 12.5% ,0 at 87.50%") == [(4, 1), (0, 7)]
  expect weights("1 at 1/3, 2 at 50%, 3 at 5/30, 9 at 0%") == [(1, 2), (2, 3), (3, 1), (9, 0)]
}

test "the chances have to add up to exactly 100%" {
  expect refusal("1 at 33.3%, 2 at 33.3%, 3 at 33.3%") == "the chances add up to less than 100%"
  expect refusal("1 at 0%") == "the chances add up to less than 100%"
  expect refusal("1 at 2/3, 2 at 34%") == "the chances add up to more than 100%"
}

test "a badly written chance is refused" {
  word = each("25", "0.25", "%", ".5%", "5.%", "1.2.3%", "-5%", "+5%", "1/", "/2", "1/2/3", "1/2%")
  expect refusal("1 at {word}") == "`{word}` isn't a chance, such as 25%, 12.5% or 1/3"
}

test "a chance that's out of range is refused" {
  word = each("100.1%", "100.00000000000000000001%", "3/2", "1/0", "0/0")
  expect refusal("1 at {word}") == "`{word}` isn't between 0% and 100%"
}

test "other mistakes are named" {
  expected = "expected drums and their chance, as in `3 at 25%`, but found"
  expect refusal("") == "{expected} ``"
  expect refusal("1 at 50% 2 at 50%") == "{expected} `1 at 50% 2 at 50%`"
  expect refusal("1 at 50%, 1 at 50%") == "the chance of 1 is given twice"
  expect refusal("1.5 at 100%") == "`1.5` isn't a whole number of drums"
  expect refusal("-1 at 100%") == "`-1` isn't a whole number of drums"
}

test "numbers that are too large are refused" {
  expect refusal("99999999999999999 at 100%") == "`99999999999999999` is too many drums to count"
  expect refusal("1 at 1/99999999999999999999") == too_fine().message
  expect refusal("1 at 100.00000000000000%") == "accepted"
  expect refusal("1 at 100.000000000000000%") == "accepted"
  expect refusal("1 at 1/{(1 << 56) + 1}") == too_fine().message
  expect refusal("1 at 100.{"0".repeat(4997)}%") == "accepted"
  expect refusal("1 at 100.{"0".repeat(4998)}%") == too_fine().message
  expect refusal("1 at 1/{"9".repeat(5001)}") == too_fine().message
  expect refusal("1 at 1/4000000007, 2 at 1/4000000009") == too_fine().message
}

test "a percentage that's padded with zeros is read" {
  expect weights("1 at 25.000000000000000%, 2 at 75.000000000000000%") == [(1, 1), (2, 3)]
}

type Counts = List<u16> where it.any(count => count > 0)

test "counts of past days keep their proportions" (counts: Counts) {
  days = counts.sum(count => Int(count))
  odds = parse(List.filled_by(counts.size, at => "{at} at {counts[at]}/{days}").join(", "))
  expect odds.demands.size == counts.size
  for at, demand in odds.demands {
    expect demand.drums == at and demand.weight * days == Int(counts[at]) * odds.total
  }
}

type Denominator = Int where 1 <= it <= 1 << 56
type Factor = Int where it >= 1

test "a fraction is read by its value, whatever terms it's in" (
  number: Size,
  out_of: Denominator,
  factor: Factor,
) {
  times = number % (out_of + 1)
  common = times.gcd(out_of)
  scale = Integer.from_int(factor)
  bottom = scale.mul_int(out_of)
  expect weights(
    "0 at {scale.mul_int(times)}/{bottom}, 1 at {scale.mul_int(out_of - times)}/{bottom}"
  ) == [(0, times / common), (1, (out_of - times) / common)]
}

type Halvings = Int where 1 <= it <= 56

test "a percentage is read by its value, however many places it has" (
  halvings: Halvings,
  zeros: u8,
) {
  // 100% / 2^n is 100 * 5^n / 10^n percent, which ends within n decimal places.
  places = halvings + Int(zeros)
  digits = Integer.from_int(5).pow(halvings).mul_int(100).decimal() + "0".repeat(Int(zeros))
  padded = digits.pad_start(places + 1, '0')
  point = padded.size - places
  out_of = 1 << halvings
  expect weights("0 at {padded[..point]}.{padded[point..]}%, 1 at {out_of - 1}/{out_of}")
    == [(0, 1), (1, out_of - 1)]
}

type Hundredths = Int where 1 <= it <= 2499
type FirstShares = List<Hundredths> where 1 <= it.size <= 4

test "percentages are read exactly, and refused if they're even 0.01% out" (first: FirstShares) {
  rest = 10_000 - first.sum()
  for error in -1..=1 {
    var shares: List<Int> = first.map(share => Int(share))
    shares.push(rest + error)
    text = List
      .filled_by(shares.size, at => "{at} at {shares[at] / 100}.{(shares[at] % 100).zero_pad(2)}%")
      .join(", ")
    if error != 0 {
      expect refusal(text)
        == "the chances add up to {if error < 0 { "less" } else { "more" }} than 100%"
      continue
    }

    odds = parse(text)
    expect odds.demands.map(demand => demand.weight * 10_000)
      == shares.map(share => share * odds.total)
  }
}
