// Reads each line of the dispatcher's file, whose format README.md describes. src/draft.stet checks
// the lines against each other, and builds the round.
import printf
import unicode
import ./draft { DistanceLine, Draft, RequestLine, StopLine }
import ./mistake { Mistake }
import ./odds
import ./roads { Place, RoadLength }
import ./round { Round }
import ./tank { Capacity, Drums, max_capacity }

type Kilometres = Decimal(3)

pub fn parse(text: Str) -> Round {
  var draft = Draft()
  for index, line in split_lines(text) {
    read_line(edit draft, index + 1, single_spaced(line)) catch e {
      // The message may quote the line, and is printed to a terminal.
      fail Mistake { message: printf.replace_control_chars(e.message), line: index + 1 }
    }
  }

  draft.round()
}

// Text that's pasted from elsewhere may have line breaks other than LF and CR LF. If one were
// missed, a comment would swallow the line after it.
fn split_lines(text: Str) -> List<Str> {
  text.lines().flat_map(line => unicode.split_where(line, ends_line))
}

fn ends_line(char: Char) -> Bool {
  char is '\r' | '\u{b}' | '\u{c}' | '\u{85}' | '\u{2028}' | '\u{2029}'
}

// Tabs and no-break spaces count as spaces.
fn single_spaced(line: Str) -> Text {
  var spaced = ""
  for char in line.chars {
    spaced.push_char(if char.is_space() { ' ' } else { char })
  }

  spaced.words().list().join(" ")
}

// A second `capacity`, `start` or `refill-up-to` is refused before the rest of its line is read.
fn read_line(edit draft: Draft, number: Int, line: Str) {
  if line.is_empty() or line.starts_with("#") { return }

  (keyword, after) = line.cut(' ')
  rest = after else ""
  match keyword.lower_ascii() {
    "capacity" => {
      if draft.capacity is not none { fail Mistake { message: "the capacity is given twice" } }
      draft.capacity = parse_capacity(rest)
    }
    "start" => {
      if draft.start is not none { fail Mistake { message: "the start is given twice" } }
      start = parse_place(rest)
      draft.start = start
      draft.filling_points.push(start)
    }
    "fill" => draft.filling_points.push(parse_place(rest))
    "stop" => draft.add_stop(parse_stop(rest))
    "distance" => draft.distances.push(parse_distance(number, rest))
    "protect" => draft.add_request(parse_protect(number, rest))
    "protect-all" => draft.add_request(parse_protect_all(number, rest))
    "refill-up-to" => {
      if draft.refill_up_to is not none {
        fail Mistake { message: "`refill-up-to` is given twice" }
      }

      draft.refill_up_to =
        parse_tank_amount("refill-up-to", rest, too_many: "`refill-up-to` can be")
    }
    else => {
      keywords = "capacity, start, fill, stop, distance, protect, protect-all or refill-up-to"
      fail Mistake { message: "expected {keywords}, but found `{keyword}`" }
    }
  }
}

fn parse_capacity(text: Str) -> Capacity {
  Capacity.of(parse_tank_amount("capacity", text, too_many: "the tank can hold"))
    else fail Mistake { message: "the tank has to hold at least 1 drum" }
}

// Reads the one number after a keyword. If that's more drums than the largest tank holds, the
// message begins with `too_many`.
fn parse_tank_amount(keyword: Str, text: Str, too_many: Str) -> Drums {
  if text.words().count() != 1 { fail expected("{keyword} DRUMS") }
  if text.parse_size_clamped() is some(drums) and drums > max_capacity {
    fail Mistake { message: "{too_many} at most {max_capacity} drums" }
  }

  odds.parse_drums(text)
}

fn parse_place(text: Str) -> Place {
  place = Place(text.trim())
  if place.key.is_empty() { fail Mistake { message: "a place needs a name" } }
  if place.name.contains("->") { fail Mistake { message: "a name can't have `->` in it" } }
  place
}

fn parse_stop(text: Str) -> StopLine {
  (name, some(chances)) = text.cut_last(':') else fail expected("stop NAME: DRUMS at CHANCE, ...")
  StopLine { place: parse_place(name), odds: odds.parse(chances) }
}

fn parse_distance(line: Int, text: Str) -> DistanceLine {
  form = "distance NAME <-> NAME: KM"
  (places, some(kilometres)) = text.cut_last(':') else fail expected(form)
  is_two_way = places.contains("<->")
  (from, some(to)) = places.cut_text(if is_two_way { "<->" } else { "->" }) else fail expected(form)
  length = parse_length(kilometres.trim())
  DistanceLine { line, from: parse_place(from), to: parse_place(to), is_two_way, length }
}

fn parse_length(text: Str) -> RoadLength {
  kilometres = Kilometres.read(text.trim_suffix("km").trim())
    else fail Mistake { message: "`{text}` isn't a distance in km, with up to 3 decimal places" }
  RoadLength.of(kilometres.units) else fail Mistake { message: "`{text}` is negative or too long" }
}

fn parse_protect(line: Int, text: Str) -> RequestLine {
  form = "protect NAME: CHANCE"
  (name, some(limit)) = text.cut_last(':') else fail expected(form)
  if limit.is_empty() { fail expected(form) }
  RequestLine { line, street: parse_place(name), limit: odds.parse_chance(limit.trim()) }
}

fn parse_protect_all(line: Int, limit: Str) -> RequestLine {
  if limit.is_empty() { fail expected("protect-all CHANCE") }
  RequestLine { line, street: none, limit: odds.parse_chance(limit) }
}

fn expected(form: Str) -> Mistake { Mistake { message: "expected `{form}`" } }
