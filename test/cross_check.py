#!/usr/bin/env python3
"""Checks the built program on random rounds, from the file to the printed figures.

It follows the printed card as a driver would, and compares that with the best that a driver can
do within the granted requests and `refill-up-to`. A round has to be refused if it lacks a distance
which it needs, or has a point that no refill can use, or a street twice in a row.
"""
import collections
import functools
import itertools
import math
import multiprocessing
import os
import random
import re
import subprocess
from fractions import Fraction


class Round:
    """A stop is known by its position, since a street may be visited twice."""

    def __init__(self, capacity, points, stops, odds, km):
        self.capacity, self.points, self.stops, self.odds = capacity, points, stops, odds
        self.km = km | {(place, place): 0 for place in points + stops}
        self.legs = list(zip(["Depot"] + stops, stops))
        self.requests = []  # Each is a street, or None for every street, and a limit.
        self.up_to = None

    def text(self, rng):
        """Writes the file. Only the points, the stops and the requests are kept in order."""
        points = [f"{'start' if point == 'Depot' else 'fill'} {point}" for point in self.points]
        stops = []
        for stop, odds in zip(self.stops, self.odds):
            entries = (f"{drums} at {p.numerator}/{p.denominator}" for drums, p in odds.items())
            stops.append(f"stop {stop}: {', '.join(entries)}")
        others = [f"capacity {self.capacity}"]
        if self.up_to is not None:
            others.append(f"refill-up-to {self.up_to}")
        for (a, b), km in self.km.items():
            is_two_way = self.km.get((b, a)) == km
            if a < b or not is_two_way:
                arrow = "<->" if is_two_way else "->"
                others.append(f"distance {a.upper()} {arrow} {b}: {float(km)}")
        rng.shuffle(others)
        requests = []
        for street, limit in self.requests:
            start = f"protect {street.lower()}:" if street else "protect-all"
            requests.append(f"{start} {limit.numerator}/{limit.denominator}")
        turns = [lines for lines in (points, stops, requests, others) for _ in lines]
        rng.shuffle(turns)
        return "\n".join(lines.pop(0) for lines in turns)

    def via(self, a, point, b):
        return self.km[a, point] + self.km[point, b]

    def usable_points(self, a, b):
        return [point for point in self.points if (a, point) in self.km and (point, b) in self.km]

    def best_points(self, a, b):
        """Returns all that tie for the shortest, in the order that they're listed."""
        lengths = {point: self.via(a, point, b) for point in self.usable_points(a, b)}
        return [point for point in lengths if lengths[point] == min(lengths.values())]

    def repeats(self, text):
        """Returns a message for each stop that's at the same street as the one before it."""
        numbers = [n for n, line in enumerate(text.splitlines(), 1) if line.startswith("stop ")]
        later = zip(numbers[1:], self.legs[1:])
        return [f"line {n}: {b} is a stop twice in a row" for n, (a, b) in later if a == b]

    def refusals(self):
        """Returns a message for each distance that's needed and missing."""
        legs = self.legs + [(self.stops[-1], "Depot")]
        found = [f"no distance is given from {a} to {b}" for a, b in legs if (a, b) not in self.km]
        for a, b in self.legs:
            if not self.usable_points(b, b):
                found.append(f"no filling point has distances both from and to {b}")
            if not self.usable_points(a, b):
                found.append(f"no filling point has distances both from {a} and to {b}")
        named = set(self.stops).union(*(pair for pair in self.km if pair[0] != pair[1]))
        refills = self.legs + [(stop, stop) for stop in self.stops]
        for point in self.points:
            start = f"the filling point {point}"
            if point not in named:
                found.append(f"{start} isn't a stop, and no distance is given to or from it")
            elif not any(point in self.usable_points(a, b) for a, b in refills):
                found.append(f"{start} doesn't have both distances for any refill")
        return found

    def pour(self, held, drums):
        """Serves a street a drum at a time, and returns what's left and the trips that it took."""
        trips = 0
        for _ in range(drums):
            if held == 0:
                held, trips = self.capacity, trips + 1
            held -= 1
        return held, trips

    def drive(self, early, emergency):
        """Returns the expected distance, and then each stop's chance of waiting.

        early[at, held] is where to refill on the way to a stop, if anywhere.
        """
        distance, waits = 0, [0] * len(self.stops)
        for day in itertools.product(*(odds.items() for odds in self.odds)):
            held, km, chance = self.capacity, 0, math.prod(p for _, p in day)
            for at, ((place, stop), (drums, _)) in enumerate(zip(self.legs, day)):
                if point := early[at, held]:
                    km, held = km + self.via(place, point, stop), self.capacity
                else:
                    km += self.km[place, stop]
                held, trips = self.pour(held, drums)
                if trips:
                    km += trips * self.via(stop, emergency[at], stop)
                    waits[at] += chance
            distance += chance * (km + self.km[self.stops[-1], "Depot"])
        return [distance, *waits]

    def risk(self, at, amount):
        return sum(p for drums, p in self.odds[at].items() if drums > amount)

    def most_risk(self, requests, at):
        """The greatest risk that the requests allow at a stop."""
        limits = [limit for street, limit in requests if street in (None, self.stops[at])]
        return max(min(limits, default=1), self.risk(at, self.capacity))

    def may_go_straight(self, requests, at, held):
        return self.risk(at, held) <= self.most_risk(requests, at)

    def may_refill(self, held):
        return self.up_to is None or held <= self.up_to

    @functools.cache
    def possible(self, at):
        """Returns the amounts that the tanker may set out for a stop with."""
        if at == 0:
            return {self.capacity}
        brought = self.possible(at - 1) | {self.capacity}
        demands = [drums for drums, p in self.odds[at - 1].items() if p > 0]
        return {self.pour(held, drums)[0] for held in brought for drums in demands}

    @functools.cache
    def least(self, requests, at, held):
        """The least expected distance from here on, for a driver who may use any filling point."""
        if at == len(self.stops):
            return self.km[self.stops[-1], "Depot"]
        choices = self.usable_points(*self.legs[at]) if self.may_refill(held) else []
        if not choices or self.may_go_straight(requests, at, held):
            choices.append(None)
        return min(self.least_by(requests, point, at, held) for point in choices)

    @functools.cache
    def least_by(self, requests, point, at, held):
        """The same, if this leg goes by a given point, or straight."""
        place, stop = self.legs[at]
        km = self.via(place, point, stop) if point else self.km[place, stop]
        trip = min(self.via(stop, each, stop) for each in self.usable_points(stop, stop))
        for drums, p in self.odds[at].items():
            left, trips = self.pour(self.capacity if point else held, drums)
            km += p * (trips * trip + self.least(requests, at + 1, left))
        return km

    def saving(self, requests, at, held):
        """How much shorter it is to refill on the way to a stop than to go straight."""
        point = self.best_points(*self.legs[at])[0]
        return self.least_by(requests, None, at, held) - self.least_by(requests, point, at, held)

    def should_refill(self, requests, at, held):
        if not self.may_refill(held):
            return False
        if not self.may_go_straight(requests, at, held):
            return True
        saving = self.saving(requests, at, held)
        return saving > 0 or (saving == 0 and held < self.capacity and self.risk(at, held) > 0)

    def grant(self, usual_km):
        """Returns the granted requests, and for each request, its verdict and its figure."""
        granted, verdicts = (), []
        for request in self.requests:
            lines = [(at, n) for at in range(len(self.stops)) for n in self.possible(at)]
            forced = [n for at, n in lines if not self.may_go_straight([request], at, n)]
            if not all(map(self.may_refill, forced)):
                verdicts.append(("ruled out", max(forced)))
                continue
            km = self.least((*granted, request), 0, self.capacity)
            if km <= usual_km:
                verdicts.append(("granted", km - self.least(granted, 0, self.capacity)))
                granted += (request,)
            else:
                verdicts.append(("too long", km - usual_km))
        return granted, verdicts


def to_odds(counts):
    return {drums: Fraction(count, sum(counts.values())) for drums, count in counts.items()}


def small_round(rng):
    """A round that's small enough to try every plan, with a full table of whole kilometres."""
    capacity, points = rng.randint(1, 3), ["Depot", "Lake"]
    stops = ["A", "B", "C"][: rng.randint(1, 3)]
    odds = [to_odds({drums: rng.randint(1, 5) for drums in rng.sample(range(6), 3)}) for _ in stops]
    km = {pair: rng.randint(0, 9) for pair in itertools.permutations(points + stops, 2)}
    return Round(capacity, points, stops, odds, km)


def varied_round(rng):
    capacity = rng.randint(1, 15)
    points = ["Depot"] + rng.sample(["Lake", "Well", "Canal Bank", "A", "B"], rng.randint(0, 4))
    rng.shuffle(points)
    streets, stops = ["A", "B", "C", "D", "E", "Luz Road", "Depot"], []
    may_repeat = rng.random() < 0.1  # A street twice in a row is refused, so it's kept rare.
    for _ in range(rng.randint(1, 7)):
        stops.append(rng.choice([each for each in streets if may_repeat or [each] != stops[-1:]]))

    odds = []
    for _ in stops:
        most = rng.choice([capacity // 2, capacity, 3 * capacity])
        counts = {rng.randint(0, most): rng.choice([0, 1, 2, 3, 5000]) for _ in range(2)}
        odds.append(to_odds(counts | {rng.randint(0, most): rng.randint(1, 5)}))

    # With only a few lengths to pick from, ties are common.
    metres = rng.choice([range(10_000), range(0, 2000, 500)])
    left_out = rng.choice([0, 0.05, 0.15, 0.3])
    km = {}
    for a, b in itertools.combinations(sorted(set(points + stops)), 2):
        there, back = (Fraction(rng.choice(metres), 1000) for _ in range(2))
        km[a, b], km[b, a] = there, rng.choice([there, back])
    km = {pair: length for pair, length in km.items() if rng.random() >= left_out}
    return Round(capacity, points, stops, odds, km)


def with_requests(case, rng):
    streets = [None, *sorted(set(case.stops))]
    for street in rng.sample(streets, rng.randint(1, len(streets))):
        # Some limits are exactly the risk of an amount.
        at = case.stops.index(street) if street else -1
        risk = case.risk(at, rng.randint(0, case.capacity))
        case.requests.append((street, rng.choice([0, risk, Fraction(rng.randint(0, 10), 10)])))
    return case


def small_protected_round(rng):
    case = small_round(rng)
    if rng.random() < 0.5:
        # With small demands and lopsided odds, plans often tie or are less than a metre apart.
        amounts = range(case.capacity + 1)
        case.odds = [to_odds({n: rng.choice([1, 2, 50_000]) for n in amounts}) for _ in case.stops]
    return with_requests(case, rng)


def varied_protected_round(rng):
    return with_requests(varied_round(rng), rng)


def with_up_to(case, rng):
    case.up_to = rng.randint(0, case.capacity + 1)
    return case


def small_round_with_up_to(rng):
    return with_up_to((small_round if rng.random() < 0.25 else small_protected_round)(rng), rng)


def varied_round_with_up_to(rng):
    return with_up_to((varied_round if rng.random() < 0.25 else varied_protected_round)(rng), rng)


def read_card(output, case):
    """Returns where to refill early and in an emergency. Every amount needs just one line."""
    _, opening, *parts = output.split("\n\nWHAT TO EXPECT")[0].split("\n\n")
    assert len(parts) == len(case.stops)

    def read_step(step, at):
        stop = case.stops[at]
        return re.fullmatch(rf"(?:REFILL at (.+), then go|Go straight) to {stop}\.", step)[1]

    start, step = opening.splitlines()
    assert re.fullmatch(rf"Start at Depot with a full tank of {case.capacity} drums?\.", start)
    early, emergency = {(0, case.capacity): read_step(step, 0)}, []
    for at, part in enumerate(parts):
        title, dry, *lines = (line.strip() for line in part.splitlines())
        assert title == f"{at + 1}. {case.stops[at]}"
        wording = r"If you run dry before the street is served, refill at (.+) and come back\."
        emergency.append(re.fullmatch(wording, dry)[1])
        if at + 1 == len(parts):
            assert lines == ["When the street is served, return to Depot."]
            break

        amounts = []
        for line in lines:
            low, high, step = re.fullmatch(r"(\d+)(?: to (\d+))? drums? left: +(.+)", line).groups()
            for held in range(int(low), int(high or low) + 1):
                amounts.append(held)
                early[at + 1, held] = read_step(step, at + 1)
        assert amounts == list(range(case.capacity + 1))
    return early, emergency


def read_figures(output):
    """Returns each plan's column, from its heading down."""
    lines = output.split("WHAT TO EXPECT")[1].split("\nPROTECTION\n")[0].splitlines()
    rows = [cells[1:] for line in lines if len(cells := re.split("  +", line)) > 1]
    return [list(column) for column in zip(*rows, strict=True)]


def exact(distance, *waits):
    return [f"{distance} km", *map(str, waits)]


def rounded(distance, *waits):
    def thousandths(number):
        return math.floor(1000 * number + Fraction(1, 2))

    def percentage(chance):
        if chance in (0, 1):
            return f"{100 * chance}%"
        tenths = thousandths(chance)
        return {0: "<0.1%", 1000: ">99.9%"}.get(tenths, f"{tenths / 10:.1f}%")

    return [f"{thousandths(distance) / 1000:.3f} km", *map(percentage, waits)]


def protection_section(case, verdicts, style):
    lines = []
    for (street, limit), (verdict, amount) in zip(case.requests, verdicts):
        name = street or "Every street"
        if verdict == "ruled out":
            lines.append(f"{name}: NOT GRANTED, needs refill-up-to {amount} or more.\n")
            continue
        [figure] = style(amount)
        if amount != 0 and figure == "0.000 km":
            figure = "<0.001 km"
        if verdict == "too long":
            lines.append(f"{name}: NOT GRANTED, {figure} longer than refilling only when empty.\n")
            continue
        lines.append(f"{name}: granted, adds {figure}.\n")
        for at, stop in enumerate(case.stops):
            if street in (None, stop) and case.risk(at, case.capacity) > limit:
                lines.append(f"   {at + 1}. {stop} is over the limit even with a full tank.\n")
    return "".join(lines)


def run(text, *options):
    command = [os.environ["PROGRAM"], *options, "-"]
    done = subprocess.run(command, input=text, text=True, capture_output=True)
    return done.returncode, done.stdout, done.stderr


def check(case, text):
    """Returns the kinds of case that this round turned out to cover."""
    if repeats := case.repeats(text):
        assert run(text) == (1, "", f"refill: -: {repeats[0]}\n")
        return {"a street twice in a row"}

    if refusals := case.refusals():
        outcome = run(text)
        assert outcome in [(1, "", f"refill: -: {refusal}\n") for refusal in refusals]
        if "for any refill" in outcome[2]:
            return {"a point that no refill can use"}
        return {"a round that's refused"}

    runs = run(text, "--exact"), run(text)
    assert all(code == 0 and errors == "" for code, _, errors in runs)
    exact_output, rounded_output = (output for _, output, _ in runs)
    early, emergency = read_card(exact_output, case)
    assert read_card(rounded_output, case) == (early, emergency)

    assert all(case.may_refill(held) for (_, held), point in early.items() if point)

    on_the_way = [case.best_points(*leg)[0] for leg in case.legs]
    nearest = [case.best_points(stop, stop)[0] for stop in case.stops]
    assert emergency == nearest

    def refilling(choices):
        points = (on_the_way[at] for at, _ in early)
        plan = {key: refills and point for key, refills, point in zip(early, choices, points)}
        return case.drive(plan, nearest)

    advised, usual = case.drive(early, emergency), refilling([held == 0 for _, held in early])
    unprotected = refilling([case.should_refill((), at, held) for at, held in early])
    granted, verdicts = case.grant(usual[0])

    # Every line of the card is the best choice, even for an amount that the odds rule out.
    has_tied_choice = False
    for (at, held), advice in early.items():
        assert advice == (on_the_way[at] if case.should_refill(granted, at, held) else None)
        has_tied_choice |= case.saving(granted, at, held) == 0 and held < case.capacity

    columns = [("With this card", advised), ("Refilling only when empty", usual)]
    if case.requests:
        columns.insert(1, ("Without protection", unprotected))
    for output, style in (exact_output, exact), (rounded_output, rounded):
        assert read_figures(output) == [[heading, *style(*plan)] for heading, plan in columns]
        sections = [protection_section(case, verdicts, style)] if case.requests else []
        assert output.split("\n\nPROTECTION\n")[1:] == sections

    assert all(waits <= case.most_risk(granted, at) for at, waits in enumerate(advised[1:]))
    assert advised[0] == case.least(granted, 0, case.capacity) <= usual[0]
    if len(early) <= 9:
        allowed = (
            {True, not case.may_go_straight(granted, at, held)} if case.may_refill(held) else {False}
            for at, held in early
        )
        assert min(refilling(choices)[0] for choices in itertools.product(*allowed)) == advised[0]

    places = set(case.points + case.stops)
    too_full = [(at, held) for at, held in early if not case.may_refill(held)]
    held_back = [at for at, held in too_full if case.saving(granted, at, held) > 0]
    kinds = {
        "a distance left out": len(case.km) < len(places) ** 2,
        "a point that a leg can't use": any(
            case.usable_points(*leg) != case.points for leg in case.legs
        ),
        "a street visited twice": len(set(case.stops)) < len(case.stops),
        "a stop that's a filling point": any(stop in case.points for stop in case.stops),
        "one filling point": len(case.points) == 1,
        "four or more filling points": len(case.points) >= 4,
        "a tie between points": any(len(case.best_points(s, s)) > 1 for s in case.stops),
        "a tie between choices": has_tied_choice,
        "a long round with a large tank": len(case.stops) >= 5 and case.capacity >= 8,
        "a chance below 0.1%": "<0.1%" in rounded_output,
        "a chance above 99.9%": ">99.9%" in rounded_output,
        "three plans of different lengths": unprotected[0] < advised[0] < usual[0],
        "protection that takes all the saving": unprotected[0] < advised[0] == usual[0],
        "a grant after a refusal": re.search("NOT GRANTED.*granted", rounded_output, re.DOTALL),
        "a difference below a metre": "<0.001 km" in rounded_output,
        "a stop that's over its limit": "over the limit" in rounded_output,
        "a shorter way that's ruled out at the start": 0 in held_back,
        "a shorter way that's ruled out later": any(at > 0 for at in held_back),
        "protection that costs something within refill-up-to": (
            held_back and unprotected[0] < advised[0]
        ),
        "a request that refill-up-to rules out": "needs refill-up-to" in rounded_output,
        "a grant that only an impossible amount stands against": any(
            not case.may_go_straight(granted, at, held) for at, held in too_full
        ),
        "a grant after such a request": re.search("needs.*granted", rounded_output, re.DOTALL),
    }
    return {kind for kind, is_covered in kinds.items() if is_covered}


def check_seed(make_round, seed):
    rng = random.Random(seed)
    case = make_round(rng)
    text = case.text(rng)
    try:
        return check(case, text)
    except Exception:
        output = run(text, "--exact")
        print(f"{make_round.__name__}, seed {seed}:", text, *output, sep="\n", flush=True)
        raise


def main():
    covered = collections.Counter()
    with multiprocessing.Pool(4) as pool:
        for make_round, count in [
            (small_round, 150),
            (varied_round, 500),
            (small_protected_round, 400),
            (varied_protected_round, 900),
            (small_round_with_up_to, 400),
            (varied_round_with_up_to, 1200),
        ]:
            for kinds in pool.imap(functools.partial(check_seed, make_round), range(count)):
                covered.update(kinds)

    # A change to how rounds are drawn mustn't quietly stop reaching one of the 25 kinds.
    assert len(covered) == 25 and min(covered.values()) >= 20, covered


if __name__ == "__main__":
    main()
