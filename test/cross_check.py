#!/usr/bin/env python3
"""Checks the built program on random rounds, from the file to the printed figures.

It follows the printed card as a driver would, and compares that with the best that a driver can
do. A round that lacks a distance which it needs has to be refused.
"""
import collections
import functools
import itertools
import math
import os
import random
import re
import subprocess
from fractions import Fraction


class Round:
    """A stop is known by its position, since a street may be visited twice."""

    def __init__(self, capacity, points, stops, odds, km):
        self.capacity, self.points, self.stops, self.odds = capacity, points, stops, odds
        self.km = km | {(place, place): 0 for place in points + stops}
        self.legs = list(zip(["Depot"] + stops, stops))

    def text(self, rng):
        """Writes the file. Only the points and the stops are kept in order."""
        points = [f"{'start' if point == 'Depot' else 'fill'} {point}" for point in self.points]
        stops = []
        for stop, odds in zip(self.stops, self.odds):
            entries = (f"{drums} at {p.numerator}/{p.denominator}" for drums, p in odds.items())
            stops.append(f"stop {stop}: {', '.join(entries)}")
        others = [f"capacity {self.capacity}"]
        for (a, b), km in self.km.items():
            is_two_way = self.km.get((b, a)) == km
            if a < b or not is_two_way:
                arrow = "<->" if is_two_way else "->"
                others.append(f"distance {a.upper()} {arrow} {b}: {float(km)}")
        rng.shuffle(others)
        turns = [lines for lines in (points, stops, others) for _ in lines]
        rng.shuffle(turns)
        return "\n".join(lines.pop(0) for lines in turns)

    def via(self, a, point, b):
        return self.km[a, point] + self.km[point, b]

    def usable_points(self, a, b):
        return [point for point in self.points if (a, point) in self.km and (point, b) in self.km]

    def best_points(self, a, b):
        """Returns all that tie for the shortest, in the order that they're listed."""
        lengths = {point: self.via(a, point, b) for point in self.usable_points(a, b)}
        return [point for point in lengths if lengths[point] == min(lengths.values())]

    def refusals(self):
        """Returns a message for each distance that's needed and missing."""
        legs = self.legs + [(self.stops[-1], "Depot")]
        found = [f"no distance is given from {a} to {b}" for a, b in legs if (a, b) not in self.km]
        for a, b in self.legs:
            if not self.usable_points(b, b):
                found.append(f"no filling point has distances both from and to {b}")
            if not self.usable_points(a, b):
                found.append(f"no filling point has distances both from {a} and to {b}")
        named = set(self.stops).union(*(pair for pair in self.km if pair[0] != pair[1]))
        return found + [
            f"the filling point {point} isn't a stop, and no distance is given to or from it"
            for point in self.points
            if point not in named
        ]

    def pour(self, held, drums):
        """Serves a street a drum at a time, and returns what's left and the trips that it took."""
        trips = 0
        for _ in range(drums):
            if held == 0:
                held, trips = self.capacity, trips + 1
            held -= 1
        return held, trips

    def drive(self, early, emergency):
        """Returns the expected distance, and then each stop's chance of waiting.

        early[at, held] is where to refill on the way to a stop, if anywhere.
        """
        distance, waits = 0, [0] * len(self.stops)
        for day in itertools.product(*(odds.items() for odds in self.odds)):
            held, km, chance = self.capacity, 0, math.prod(p for _, p in day)
            for at, ((place, stop), (drums, _)) in enumerate(zip(self.legs, day)):
                if point := early[at, held]:
                    km, held = km + self.via(place, point, stop), self.capacity
                else:
                    km += self.km[place, stop]
                held, trips = self.pour(held, drums)
                if trips:
                    km += trips * self.via(stop, emergency[at], stop)
                    waits[at] += chance
            distance += chance * (km + self.km[self.stops[-1], "Depot"])
        return [distance, *waits]

    @functools.cache
    def least(self, at, held):
        """The least expected distance from here on, for a driver who may use any filling point."""
        if at == len(self.stops):
            return self.km[self.stops[-1], "Depot"]
        choices = [None] + self.usable_points(*self.legs[at])
        return min(self.least_by(point, at, held) for point in choices)

    @functools.cache
    def least_by(self, point, at, held):
        """The same, if this leg goes by a given point, or straight."""
        place, stop = self.legs[at]
        km = self.via(place, point, stop) if point else self.km[place, stop]
        trip = min(self.via(stop, each, stop) for each in self.usable_points(stop, stop))
        for drums, p in self.odds[at].items():
            left, trips = self.pour(self.capacity if point else held, drums)
            km += p * (trips * trip + self.least(at + 1, left))
        return km


def to_odds(counts):
    return {drums: Fraction(count, sum(counts.values())) for drums, count in counts.items()}


def small_round(rng):
    """A round that's small enough to try every plan, with a full table of whole kilometres."""
    capacity, points = rng.randint(1, 3), ["Depot", "Lake"]
    stops = ["A", "B", "C"][: rng.randint(1, 3)]
    odds = [to_odds({drums: rng.randint(1, 5) for drums in rng.sample(range(6), 3)}) for _ in stops]
    km = {pair: rng.randint(0, 9) for pair in itertools.permutations(points + stops, 2)}
    return Round(capacity, points, stops, odds, km)


def varied_round(rng):
    capacity = rng.randint(1, 15)
    points = ["Depot"] + rng.sample(["Lake", "Well", "Canal Bank", "A", "B"], rng.randint(0, 4))
    rng.shuffle(points)
    stops = rng.choices(["A", "B", "C", "D", "E", "Luz Road", "Depot"], k=rng.randint(1, 7))

    odds = []
    for _ in stops:
        most = rng.choice([capacity // 2, capacity, 3 * capacity])
        counts = {rng.randint(0, most): rng.choice([0, 1, 2, 3, 5000]) for _ in range(2)}
        odds.append(to_odds(counts | {rng.randint(0, most): rng.randint(1, 5)}))

    # With only a few lengths to pick from, ties are common.
    metres = rng.choice([range(10_000), range(0, 2000, 500)])
    left_out = rng.choice([0, 0.05, 0.15, 0.3])
    km = {}
    for a, b in itertools.combinations(sorted(set(points + stops)), 2):
        there, back = (Fraction(rng.choice(metres), 1000) for _ in range(2))
        km[a, b], km[b, a] = there, rng.choice([there, back])
    km = {pair: length for pair, length in km.items() if rng.random() >= left_out}
    return Round(capacity, points, stops, odds, km)


def read_card(output, case):
    """Returns where to refill early and in an emergency. Every amount needs just one line."""
    _, opening, *parts = output.split("\n\nWHAT TO EXPECT")[0].split("\n\n")
    assert len(parts) == len(case.stops)

    def read_step(step, at):
        stop = case.stops[at]
        return re.fullmatch(rf"(?:REFILL at (.+), then go|Go straight) to {stop}\.", step)[1]

    start, step = opening.splitlines()
    assert re.fullmatch(rf"Start at Depot with a full tank of {case.capacity} drums?\.", start)
    early, emergency = {(0, case.capacity): read_step(step, 0)}, []
    for at, part in enumerate(parts):
        title, dry, *lines = (line.strip() for line in part.splitlines())
        assert title == f"{at + 1}. {case.stops[at]}"
        wording = r"If you run dry before the street is served, refill at (.+) and come back\."
        emergency.append(re.fullmatch(wording, dry)[1])
        if at + 1 == len(parts):
            assert lines == ["When the street is served, return to Depot."]
            break

        amounts = []
        for line in lines:
            low, high, step = re.fullmatch(r"(\d+)(?: to (\d+))? drums? left: +(.+)", line).groups()
            for held in range(int(low), int(high or low) + 1):
                amounts.append(held)
                early[at + 1, held] = read_step(step, at + 1)
        assert amounts == list(range(case.capacity + 1))
    return early, emergency


def read_figures(output):
    """Returns the advised plan's column, and that of refilling only when empty."""
    lines = output.split("WHAT TO EXPECT")[1].splitlines()[1:]
    rows = [cells[1:] for line in lines if len(cells := re.split("  +", line)) > 1]
    return [list(column) for column in zip(*rows, strict=True)]


def exact(distance, *waits):
    return [f"{distance} km", *map(str, waits)]


def rounded(distance, *waits):
    def thousandths(number):
        return math.floor(1000 * number + Fraction(1, 2))

    def percentage(chance):
        if chance in (0, 1):
            return f"{100 * chance}%"
        tenths = thousandths(chance)
        return {0: "<0.1%", 1000: ">99.9%"}.get(tenths, f"{tenths / 10:.1f}%")

    return [f"{thousandths(distance) / 1000:.3f} km", *map(percentage, waits)]


def run(text, *options):
    command = [os.environ["PROGRAM"], *options, "-"]
    done = subprocess.run(command, input=text, text=True, capture_output=True)
    return done.returncode, done.stdout, done.stderr


def check(case, text):
    """Returns the kinds of case that this round turned out to cover."""
    if refusals := case.refusals():
        assert run(text) in [(1, "", f"refill: -: {refusal}\n") for refusal in refusals]
        return {"a round that's refused"}

    runs = run(text, "--exact"), run(text)
    assert all(code == 0 and errors == "" for code, _, errors in runs)
    exact_output, rounded_output = (output for _, output, _ in runs)
    early, emergency = read_card(exact_output, case)
    assert read_card(rounded_output, case) == (early, emergency)

    on_the_way = [case.best_points(*leg)[0] for leg in case.legs]
    nearest = [case.best_points(stop, stop)[0] for stop in case.stops]
    assert emergency == nearest

    # Every line of the card is the best choice, even for an amount that the odds rule out.
    has_tied_choice = False
    for (at, held), advice in early.items():
        saving = case.least_by(None, at, held) - case.least_by(on_the_way[at], at, held)
        may_want_more = any(p > 0 and drums > held for drums, p in case.odds[at].items())
        refills = saving > 0 or (saving == 0 and held < case.capacity and may_want_more)
        assert advice == (on_the_way[at] if refills else None)
        has_tied_choice |= saving == 0 and held < case.capacity

    def refilling(choices):
        points = (on_the_way[at] for at, _ in early)
        plan = {key: refills and point for key, refills, point in zip(early, choices, points)}
        return case.drive(plan, nearest)

    advised, usual = case.drive(early, emergency), refilling([held == 0 for _, held in early])
    assert read_figures(exact_output) == [exact(*advised), exact(*usual)]
    assert read_figures(rounded_output) == [rounded(*advised), rounded(*usual)]
    assert advised[0] == case.least(0, case.capacity) <= usual[0]
    if len(early) <= 9:
        every_plan = itertools.product([False, True], repeat=len(early))
        assert min(refilling(choices)[0] for choices in every_plan) == advised[0]

    places = set(case.points + case.stops)
    kinds = {
        "a distance left out": len(case.km) < len(places) ** 2,
        "a point that a leg can't use": any(
            case.usable_points(*leg) != case.points for leg in case.legs
        ),
        "a street visited twice": len(set(case.stops)) < len(case.stops),
        "a street visited twice running": any(a == b for a, b in case.legs[1:]),
        "a stop that's a filling point": any(stop in case.points for stop in case.stops),
        "one filling point": len(case.points) == 1,
        "four or more filling points": len(case.points) >= 4,
        "a tie between points": any(len(case.best_points(s, s)) > 1 for s in case.stops),
        "a tie between choices": has_tied_choice,
        "a long round with a large tank": len(case.stops) >= 5 and case.capacity >= 8,
        "a chance below 0.1%": "<0.1%" in rounded_output,
        "a chance above 99.9%": ">99.9%" in rounded_output,
    }
    return {kind for kind, is_covered in kinds.items() if is_covered}


covered = collections.Counter()
for make_round, count in (small_round, 150), (varied_round, 500):
    for seed in range(count):
        rng = random.Random(seed)
        case = make_round(rng)
        text = case.text(rng)
        try:
            covered.update(check(case, text))
        except Exception:
            print(f"{make_round.__name__}, seed {seed}:", text, *run(text, "--exact"), sep="\n")
            raise

# A change to how rounds are drawn mustn't quietly stop reaching one of the 13 kinds.
assert len(covered) == 13 and min(covered.values()) >= 20, covered
