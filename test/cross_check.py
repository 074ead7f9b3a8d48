#!/usr/bin/env python3
"""Checks the built program on random small rounds, from the file to the printed figures.

It follows the printed card as a driver would, and compares that with every possible plan.
"""
import itertools
import os
import random
import re
import subprocess
from fractions import Fraction

POINTS = ["Depot", "Lake"]


class Round:
    def __init__(self, rng):
        self.capacity = rng.randint(1, 3)
        self.stops = ["A", "B", "C"][: rng.randint(1, 3)]
        self.odds = {}
        for stop in self.stops:
            counts = {drums: rng.randint(1, 5) for drums in rng.sample(range(6), 3)}
            self.odds[stop] = {d: Fraction(n, sum(counts.values())) for d, n in counts.items()}
        pairs = itertools.permutations(POINTS + self.stops, 2)
        self.km = {pair: rng.randint(0, 9) for pair in pairs}
        self.km["Depot", "Depot"] = 0

    def text(self):
        lines = [f"capacity {self.capacity}", "start Depot", "fill Lake"]
        for stop, odds in self.odds.items():
            entries = (f"{drums} at {p.numerator}/{p.denominator}" for drums, p in odds.items())
            lines.append(f"stop {stop}: {', '.join(entries)}")
        lines += [f"distance {a} -> {b}: {km}" for (a, b), km in self.km.items() if a != b]
        return "\n".join(lines)

    def via(self, a, point, b):
        return self.km[a, point] + self.km[point, b]

    def best_point(self, a, b):
        return min(POINTS, key=lambda point: self.via(a, point, b))

    def drive(self, early, emergency):
        """Returns the expected distance, and then each stop's chance of waiting.

        early[stop, held] is where to refill on the way to a stop, if anywhere.
        """
        distance, waits = 0, dict.fromkeys(self.stops, 0)
        for day in itertools.product(*(self.odds[stop].items() for stop in self.stops)):
            place, held, km, chance, waited = "Depot", self.capacity, 0, 1, set()
            for stop, (drums, p) in zip(self.stops, day):
                chance *= p
                if point := early[stop, held]:
                    km, held = km + self.via(place, point, stop), self.capacity
                else:
                    km += self.km[place, stop]
                for _ in range(drums):
                    if held == 0:
                        km, held = km + self.via(stop, emergency[stop], stop), self.capacity
                        waited.add(stop)
                    held -= 1
                place = stop
            distance += chance * (km + self.km[place, "Depot"])
            for stop in waited:
                waits[stop] += chance
        return [distance, *waits.values()]


def read_card(output, capacity):
    early, emergency = {}, {}
    step = r"(?:REFILL at (\w+), then go|Go straight) to (\w+)\."
    point, stop = re.search(rf"^{step}", output, re.M).groups()
    early[stop, capacity] = point
    for low, high, point, stop in re.findall(rf"(\d+)(?: to (\d+))? drums? left: +{step}", output):
        for held in range(int(low), int(high or low) + 1):
            assert (stop, held) not in early, output
            early[stop, held] = point
    for stop, point in re.findall(r"\. (\w+)\n +If you run dry here, refill at (\w+)", output):
        emergency[stop] = point
    return early, emergency


def check(case):
    command = [os.environ["PROGRAM"], "--exact", "-"]
    output = subprocess.check_output(command, input=case.text(), text=True)
    rows = re.findall(r"  ([\d/]+)(?: km)? +([\d/]+)(?: km)?$", output, re.M)
    advised, usual = ([Fraction(cell) for cell in column] for column in zip(*rows))
    context = f"{case.text()}\n{output}"

    early, emergency = read_card(output, case.capacity)
    assert case.drive(early, emergency) == advised, context

    previous = dict(zip(case.stops, ["Depot"] + case.stops))
    nearest = {stop: case.best_point(stop, stop) for stop in case.stops}

    def refilling(choices):
        points = (case.best_point(previous[stop], stop) for stop, _ in early)
        plan = {key: refills and point for key, refills, point in zip(early, choices, points)}
        return case.drive(plan, nearest)

    assert refilling([held == 0 for _, held in early]) == usual, context
    every_plan = itertools.product([False, True], repeat=len(early))
    assert min(refilling(choices)[0] for choices in every_plan) == advised[0], context


for seed in range(150):
    check(Round(random.Random(seed)))
