#!/usr/bin/env python3
"""Checks the built program on random rounds, from the file to the printed figures.

It follows the printed card as a driver would, and compares that with the best that a driver can
do within the granted requests and `refill-up-to`. A round has to be refused if it lacks a distance
which it needs, or has a point that no refill can use, or a street twice in a row.

rounds.py draws the rounds, refusals.py and planner.py say what each should get, printout.py reads
what it got, and kinds.py lists the kinds of round that have to be reached.
"""
import collections
import functools
import itertools
import multiprocessing
import os
import random
import subprocess

import kinds
import refusals
import rounds
from planner import Planner
from printout import exact, protection_section, read_card, read_figures, rounded

LEAST_OF_EACH_KIND = 20


def run(text, *options):
    command = [os.environ["PROGRAM"], *options, "-"]
    done = subprocess.run(command, input=text, text=True, capture_output=True)
    return done.returncode, done.stdout, done.stderr


class Outcome:
    """What the program printed for an accepted round, beside what the planner makes of it.

    `advised`, `unprotected` and `usual` are each an expected distance, and then the chances of
    waiting. The first is from following the printed card.
    """

    def __init__(self, case, text):
        runs = run(text, "--exact"), run(text)
        assert all(code == 0 and errors == "" for code, _, errors in runs)
        self.exact_output, self.rounded_output = (output for _, output, _ in runs)
        self.early, self.emergency = read_card(self.exact_output, case)
        self.lines = list(self.early)  # Each is a stop, and an amount on setting out for it.

        self.case, self.planner = case, Planner(case)
        self.on_the_way = [case.best_points(*leg)[0] for leg in case.legs]
        self.nearest = [case.best_points(stop, stop)[0] for stop in case.stops]
        self.advised = self.planner.drive(self.early, self.emergency)
        self.unprotected = self.drive(self.planner.should_refill((), *line) for line in self.lines)
        self.usual = self.drive(held == 0 for _, held in self.lines)
        self.granted, self.verdicts = self.planner.grant(self.usual[0])

    def drive(self, choices):
        """The figures for another card, given whether each of its lines says to refill."""
        early = {
            (at, held): refills and self.on_the_way[at]
            for (at, held), refills in zip(self.lines, choices)
        }
        return self.planner.drive(early, self.nearest)


def check_card(outcome):
    """Every line of the card is the best choice, even for an amount that the odds rule out."""
    assert read_card(outcome.rounded_output, outcome.case) == (outcome.early, outcome.emergency)
    assert outcome.emergency == outcome.nearest
    for (at, held), point in outcome.early.items():
        refills = outcome.planner.should_refill(outcome.granted, at, held)
        assert point == (outcome.on_the_way[at] if refills else None)


def check_figures(outcome):
    """Each column and each line under PROTECTION is right, both exact and rounded."""
    case = outcome.case
    columns = [("With this card", outcome.advised), ("Refilling only when empty", outcome.usual)]
    if case.requests:
        columns.insert(1, ("Without protection", outcome.unprotected))
    for output, style in (outcome.exact_output, exact), (outcome.rounded_output, rounded):
        assert read_figures(output) == [[heading, *style(*plan)] for heading, plan in columns]
        sections = [protection_section(case, outcome.verdicts, style)] if case.requests else []
        assert output.split("\n\nPROTECTION\n")[1:] == sections


def check_promises(outcome):
    """Following the card keeps `refill-up-to` and the granted limits, in the least distance."""
    planner, granted = outcome.planner, outcome.granted
    distance, *waits = outcome.advised
    assert all(planner.may_refill(held) for (_, held), point in outcome.early.items() if point)
    assert all(chance <= planner.most_risk(granted, at) for at, chance in enumerate(waits))
    assert distance == planner.least(granted, 0, outcome.case.capacity) <= outcome.usual[0]


def check_every_plan(outcome):
    """No other card that's allowed is shorter. This tries them all, so the round has to be tiny."""

    def allowed_choices(at, held):
        if not outcome.planner.may_refill(held):
            return [False]
        may_go_straight = outcome.planner.may_go_straight(outcome.granted, at, held)
        return [True, False] if may_go_straight else [True]

    cards = itertools.product(*(allowed_choices(*line) for line in outcome.lines))
    assert min(outcome.drive(choices)[0] for choices in cards) == outcome.advised[0]


def check_refusal(text, messages):
    """The round is refused with one of the messages, which is returned."""
    result = run(text)
    assert result in [(1, "", f"refill: -: {message}\n") for message in messages]
    return result[2]


def check(case, text):
    """Returns the kinds of round that this one turned out to be."""
    if messages := refusals.messages(case, text):
        return kinds.among(kinds.REFUSED, check_refusal(text, messages))

    outcome = Outcome(case, text)
    check_card(outcome)
    check_figures(outcome)
    check_promises(outcome)
    if len(outcome.lines) <= 9:
        check_every_plan(outcome)
    return kinds.among(kinds.ACCEPTED, outcome)


def check_seed(batch, seed):
    rng = random.Random(seed)
    case = rounds.draw(batch, rng)
    text = rounds.file_text(case, rng)
    try:
        return check(case, text)
    except Exception:
        output = run(text, "--exact")
        print(f"{batch}, seed {seed}:", text, *output, sep="\n", flush=True)
        raise


def main():
    reached = collections.Counter()
    with multiprocessing.Pool(4) as pool:
        for batch in rounds.BATCHES:
            for found in pool.imap(functools.partial(check_seed, batch), range(batch.count)):
                reached.update(found)

    # A change to how rounds are drawn mustn't quietly stop reaching some kind.
    for kind in kinds.REFUSED | kinds.ACCEPTED:
        assert reached[kind] >= LEAST_OF_EACH_KIND, f"only {reached[kind]} rounds had {kind}"


if __name__ == "__main__":
    main()
