#!/usr/bin/env python3
"""Checks the built program on random rounds, from the file to the printed figures.

It follows the printed card as a driver would, and compares that with the best that a driver can
do within the granted requests and `refill-up-to`. A round has to be refused if it lacks a distance
which it needs, or has a point that no refill can use, or a street twice in a row.
"""
import collections
import functools
import itertools
import multiprocessing
import os
import random
import re
import subprocess

import refusals
import rounds
from planner import Planner
from printout import exact, protection_section, read_card, read_figures, rounded


def run(text, *options):
    command = [os.environ["PROGRAM"], *options, "-"]
    done = subprocess.run(command, input=text, text=True, capture_output=True)
    return done.returncode, done.stdout, done.stderr


def check(case, text):
    """Returns the kinds of case that this round turned out to cover."""
    if repeats := refusals.repeats(case, text):
        assert run(text) == (1, "", f"refill: -: {repeats[0]}\n")
        return {"a street twice in a row"}

    if messages := refusals.missing_distances(case):
        outcome = run(text)
        assert outcome in [(1, "", f"refill: -: {message}\n") for message in messages]
        if "for any refill" in outcome[2]:
            return {"a point that no refill can use"}
        return {"a round that's refused"}

    planner = Planner(case)
    runs = run(text, "--exact"), run(text)
    assert all(code == 0 and errors == "" for code, _, errors in runs)
    exact_output, rounded_output = (output for _, output, _ in runs)
    early, emergency = read_card(exact_output, case)
    assert read_card(rounded_output, case) == (early, emergency)

    assert all(planner.may_refill(held) for (_, held), point in early.items() if point)

    on_the_way = [case.best_points(*leg)[0] for leg in case.legs]
    nearest = [case.best_points(stop, stop)[0] for stop in case.stops]
    assert emergency == nearest

    def refilling(choices):
        points = (on_the_way[at] for at, _ in early)
        plan = {key: refills and point for key, refills, point in zip(early, choices, points)}
        return planner.drive(plan, nearest)

    advised, usual = planner.drive(early, emergency), refilling([held == 0 for _, held in early])
    unprotected = refilling([planner.should_refill((), at, held) for at, held in early])
    granted, verdicts = planner.grant(usual[0])

    # Every line of the card is the best choice, even for an amount that the odds rule out.
    has_tied_choice = False
    for (at, held), advice in early.items():
        assert advice == (on_the_way[at] if planner.should_refill(granted, at, held) else None)
        has_tied_choice |= planner.saving(granted, at, held) == 0 and held < case.capacity

    columns = [("With this card", advised), ("Refilling only when empty", usual)]
    if case.requests:
        columns.insert(1, ("Without protection", unprotected))
    for output, style in (exact_output, exact), (rounded_output, rounded):
        assert read_figures(output) == [[heading, *style(*plan)] for heading, plan in columns]
        sections = [protection_section(case, verdicts, style)] if case.requests else []
        assert output.split("\n\nPROTECTION\n")[1:] == sections

    assert all(waits <= planner.most_risk(granted, at) for at, waits in enumerate(advised[1:]))
    assert advised[0] == planner.least(granted, 0, case.capacity) <= usual[0]
    if len(early) <= 9:
        allowed = (
            {True, not planner.may_go_straight(granted, at, held)} if planner.may_refill(held) else {False}
            for at, held in early
        )
        assert min(refilling(choices)[0] for choices in itertools.product(*allowed)) == advised[0]

    places = set(case.points + case.stops)
    too_full = [(at, held) for at, held in early if not planner.may_refill(held)]
    held_back = [at for at, held in too_full if planner.saving(granted, at, held) > 0]
    kinds = {
        "a distance left out": len(case.km) < len(places) ** 2,
        "a point that a leg can't use": any(
            case.usable_points(*leg) != case.points for leg in case.legs
        ),
        "a street visited twice": len(set(case.stops)) < len(case.stops),
        "a stop that's a filling point": any(stop in case.points for stop in case.stops),
        "one filling point": len(case.points) == 1,
        "four or more filling points": len(case.points) >= 4,
        "a tie between points": any(len(case.best_points(s, s)) > 1 for s in case.stops),
        "a tie between choices": has_tied_choice,
        "a long round with a large tank": len(case.stops) >= 5 and case.capacity >= 8,
        "a chance below 0.1%": "<0.1%" in rounded_output,
        "a chance above 99.9%": ">99.9%" in rounded_output,
        "three plans of different lengths": unprotected[0] < advised[0] < usual[0],
        "protection that takes all the saving": unprotected[0] < advised[0] == usual[0],
        "a grant after a refusal": re.search("NOT GRANTED.*granted", rounded_output, re.DOTALL),
        "a difference below a metre": "<0.001 km" in rounded_output,
        "a stop that's over its limit": "over the limit" in rounded_output,
        "a shorter way that's ruled out at the start": 0 in held_back,
        "a shorter way that's ruled out later": any(at > 0 for at in held_back),
        "protection that costs something within refill-up-to": (
            held_back and unprotected[0] < advised[0]
        ),
        "a request that refill-up-to rules out": "needs refill-up-to" in rounded_output,
        "a grant that only an impossible amount stands against": any(
            not planner.may_go_straight(granted, at, held) for at, held in too_full
        ),
        "a grant after such a request": re.search("needs.*granted", rounded_output, re.DOTALL),
    }
    return {kind for kind, is_covered in kinds.items() if is_covered}


def check_seed(batch, seed):
    rng = random.Random(seed)
    case = rounds.draw(batch, rng)
    text = rounds.file_text(case, rng)
    try:
        return check(case, text)
    except Exception:
        output = run(text, "--exact")
        print(f"{batch}, seed {seed}:", text, *output, sep="\n", flush=True)
        raise


def main():
    covered = collections.Counter()
    with multiprocessing.Pool(4) as pool:
        for batch in rounds.BATCHES:
            for kinds in pool.imap(functools.partial(check_seed, batch), range(batch.count)):
                covered.update(kinds)

    # A change to how rounds are drawn mustn't quietly stop reaching one of the 25 kinds.
    assert len(covered) == 25 and min(covered.values()) >= 20, covered


if __name__ == "__main__":
    main()
