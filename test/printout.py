"""Reads the printed card and table, and writes figures as the program should."""
import math
import re
from fractions import Fraction


def read_card(output, case):
    """Returns where to refill early and in an emergency. Every amount needs just one line."""
    _, opening, *parts = output.split("\n\nWHAT TO EXPECT")[0].split("\n\n")
    assert len(parts) == len(case.stops)

    def read_step(step, at):
        stop = case.stops[at]
        return re.fullmatch(rf"(?:REFILL at (.+), then go|Go straight) to {stop}\.", step)[1]

    start, step = opening.splitlines()
    assert re.fullmatch(rf"Start at Depot with a full tank of {case.capacity} drums?\.", start)
    early, emergency = {(0, case.capacity): read_step(step, 0)}, []
    for at, part in enumerate(parts):
        title, dry, *lines = (line.strip() for line in part.splitlines())
        assert title == f"{at + 1}. {case.stops[at]}"
        wording = r"If you run dry before the street is served, refill at (.+) and come back\."
        emergency.append(re.fullmatch(wording, dry)[1])
        if at + 1 == len(parts):
            assert lines == ["When the street is served, return to Depot."]
            break

        amounts = []
        for line in lines:
            low, high, step = re.fullmatch(r"(\d+)(?: to (\d+))? drums? left: +(.+)", line).groups()
            for held in range(int(low), int(high or low) + 1):
                amounts.append(held)
                early[at + 1, held] = read_step(step, at + 1)
        assert amounts == list(range(case.capacity + 1))
    return early, emergency


def read_figures(output):
    """Returns each plan's column, from its heading down."""
    lines = output.split("WHAT TO EXPECT")[1].split("\nPROTECTION\n")[0].splitlines()
    rows = [cells[1:] for line in lines if len(cells := re.split("  +", line)) > 1]
    return [list(column) for column in zip(*rows, strict=True)]


def exact(distance, *waits):
    return [f"{distance} km", *map(str, waits)]


def rounded(distance, *waits):
    def thousandths(number):
        return math.floor(1000 * number + Fraction(1, 2))

    def percentage(chance):
        if chance in (0, 1):
            return f"{100 * chance}%"
        tenths = thousandths(chance)
        return {0: "<0.1%", 1000: ">99.9%"}.get(tenths, f"{tenths / 10:.1f}%")

    return [f"{thousandths(distance) / 1000:.3f} km", *map(percentage, waits)]


def protection_section(case, verdicts, style):
    lines = []
    for (street, limit), (verdict, amount) in zip(case.requests, verdicts):
        name = street or "Every street"
        if verdict == "ruled out":
            lines.append(f"{name}: NOT GRANTED, needs refill-up-to {amount} or more.\n")
            continue
        [figure] = style(amount)
        if amount != 0 and figure == "0.000 km":
            figure = "<0.001 km"
        if verdict == "too long":
            lines.append(f"{name}: NOT GRANTED, {figure} longer than refilling only when empty.\n")
            continue
        lines.append(f"{name}: granted, adds {figure}.\n")
        for at, stop in enumerate(case.stops):
            if street in (None, stop) and case.risk(at, case.capacity) > limit:
                lines.append(f"   {at + 1}. {stop} is over the limit even with a full tank.\n")
    return "".join(lines)
