"""Says why a round has to be refused, if it does."""


def messages(case, text):
    """Returns each message that the round may be refused with, or none if it has to be accepted."""
    return repeats(case, text)[:1] or missing_distances(case)


def repeats(case, text):
    """Returns a message for each stop that's at the same street as the one before it."""
    numbers = [n for n, line in enumerate(text.splitlines(), 1) if line.startswith("stop ")]
    later = zip(numbers[1:], case.legs[1:])
    return [f"line {n}: {b} is a stop twice in a row" for n, (a, b) in later if a == b]


def missing_distances(case):
    """Returns a message for each distance that the round needs and lacks, or a point does."""
    legs = case.legs + [(case.stops[-1], "Depot")]
    found = [f"no distance is given from {a} to {b}" for a, b in legs if (a, b) not in case.km]
    for a, b in case.legs:
        if not case.usable_points(b, b):
            found.append(f"no filling point has distances both from and to {b}")
        if not case.usable_points(a, b):
            found.append(f"no filling point has distances both from {a} and to {b}")
    named = set(case.stops).union(*(pair for pair in case.km if pair[0] != pair[1]))
    refills = case.legs + [(stop, stop) for stop in case.stops]
    for point in case.points:
        start = f"the filling point {point}"
        if point not in named:
            found.append(f"{start} isn't a stop, and no distance is given to or from it")
        elif not any(point in case.usable_points(a, b) for a, b in refills):
            found.append(f"{start} doesn't have both distances for any refill")
    return found
