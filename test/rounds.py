"""Draws random rounds for cross_check.py, and writes their files."""
import collections
import itertools
from fractions import Fraction


class Round:
    """A stop is known by its position, since a street may be visited twice."""

    def __init__(self, capacity, points, stops, odds, km):
        self.capacity, self.points, self.stops, self.odds = capacity, points, stops, odds
        self.km = km | {(place, place): 0 for place in points + stops}
        self.legs = list(zip(["Depot"] + stops, stops))
        self.requests = []  # Each is a street, or None for every street, and a limit.
        self.up_to = None

    def via(self, a, point, b):
        return self.km[a, point] + self.km[point, b]

    def usable_points(self, a, b):
        return [point for point in self.points if (a, point) in self.km and (point, b) in self.km]

    def best_points(self, a, b):
        """Returns all that tie for the shortest, in the order that they're listed."""
        lengths = {point: self.via(a, point, b) for point in self.usable_points(a, b)}
        return [point for point in lengths if lengths[point] == min(lengths.values())]

    def risk(self, at, amount):
        return sum(p for drums, p in self.odds[at].items() if drums > amount)


def file_text(case, rng):
    """Writes the file. Only the points, the stops and the requests are kept in order."""
    points = [f"{'start' if point == 'Depot' else 'fill'} {point}" for point in case.points]
    stops = []
    for stop, odds in zip(case.stops, case.odds):
        entries = (f"{drums} at {p.numerator}/{p.denominator}" for drums, p in odds.items())
        stops.append(f"stop {stop}: {', '.join(entries)}")
    others = [f"capacity {case.capacity}"]
    if case.up_to is not None:
        others.append(f"refill-up-to {case.up_to}")
    for (a, b), km in case.km.items():
        is_two_way = case.km.get((b, a)) == km
        if a < b or not is_two_way:
            arrow = "<->" if is_two_way else "->"
            others.append(f"distance {a.upper()} {arrow} {b}: {float(km)}")
    rng.shuffle(others)
    requests = []
    for street, limit in case.requests:
        start = f"protect {street.lower()}:" if street else "protect-all"
        requests.append(f"{start} {limit.numerator}/{limit.denominator}")
    turns = [lines for lines in (points, stops, requests, others) for _ in lines]
    rng.shuffle(turns)
    return "\n".join(lines.pop(0) for lines in turns)


def to_odds(counts):
    return {drums: Fraction(count, sum(counts.values())) for drums, count in counts.items()}


def small_round(rng):
    """A round that's small enough to try every plan, with a full table of whole kilometres."""
    capacity, points = rng.randint(1, 3), ["Depot", "Lake"]
    stops = ["A", "B", "C"][: rng.randint(1, 3)]
    odds = [to_odds({drums: rng.randint(1, 5) for drums in rng.sample(range(6), 3)}) for _ in stops]
    km = {pair: rng.randint(0, 9) for pair in itertools.permutations(points + stops, 2)}
    return Round(capacity, points, stops, odds, km)


def varied_round(rng):
    capacity = rng.randint(1, 15)
    points = ["Depot"] + rng.sample(["Lake", "Well", "Canal Bank", "A", "B"], rng.randint(0, 4))
    rng.shuffle(points)
    streets, stops = ["A", "B", "C", "D", "E", "Luz Road", "Depot"], []
    may_repeat = rng.random() < 0.1  # A street twice in a row is refused, so it's kept rare.
    for _ in range(rng.randint(1, 7)):
        stops.append(rng.choice([each for each in streets if may_repeat or [each] != stops[-1:]]))

    odds = []
    for _ in stops:
        most = rng.choice([capacity // 2, capacity, 3 * capacity])
        counts = {rng.randint(0, most): rng.choice([0, 1, 2, 3, 5000]) for _ in range(2)}
        odds.append(to_odds(counts | {rng.randint(0, most): rng.randint(1, 5)}))

    # With only a few lengths to pick from, ties are common.
    metres = rng.choice([range(10_000), range(0, 2000, 500)])
    left_out = rng.choice([0, 0.05, 0.15, 0.3])
    km = {}
    for a, b in itertools.combinations(sorted(set(points + stops)), 2):
        there, back = (Fraction(rng.choice(metres), 1000) for _ in range(2))
        km[a, b], km[b, a] = there, rng.choice([there, back])
    km = {pair: length for pair, length in km.items() if rng.random() >= left_out}
    return Round(capacity, points, stops, odds, km)


def lopsided_odds(case, rng):
    """With small demands and odds like these, plans often tie or are less than a metre apart."""
    amounts = range(case.capacity + 1)
    return [to_odds({n: rng.choice([1, 2, 50_000]) for n in amounts}) for _ in case.stops]


def some_requests(case, rng):
    streets, requests = [None, *sorted(set(case.stops))], []
    for street in rng.sample(streets, rng.randint(1, len(streets))):
        # Some limits are exactly the risk of an amount.
        at = case.stops.index(street) if street else -1
        risk = case.risk(at, rng.randint(0, case.capacity))
        requests.append((street, rng.choice([0, risk, Fraction(rng.randint(0, 10), 10)])))
    return requests


# How many rounds to draw of one shape, and which optional lines to give them.
Batch = collections.namedtuple("Batch", "count shape with_requests with_up_to")

BATCHES = [
    Batch(150, small_round, with_requests=False, with_up_to=False),
    Batch(500, varied_round, with_requests=False, with_up_to=False),
    Batch(400, small_round, with_requests=True, with_up_to=False),
    Batch(900, varied_round, with_requests=True, with_up_to=False),
    Batch(400, small_round, with_requests=True, with_up_to=True),
    Batch(1200, varied_round, with_requests=True, with_up_to=True),
]


def draw(batch, rng):
    # A quarter of the rounds with `refill-up-to` go without their requests.
    is_up_to_alone = batch.with_up_to and rng.random() < 0.25
    case = batch.shape(rng)
    if batch.with_requests and not is_up_to_alone:
        if batch.shape is small_round and rng.random() < 0.5:
            case.odds = lopsided_odds(case, rng)
        case.requests = some_requests(case, rng)
    if batch.with_up_to:
        case.up_to = rng.randint(0, case.capacity + 1)
    return case
