"""A slow planner, which shares nothing with the program's."""
import functools
import itertools
import math


class Planner:
    def __init__(self, case):
        self.case = case

    def pour(self, held, drums):
        """Serves a street a drum at a time, and returns what's left and the trips that it took."""
        trips = 0
        for _ in range(drums):
            if held == 0:
                held, trips = self.case.capacity, trips + 1
            held -= 1
        return held, trips

    def drive(self, early, emergency):
        """Returns the expected distance, and then each stop's chance of waiting.

        early[at, held] is where to refill on the way to a stop, if anywhere.
        """
        case = self.case
        distance, waits = 0, [0] * len(case.stops)
        for day in itertools.product(*(odds.items() for odds in case.odds)):
            held, km, chance = case.capacity, 0, math.prod(p for _, p in day)
            for at, ((place, stop), (drums, _)) in enumerate(zip(case.legs, day)):
                if point := early[at, held]:
                    km, held = km + case.via(place, point, stop), case.capacity
                else:
                    km += case.km[place, stop]
                held, trips = self.pour(held, drums)
                if trips:
                    km += trips * case.via(stop, emergency[at], stop)
                    waits[at] += chance
            distance += chance * (km + case.km[case.stops[-1], "Depot"])
        return [distance, *waits]

    def most_risk(self, requests, at):
        """The greatest risk that the requests allow at a stop."""
        limits = [limit for street, limit in requests if street in (None, self.case.stops[at])]
        return max(min(limits, default=1), self.case.risk(at, self.case.capacity))

    def may_go_straight(self, requests, at, held):
        return self.case.risk(at, held) <= self.most_risk(requests, at)

    def may_refill(self, held):
        return self.case.up_to is None or held <= self.case.up_to

    @functools.cache
    def possible(self, at):
        """Returns the amounts that the tanker may set out for a stop with."""
        if at == 0:
            return {self.case.capacity}
        brought = self.possible(at - 1) | {self.case.capacity}
        demands = [drums for drums, p in self.case.odds[at - 1].items() if p > 0]
        return {self.pour(held, drums)[0] for held in brought for drums in demands}

    @functools.cache
    def least(self, requests, at, held):
        """The least expected distance from here on, for a driver who may use any filling point."""
        case = self.case
        if at == len(case.stops):
            return case.km[case.stops[-1], "Depot"]
        choices = case.usable_points(*case.legs[at]) if self.may_refill(held) else []
        if not choices or self.may_go_straight(requests, at, held):
            choices.append(None)
        return min(self.least_by(requests, point, at, held) for point in choices)

    @functools.cache
    def least_by(self, requests, point, at, held):
        """The same, if this leg goes by a given point, or straight."""
        case = self.case
        place, stop = case.legs[at]
        km = case.via(place, point, stop) if point else case.km[place, stop]
        trip = min(case.via(stop, each, stop) for each in case.usable_points(stop, stop))
        for drums, p in case.odds[at].items():
            left, trips = self.pour(case.capacity if point else held, drums)
            km += p * (trips * trip + self.least(requests, at + 1, left))
        return km

    def saving(self, requests, at, held):
        """How much shorter it is to refill on the way to a stop than to go straight."""
        point = self.case.best_points(*self.case.legs[at])[0]
        return self.least_by(requests, None, at, held) - self.least_by(requests, point, at, held)

    def should_refill(self, requests, at, held):
        case = self.case
        if not self.may_refill(held):
            return False
        if not self.may_go_straight(requests, at, held):
            return True
        saving = self.saving(requests, at, held)
        return saving > 0 or (saving == 0 and held < case.capacity and case.risk(at, held) > 0)

    def grant(self, usual_km):
        """Returns the granted requests, and for each request, its verdict and its figure."""
        case = self.case
        granted, verdicts = (), []
        for request in case.requests:
            lines = [(at, n) for at in range(len(case.stops)) for n in self.possible(at)]
            asked = [n for at, n in lines if not self.may_go_straight([request], at, n)]
            if not all(map(self.may_refill, asked)):
                verdicts.append(("ruled out", max(asked)))
                continue
            km = self.least((*granted, request), 0, case.capacity)
            if km <= usual_km:
                verdicts.append(("granted", km - self.least(granted, 0, case.capacity)))
                granted += (request,)
            else:
                verdicts.append(("too long", km - usual_km))
        return granted, verdicts
