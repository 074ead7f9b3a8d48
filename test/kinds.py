"""The kinds of round that cross_check.py has to reach, each with the test that tells it."""
import re


def among(kinds, subject):
    return {kind for kind, applies in kinds.items() if applies(subject)}


def says(pattern):
    return lambda outcome: re.search(pattern, outcome.rounded_output, re.DOTALL)


def too_full(outcome):
    """The lines of the card at which `refill-up-to` forbids a refill."""
    return [(at, held) for at, held in outcome.lines if not outcome.planner.may_refill(held)]


def held_back(outcome):
    """The stops before which it forbids a refill that would be shorter."""
    saving = outcome.planner.saving
    return [at for at, held in too_full(outcome) if saving(outcome.granted, at, held) > 0]


# Each test takes the message.
REFUSED = {
    "a street twice in a row": lambda message: "twice in a row" in message,
    "a point that no refill can use": lambda message: "for any refill" in message,
    "a missing distance": lambda message: re.search("no distance|no filling point", message),
}

# Each test takes an Outcome.
ACCEPTED = {
    # The round
    "a distance left out": lambda o: len(o.case.km) < len({*o.case.points, *o.case.stops}) ** 2,
    "a point that a leg can't use": lambda o: any(
        o.case.usable_points(*leg) != o.case.points for leg in o.case.legs
    ),
    "a street visited twice": lambda o: len(set(o.case.stops)) < len(o.case.stops),
    "a stop that's a filling point": lambda o: any(stop in o.case.points for stop in o.case.stops),
    "one filling point": lambda o: len(o.case.points) == 1,
    "four or more filling points": lambda o: len(o.case.points) >= 4,
    "a long round with a large tank": lambda o: len(o.case.stops) >= 5 and o.case.capacity >= 8,

    # Ties and rounding
    "a tie between points": lambda o: any(len(o.case.best_points(s, s)) > 1 for s in o.case.stops),
    "a tie between choices": lambda o: any(
        o.planner.saving(o.granted, at, held) == 0 and held < o.case.capacity
        for at, held in o.lines
    ),
    "a chance below 0.1%": says(r"<0\.1%"),
    "a chance above 99.9%": says(r">99\.9%"),
    "a difference below a metre": says(r"<0\.001 km"),

    # Requests
    "three plans of different lengths": lambda o: o.unprotected[0] < o.advised[0] < o.usual[0],
    "protection that takes all the saving": lambda o: o.unprotected[0] < o.advised[0] == o.usual[0],
    "a grant after a refusal": says("NOT GRANTED.*granted"),
    "a stop that's over its limit": says("over the limit"),

    # `refill-up-to`
    "a shorter way that's ruled out at the start": lambda o: 0 in held_back(o),
    "a shorter way that's ruled out later": lambda o: any(at > 0 for at in held_back(o)),
    "protection that costs something within refill-up-to": lambda o: (
        held_back(o) and o.unprotected[0] < o.advised[0]
    ),
    "a request that refill-up-to rules out": says("needs refill-up-to"),
    "a grant after such a request": says("needs.*granted"),
    "a grant that only an impossible amount stands against": lambda o: any(
        not o.planner.may_go_straight(o.granted, at, held) for at, held in too_full(o)
    ),
}
