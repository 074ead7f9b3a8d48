# Refill Before the Next Street

Tells a water tanker driver when to refill early on a fixed round, where each street's demand is only known on arrival. It prints a driver's card, the expected distance, and each street's chance of waiting through an emergency refill. The dispatcher can ask it to protect streets that mustn't wait, and see what that costs, and can say how low the tank must be before an early refill.

    stet release -o out/refill
    out/refill examples/mylapore.txt
    out/refill --exact examples/mylapore.txt

`--exact` prints fractions in place of rounded figures, and `-` as the file reads standard input. The first run prints:

    DRIVER'S CARD

    Start at Depot with a full tank of 12 drums.
    Go straight to Luz Church Road.

    1. Luz Church Road
       If you run dry before the street is served, refill at Depot and come back.
       0 to 12 drums left:  Go straight to Kutchery Road.

    2. Kutchery Road
       If you run dry before the street is served, refill at Canal Bank and come back.
       0 to 1 drums left:   REFILL at Canal Bank, then go to Bazaar Road.
       2 to 12 drums left:  Go straight to Bazaar Road.

    3. Bazaar Road
       If you run dry before the street is served, refill at Canal Bank and come back.
       0 to 3 drums left:   REFILL at Canal Bank, then go to Nochikuppam.
       4 to 12 drums left:  Go straight to Nochikuppam.

    4. Nochikuppam
       If you run dry before the street is served, refill at Canal Bank and come back.
       When the street is served, return to Depot.

    WHAT TO EXPECT                  With this card  Refilling only when empty

    Expected distance                    11.686 km                  12.439 km

    Chance of waiting for a refill
    1. Luz Church Road                          0%                         0%
    2. Kutchery Road                          7.5%                       7.5%
    3. Bazaar Road                           39.2%                      54.2%
    4. Nochikuppam                           17.0%                      39.8%

It exits with 1 for a mistake in the round, 2 for a wrong option or a file that can't be read, 3 if the output was lost, and 102 if it's refused the memory that it needs.

## Describing a round
[examples/mylapore.txt](examples/mylapore.txt) is a whole one. A line that begins with `#` is a comment.

| Line | Meaning |
|-|-|
| `capacity 12` | The tank holds 12 drums. It may hold from 1 to 100000, though a street may want more. |
| `start Depot` | The filling point where the tanker sets out full, and where the round ends. |
| `fill Canal Bank` | Another filling point. There may be any number. |
| `stop Bazaar Road: 3 at 25%, 5 at 1/2, 6 at 25%` | The next stop, with the drums that it may want and their chances, which add up to exactly 100%. It can't be the same street as the stop before it. |
| `distance Depot <-> Bazaar Road: 1.5` | Kilometres either way, to 3 decimal places at most. |
| `distance Depot -> Bazaar Road: 1.5` | The same, in one direction only. |
| `protect Bazaar Road: 0%` | Asks for a limit on the chance of waiting, at every visit to that street. A street may have one such line. |
| `protect-all 25%` | The same, for every stop. A round may have one. |
| `refill-up-to 6` | The card says REFILL only where 6 drums or fewer are left. The number is from 0 to 100000. A round may have one, anywhere in the file. |

Wherever names are matched, the characters that Unicode calls default ignorable are ignored, such as zero-width spaces, joiners, soft hyphens and direction marks. So are any extra spaces that this leaves. A name with nothing else in it is refused as missing.

The round may come back to a street after another one, and the start may be the first or the last stop. **One name is always one place,** so give two streets that share a name different names here. Otherwise they share their distances, and the card may name a filling point that's across town.

Give the distance of each leg of the round, including the way home. Each stop also needs a filling point that it can go to and come back from, and each leg needs one that it can go by. Distances are used as given, so a filling point isn't considered where its distances are left out. But the round is refused unless each filling point has both distances for at least one refill: on the way to a stop, or from a stop and back. It needn't ever be the best choice. The way home doesn't count, and a place is 0 km from itself.

An early refill fills the tank at whichever point makes that leg shortest. If a street wants more than the tank holds, the driver pours what there is, and makes as many trips as it takes to the point with the shortest round trip.

A round of 200 stops, with a tank of 500 drums and 50 possible demands at each stop, takes under 2 seconds. Time and memory grow with the capacity. With the largest tank, 20 such stops take about 7 seconds and 35 MB. The round is planned again for each request, which adds up to half as much time again.

## Refilling only when the tank is low
By distance alone, the card may send a nearly full tanker to queue for one drum, to save a few metres. With `refill-up-to 6`, it says to go straight wherever more than 6 drums are left, even if the way by a filling point is shorter. That includes the full tank at the start. Trips for a street that has run the tank dry stay as they are.

The card's plan is the shortest that keeps to the line, so it may be longer than without it, and choices at earlier stops may change too. A number at or above the capacity changes nothing.

## Protecting a street
Without a request, the card goes by distance alone, within any `refill-up-to`. The *risk* of an amount is the chance that a stop wants more than that. Once a request is granted, the card sends the driver straight to a stop that it covers only if the risk of what he has left is at most the limit, or is no greater than a full tank's. Otherwise it says to refill, unless that much is above `refill-up-to` and can never be left. The card's plan is the shortest that keeps all the granted requests, so choices at earlier stops may change too.

**Limits and chances go by visit.** A street that's visited twice has two rows in the table, and two visits can add up to more than its limit. With 10% at each, it may wait on up to 20% of days.

Protection is paid for out of what the card saves. Requests are tried in the file's order, so put the most important first. One is granted if the plan that keeps it, and those granted before it, is no longer than refilling only when empty. One that isn't granted has no effect, and the exit code is still 0.

With these lines added to the Mylapore round:

    protect Bazaar Road: 0%
    protect Nochikuppam: 5%
    protect-all 0%

the card is followed by:

    WHAT TO EXPECT                  With this card  Without protection  Refilling only when empty

    Expected distance                    12.033 km           11.686 km                  12.439 km

    Chance of waiting for a refill
    1. Luz Church Road                          0%                  0%                         0%
    2. Kutchery Road                          7.5%                7.5%                       7.5%
    3. Bazaar Road                              0%               39.2%                      54.2%
    4. Nochikuppam                           10.0%               17.0%                      39.8%

    PROTECTION
    Bazaar Road: granted, adds 0.271 km.
    Nochikuppam: granted, adds 0.076 km.
       4. Nochikuppam is over the limit even with a full tank.
    Every street: NOT GRANTED, 0.131 km longer than refilling only when empty.

"Adds" is measured from the plan with only the earlier granted requests.

Protection never overrides `refill-up-to`, and "Without protection" keeps to that line too. A request isn't granted if it needs a refill at a possible amount above the line, and it's told the largest such amount. With `refill-up-to 2`, the first request above gets:

    Bazaar Road: NOT GRANTED, needs refill-up-to 5 or more.

With that number, it would still have to be paid for out of what the card saves.

An amount is *possible* after a stop if a demand with a chance above 0 leaves it, when the tanker arrives either full or with an amount that's possible after the stop before. At the first stop it arrives full. This depends on no plan, request or `refill-up-to`. Above `refill-up-to`, the card always says to go straight. At or below it, a request goes by every amount, possible or not.

## What's proved, and what's only tested
A *plan* says whether to refill before each stop, for each amount left. It *keeps* a request if it follows the rule under "Protecting a street" for every possible amount, and for every other one up to `refill-up-to`. That's stricter than having a chance of waiting within the limit. So a street that's already within its limit may still cost distance to protect, or have its request refused.

These are proved for every round that the program finishes. The proofs start after each line of the file is read, and stop before the card's lines are written and the figures are put in their table. They rely on the claims of Stet's own libraries.

The round and the tank:
- The round that's planned has the capacity, stops, requests and `refill-up-to` that were read. It uses only the distances that were read, in their own directions (src/round_file.stet).
- Each filling point of an accepted round has both distances for some refill, and no street comes twice in a row (src/round_file.stet).
- Each refill uses the filling point that makes the drive shortest, among those whose distances are given. On a tie, it's the first listed (src/roads.stet).
- Each street gets exactly its demand, in no more trips than it needs. Before and after, the tank holds between nothing and its capacity (src/tank.stet).

The advised plan, whatever is requested:
- Its expected distance is never longer than that of refilling only when empty (src/granting.stet).
- It never refills early with more left than `refill-up-to` allows, at the start or after any stop (src/report.stet).
- It's the shortest plan that keeps the granted requests and `refill-up-to`. Using other filling points wouldn't make any such plan shorter (src/advice.stet).
- It's the plan that the card is written from, and that's given to the column "With this card". "Without protection" is given the shortest plan that keeps to `refill-up-to`, and "Refilling only when empty" is given the plan that it names (src/report.stet).
- The card's ranges of drums have no gap or overlap, and none mixes refilling with going straight (src/card.stet). That each is printed under the right street, with the plan's instruction, is only tested.

Requests (src/granting.stet):
- At each stop that a granted request covers, the chance of waiting is at most the limit, or a full tank's risk if that's greater.
- A request is granted just when some plan keeps it, those granted before it and `refill-up-to`, and is no longer than refilling only when empty.
- What a request adds, or how far it goes over, is worked out exactly. If it needs a higher `refill-up-to`, the number is the least with which a plan can keep it.
- `refill-up-to` rules a request out only if it needs a refill at a possible amount above the line, and the number that it's told is such an amount.

The figures:
- Before rounding, a plan's expected distance and each street's chance of waiting are exact, by the definitions in src/distance.stet and src/waiting.stet. A chance is from 0 to 1.
- A rounded figure is the nearest metre or 0.1%, with a half going up, apart from `<0.1%`, `>99.9%` and `<0.001 km` (src/figures.stet).
- If a street might wait, its chance is never written as zero, with or without `--exact`. If it might not, its chance is never rounded to 100% (src/report.stet).

Only tested:
- That the definitions of expected distance, chance of waiting and possible amount are the right ones. They're compared with a model that drives every possible day of small rounds, a drum at a time.
- Reading each line, matching names (and so which stops a request covers), keeping the stops, filling points and requests in the file's order, refusing mistakes in a line and misspelled names, and accepting every round that has none.
- That each capacity from 1 to 100000 is read as written, and any other is refused by its line.
- Reading the number in `refill-up-to`, and refusing a bad one or a second such line.
- That each column prints the figures of the plan that it's given, and that those under "With this card" are what a driver gets by following the printed card.
- The lines under PROTECTION, including which stops are named as over the limit.
- That a driver who takes the card at its word has one instruction at a time, and it's the plan's, also when a street takes exactly what's left.
- The card's words, which figure goes in which row and column, and the fractions that `--exact` writes.
- That the card settles a tie between refilling and going straight as NOTES.md says. Only the step that chooses for one stop is proved to.
- That lost output, whether it's the card or the help, exits with 3.
- The built program as a whole. test/cross_check.py follows the printed card on random rounds of up to 7 stops, 15 drums and 5 filling points, with distances left out, streets visited twice and stops that are filling points. Many have requests, `refill-up-to` or both. It checks each line of the card, each figure and its heading, each line under PROTECTION, and that a round is refused just when it lacks a distance that it needs, or has a filling point that no refill can use, or a street twice in a row. On the smallest rounds, it also tries every possible plan.

Checked at run time: that a tank holds from 1 to 100000 drums, which its type requires, that each stop's chances add up to 100%, and that putting a fraction in lowest terms doesn't change its value.
