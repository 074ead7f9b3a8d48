# Refill Before the Next Street

A water tanker drives a fixed round of streets, and its driver learns how much each street wants only on arriving. If the tank runs dry, the street waits while he fetches more. This program prints a card that tells him when to refill early, so that the round is as short as it can be on average. It also gives each street's chance of waiting.

## Planning a round
Describe the round in a text file. This one is examples/mylapore.txt:

```
# A morning round in Mylapore. The distances and the odds are made up.
capacity 12
start Depot
fill Canal Bank

stop Luz Church Road: 3 at 25%, 4 at 50%, 6 at 25%
stop Kutchery Road: 2 at 30%, 4 at 40%, 7 at 30%
stop Bazaar Road: 3 at 1/3, 5 at 1/3, 6 at 1/3
stop Nochikuppam: 4 at 50%, 8 at 40%, 14 at 10%

# The round
distance Depot <-> Luz Church Road: 1.5
distance Luz Church Road <-> Kutchery Road: 1.1
distance Kutchery Road <-> Bazaar Road: 0.6
distance Bazaar Road <-> Nochikuppam: 1.4
distance Nochikuppam <-> Depot: 4.2

# Other ways to water
distance Depot <-> Kutchery Road: 2.4
distance Canal Bank <-> Kutchery Road: 0.9
distance Canal Bank <-> Bazaar Road: 1.2
distance Canal Bank -> Nochikuppam: 2.3
distance Nochikuppam -> Canal Bank: 2.6
```

Build the program, and run it on that file:

```
stet release -o out/refill
out/refill examples/mylapore.txt
```

It prints the card, and compares it with a driver who refills only when the tank is empty:

```
DRIVER'S CARD

Start at Depot with a full tank of 12 drums.
Go straight to Luz Church Road.

1. Luz Church Road
   If you run dry before the street is served, refill at Depot and come back.
   0 to 12 drums left:  Go straight to Kutchery Road.

2. Kutchery Road
   If you run dry before the street is served, refill at Canal Bank and come back.
   0 to 1 drums left:   REFILL at Canal Bank, then go to Bazaar Road.
   2 to 12 drums left:  Go straight to Bazaar Road.

3. Bazaar Road
   If you run dry before the street is served, refill at Canal Bank and come back.
   0 to 3 drums left:   REFILL at Canal Bank, then go to Nochikuppam.
   4 to 12 drums left:  Go straight to Nochikuppam.

4. Nochikuppam
   If you run dry before the street is served, refill at Canal Bank and come back.
   When the street is served, return to Depot.

WHAT TO EXPECT                  With this card  Refilling only when empty

Expected distance                    11.686 km                  12.439 km

Chance of waiting for a refill
1. Luz Church Road                          0%                         0%
2. Kutchery Road                          7.5%                       7.5%
3. Bazaar Road                           39.2%                      54.2%
4. Nochikuppam                           17.0%                      39.8%
```

Add `--exact` to get fractions in place of rounded figures, or give `-` as the file to read standard input. The program exits with 1 for a mistake in the round, 2 for a wrong option or a file that can't be read, 3 if the output was lost, and 102 if it's refused the memory that it needs.

## Writing your own round
| Line | Meaning |
|-|-|
| `capacity 12` | The tank holds 12 drums. It may hold from 1 to 100000, though a street may want more. |
| `start Depot` | The tanker sets out full from this filling point, and drives back to it at the end. |
| `fill Canal Bank` | This is another filling point. There may be any number. |
| `stop Bazaar Road: 3 at 25%, 5 at 3/4` | This is the next stop, with the drums that it may want. Their chances must add up to exactly 100%. |
| `distance Depot <-> Bazaar Road: 1.5` | This gives the kilometres either way, to 3 decimal places at most. Write `->` for one direction only. |
| `# A morning round` | This is a comment. |

The round may come back to a street, but not twice in a row, and the start may be a stop too. **One name is always one place,** so give two streets that share a name different names here. Otherwise they share their distances, and the card may name a filling point that's across town.

Give the distance of each leg, including the way home. Each stop also needs a filling point that the tanker can go by on the way there, and one that it can go to from the stop and come back from. The program uses only the distances that you give, and picks the point that makes each refill shortest. Every refill fills the tank. A filling point that no refill can use, for lack of distances, is refused as a mistake.

A round of 200 stops, with a tank of 500 drums and 50 possible demands at each stop, takes under 2 seconds. Time and memory grow with the capacity. With the largest tank, 20 such stops take about 30 MB and 7 seconds, or nearer 20 seconds if the demands can leave almost any amount.

## Protecting a street
The card goes by distance alone, unless you add a *request* to limit the chance of waiting. `protect` covers one street, and `protect-all` covers every street. You may write one `protect` for each street, and one `protect-all`. Add these lines to the round above:

```
protect Bazaar Road: 0%
protect Nochikuppam: 5%
protect-all 0%
```

The card changes, the table gains a column "Without protection", and the output ends with:

```
PROTECTION
Bazaar Road: granted, adds 0.271 km.
Nochikuppam: granted, adds 0.076 km.
   4. Nochikuppam is over the limit even with a full tank.
Every street: NOT GRANTED, 0.131 km longer than refilling only when empty.
```

The *risk* of an amount is the chance that a stop wants more than that. A card *keeps* a request if it says to refill on the way to the street whenever the risk of what's left is above the limit, and a full tank's would be lower. That goes for each amount on the card, so even a street that's already within its limit may cost distance to protect.

Protection is paid for out of what the card saves. Requests are tried in the file's order, so put the most important first. One is granted if the shortest card that keeps it, and those granted before it, is no longer than refilling only when empty. "Adds" is measured from the card with only those earlier ones. A request that isn't granted has no effect, and the exit code is still 0.

**Limits and chances go by visit.** A street that's visited twice has two rows in the table, and two visits can add up to more than its limit. With 10% at each, it may wait on up to 20% of days.

The round is planned again for each request. The first adds up to about 70% to the time, and each later one up to about 50% more.

## Refilling only when the tank is low
By distance alone, the card may send a nearly full tanker to queue for one drum, to save a few metres. With the line `refill-up-to 6`, it says to go straight wherever more than 6 drums are left, even at the start. You get the shortest card that keeps to this, and the column "Without protection" keeps to it too. A round may have one such line, with a number from 0 to 100000.

`refill-up-to` always wins over a request. What then becomes of the request depends on whether the amount is *possible*, which means that the tanker could have that much left on some day, under some choice of early refills, even one that the card wouldn't make. At an impossible amount above your number, the card goes straight and the request still counts as kept. If the request needs a refill at a possible amount above your number, it isn't granted, and you're told the largest such amount. With `refill-up-to 2`, the first request above gets:

```
Bazaar Road: NOT GRANTED, needs refill-up-to 5 or more.
```

With `refill-up-to 5`, it would still have to be paid for out of what the card saves. NOTES.md has the finer rules, such as how ties are settled and names are matched.

## What's proved, and what's only tested
The proofs hold for every round that the program finishes, and rely on the claims of Stet's own libraries. They start after each line of the file is read, and stop before the output is laid out. So they speak of the *plan*, which is the choices that the card is written from.

- **The round is the one in the file.** It's proved to have the capacity, stops, requests and `refill-up-to` that were read, and no distance that wasn't. Reading the lines, keeping their order and matching names are only tested.
- **A round with a mistake is refused.** It's proved that an accepted round has no street twice in a row, and no filling point that no refill can use. The other refusals, their messages, and accepting every correct round are only tested.
- **Every street gets its water.** It's proved to get exactly its demand, in the fewest trips, and the tank always holds between nothing and its capacity.
- **The plan is the shortest.** It's proved that, on average, it's never longer than refilling only when empty, or than any other plan that keeps the granted requests and `refill-up-to`, by any filling points. How the card settles a tie between refilling and going straight is only tested.
- **A granted request holds.** It's proved that the chance of waiting is at most the limit, or a full tank's risk if that's greater, and that each request gets the verdict and the figure described above. Writing the lines under PROTECTION is only tested.
- **`refill-up-to` holds.** It's proved that the plan never refills early with more left, and that only a possible amount rules a request out.
- **The driver has one instruction at a time.** It's proved that the ranges of drums have no gap or overlap, and that each has one choice. The card's words, and putting the plan's instructions under the right streets, are only tested.
- **The figures are right.** It's proved that they're exact before rounding, and are rounded as NOTES.md says, so a street that might wait is never shown as 0%. It's proved too that each column is given the plan that its heading names. Putting that plan's figures in the table, and the fractions that `--exact` writes, are only tested.

The proofs' definitions of expected distance, chance of waiting and possible amount are tested against a model that drives every day of small rounds, a drum at a time. The exit codes are tested too, apart from 102. test/cross_check.py runs the built program on 3,550 random rounds, and checks each refusal, card and figure against a planner of its own.

Three things are checked as the program runs: that the capacity is in range, that each stop's chances add up to 100%, and that putting a fraction in lowest terms doesn't change its value.

To repeat all this, run `stet prove --thorough` and `stet test --thorough --scripts`.
