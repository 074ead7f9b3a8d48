# Reviews

## 2027-01-09, at a420043
No bug found.

### What I tried
- The 23 given cases, which all match.
- 2,000 random rounds against a separate exact model, comparing the card's choices, each column and each request's verdict under `--exact`. They had up to 30 stops and 40 drums, requests, `refill-up-to`, ties, repeated streets and stops that are filling points. Demands, denominators and distances went up to their limits.
- Odd ways to write a distance, a limit and `refill-up-to`. Names in Tamil, or with `:`, `#`, escapes or invisible characters. A byte order mark, CR LF and UTF-16.
- The Mylapore round given twice, cut short at every byte, with each distance left out or made one-way, and read through a link and a slow pipe. Its card as the input. Output to a full disk, and a closed output.
- README.md's timings hold: 1.4 s for 200 stops and 500 drums, and 7 s and 30 MB for 20 stops and the largest tank. Requests add up, so protecting each of those 200 stops by name took 79 s. With 30 stops, 60 drums and 30 requests it took 0.02 s.

### For the owner to decide
README.md or NOTES.md allows each of these, but they could hurt a user. The worst is first.

1. **An amount that can never be left can cost a street its protection.** In examples/mylapore.txt, change Luz Church Road's `6 at 25%` to `5 at 25%`, and Nochikuppam's odds to `2 at 90%, 6 at 10%`. Add `refill-up-to 5` and `protect-all 0%`. The answer is `NOT GRANTED, needs refill-up-to 6 or more`, and Nochikuppam waits on 1.0% of days. The obstacle is having 6 drums after Luz Church Road, where at least 7 are always left. Protecting Bazaar Road and Nochikuppam by name instead gives a card on which no street waits, within the same line and the saving. Should amounts that the odds rule out count against a request? This is part of the open question in NOTES.md.
2. **A filling point that no drive can use is passed over without a word.** In the round below, the tanker can leave Lake but never reach it. The card is 16.000 km, and B waits on 50.0% of days. With `<->` in the last two lines, it's 11.200 km and 0%. A point with no distances at all is refused as a likely slip. Should this one be too?

       capacity 10
       start Depot
       fill Lake
       stop A: 8 at 100%
       stop B: 1 at 50%, 5 at 50%
       distance Depot <-> A: 5
       distance A <-> B: 1
       distance B <-> Depot: 5
       distance Lake -> A: 0.6
       distance Lake -> B: 0.6

   One forgotten distance is silent too. Without its last line, the Mylapore round gets a card of 12.060 km in place of 11.686 km. Should the output name the distances that it had to do without?
3. **A street that's already within its limit can use up the saving.** Add `protect Kutchery Road: 10%` to the Mylapore round, where that street waits on 7.5% of days. It's granted, and spends 0.572 km of the 0.753 km that the card saves, leaving little for later requests. The ticket for protection asks for this, since a limit goes by each amount left. But a dispatcher who compares the limit with the table would expect it to be free.
4. **An invisible character gives a message that seems false.** With a zero-width space after the name in `stop Bazaar Road`, the round is refused with `line 14: Bazaar Road isn't a stop or a filling point`. That line is right, and nothing shows what's wrong with line 8. Should such characters be ignored, or shown?

## 2027-01-09, at 7b50212
No bug found. This review looked where the one above didn't.

### What I tried
- README.md's `stet release` on a fresh clone, and that program on the Mylapore round.
- 6,000 random rounds on a street grid, each compared with itself after a change. Adding requests leaves the other two columns alone. The "adds" figures sum to the difference between the columns. The granted requests alone, in reverse order, give the same card. "Needs refill-up-to N" goes away at N, and not at N − 1. On 1,000 of them, counting in litres changes no figure, and scaling the distances changes no chance.
- 15,000 randomly damaged copies of the Mylapore round with requests. Each gave a card, or one line of complaint and exit 1.
- Each line given twice. Slips such as `1,500`, `1500 m`, `<-`, a comment after a name and a byte order mark in mid-file, which are all refused. One Tamil name typed in two Unicode forms. The start as a stop.
- Odd arguments, a file name that isn't UTF-8, pipes that don't block, a closed input, a limit on the output's size (exit 3) and one on memory (exit 102).
- Other kinds of size. `--exact` with 3,000 stops, or with 200 stops and denominators near 2^56, took under 2 s. So did 2,000 filling points, and 20,000 demands at one stop. A 12,000-litre tank took 9 s with 30 stops and 30 requests, and 15 s with 20 stops of 300 demands each.

### For the owner to decide
README.md or NOTES.md allows each of these, but they could hurt a user. The worst is first.

1. **Two streets with one name become one place.** Below, the first Main Road is by the Depot, and the second is across town, by the Lake. The card tells a driver who runs dry at the first to refill at Lake, which it takes to be 0.2 km off, and gives 20.400 km. With the second renamed, it says Depot, and 21.200 km. Should a second visit have to be marked as one?

       capacity 10
       start Depot
       fill Lake
       stop Main Road: 4 at 50%, 12 at 50%
       stop Market: 3 at 100%
       stop School: 3 at 100%
       stop Main Road: 4 at 100%
       stop Temple: 1 at 100%
       distance Depot <-> Main Road: 1
       distance Main Road <-> Market: 4
       distance Market <-> School: 1
       distance School <-> Main Road: 4
       distance Main Road <-> Temple: 1
       distance Temple <-> Depot: 9
       distance Depot <-> Market: 5
       distance Depot <-> School: 6
       distance Lake <-> School: 4
       distance Lake <-> Main Road: 0.2
       distance Lake <-> Temple: 1

2. **A `stop` line that's pasted twice is served twice.** Repeat the Bazaar Road line in examples/mylapore.txt, as when new odds are added and the old ones are left in. The round is accepted, at 12.690 km in place of 11.686 km, and the card sends the driver from Bazaar Road to Bazaar Road. A repeated distance or request is refused. Should the same street twice in a row be too?
3. **A street that's visited twice can wait on more days than its limit.** The request below is granted, and the table shows 10.0% and 9.0% for the two visits. They never fall on the same day, so the Clinic waits on 19% of days, a figure that's printed nowhere. The ticket for protection sets the limit for each visit, but SPEC.md speaks of each street's chance. Should the table give the chance for the whole day too?

       capacity 10
       start Depot
       stop A: 4 at 100%
       stop Clinic: 1 at 90%, 7 at 10%
       stop B: 2 at 100%
       stop Clinic: 1 at 90%, 4 at 10%
       distance Depot <-> A: 2
       distance Depot <-> B: 2
       distance Depot <-> Clinic: 2
       distance A <-> Clinic: 1
       distance B <-> Clinic: 1
       protect Clinic: 10%

4. **The card can send an empty tanker to a street that's sure to want water.** In the Mylapore round, change Luz Church Road's `6 at 25%` to `12 at 25%`. The card says `0 to 12 drums left:  Go straight to Kutchery Road.`, so that street waits on 25.0% of days, against 0% when refilling only when empty. The driver arrives with nothing, and then leaves for Canal Bank. The round gives no distance from Luz Church Road to Canal Bank, so he can't be sent there first. Should the output point out such a line, since it suggests a missing distance?
5. **Protecting one street can cost another, and PROTECTION gives only the kilometres.** Add `protect Bazaar Road: 0%` to the Mylapore round. It says `granted, adds 0.271 km`, while Nochikuppam's chance of waiting goes from 17.0% to 31.7%. Only the table shows that. Should the section name the streets that now wait more often?
