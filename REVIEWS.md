# Reviews

## 2027-01-09, at a420043
No bug found.

### What I tried
- The 23 given cases, which all match.
- 2,000 random rounds against a separate exact model, comparing the card's choices, each column and each request's verdict under `--exact`. They had up to 30 stops and 40 drums, requests, `refill-up-to`, ties, repeated streets and stops that are filling points. Demands, denominators and distances went up to their limits.
- Odd ways to write a distance, a limit and `refill-up-to`. Names in Tamil, or with `:`, `#`, escapes or invisible characters. A byte order mark, CR LF and UTF-16.
- The Mylapore round given twice, cut short at every byte, with each distance left out or made one-way, and read through a link and a slow pipe. Its card as the input. Output to a full disk, and a closed output.
- README.md's timings hold: 1.4 s for 200 stops and 500 drums, and 7 s and 30 MB for 20 stops and the largest tank. Requests add up, so protecting each of those 200 stops by name took 79 s. With 30 stops, 60 drums and 30 requests it took 0.02 s.

### For the owner to decide
README.md or NOTES.md allows each of these, but they could hurt a user. The worst is first.

1. **An amount that can never be left can cost a street its protection.** In examples/mylapore.txt, change Luz Church Road's `6 at 25%` to `5 at 25%`, and Nochikuppam's odds to `2 at 90%, 6 at 10%`. Add `refill-up-to 5` and `protect-all 0%`. The answer is `NOT GRANTED, needs refill-up-to 6 or more`, and Nochikuppam waits on 1.0% of days. The obstacle is having 6 drums after Luz Church Road, where at least 7 are always left. Protecting Bazaar Road and Nochikuppam by name instead gives a card on which no street waits, within the same line and the saving. Should amounts that the odds rule out count against a request? This is part of the open question in NOTES.md.
2. **A filling point that no drive can use is passed over without a word.** In the round below, the tanker can leave Lake but never reach it. The card is 16.000 km, and B waits on 50.0% of days. With `<->` in the last two lines, it's 11.200 km and 0%. A point with no distances at all is refused as a likely slip. Should this one be too?

       capacity 10
       start Depot
       fill Lake
       stop A: 8 at 100%
       stop B: 1 at 50%, 5 at 50%
       distance Depot <-> A: 5
       distance A <-> B: 1
       distance B <-> Depot: 5
       distance Lake -> A: 0.6
       distance Lake -> B: 0.6

   One forgotten distance is silent too. Without its last line, the Mylapore round gets a card of 12.060 km in place of 11.686 km. Should the output name the distances that it had to do without?
3. **A street that's already within its limit can use up the saving.** Add `protect Kutchery Road: 10%` to the Mylapore round, where that street waits on 7.5% of days. It's granted, and spends 0.572 km of the 0.753 km that the card saves, leaving little for later requests. The ticket for protection asks for this, since a limit goes by each amount left. But a dispatcher who compares the limit with the table would expect it to be free.
4. **An invisible character gives a message that seems false.** With a zero-width space after the name in `stop Bazaar Road`, the round is refused with `line 14: Bazaar Road isn't a stop or a filling point`. That line is right, and nothing shows what's wrong with line 8. Should such characters be ignored, or shown?
