# Notes

## Open questions about the spec
None.

## Rules that must always hold
1. Every street gets all the water that it asks for, even if that takes several trips.
2. The tank never holds less than nothing, or more than its capacity.
3. Whatever is requested, the advised plan is never longer, on average, than refilling only when empty. Nor is it longer than any other plan that keeps the granted requests, and keeps to `refill-up-to`.
4. The expected distances and the chances of waiting are exact. They are rounded only to be printed, and a street that might wait is never shown as 0%.
5. The card gives the driver exactly one instruction for each stop and amount left, and it's the advised plan's. So a driver who does just what it says drives that plan, also when a street takes exactly what's left.
6. A round with a mistake in it, such as a missing distance or odds that don't add up, is refused. Nothing is guessed.
7. A capacity is either from 1 to 100000 drums, or refused with its line before any planning begins.
8. At each stop that a granted request covers, the chance of waiting is at most the limit, or a full tank's risk if that's greater. The risk of an amount is the chance that the stop wants more than that.
9. Each column of the table comes from the plan that its heading names, and "With this card" from the card's. So its figures are what a driver gets by following the card.
10. The card never sends a driver to refill early with more left than `refill-up-to` allows, whatever is requested. That includes the full tank at the start.
11. An accepted round has no filling point that no refill can use, and no street twice in a row.
12. `refill-up-to` rules a request out only for an amount that's possible, as README.md defines it.

## Other rules
- "Refilling only when empty" refills on the way to the next street when exactly 0 drums are left, and otherwise only when a street wants more than the tank has.
- The round begins with a full tank at the start, and ends there. The drive back counts in the distance.
- One street's demand says nothing about another's.
- Apart from the granted requests and `refill-up-to`, the advice goes by distance alone. It may let a street wait more often than refilling only when empty would, and protecting one street may make another wait more often.
- A plan keeps a request if it goes straight to a covered stop only when the risk of what's left is at most the limit, or no greater than a full tank's. That goes for each amount, apart from an impossible one above `refill-up-to`. So a request can cost something, or not be granted, even if the street's chance of waiting is already within its limit.
- Requests are tried in the file's order. One is granted, whole, if some plan keeps it, those granted before it and `refill-up-to`, and the shortest such plan is no longer than refilling only when empty, by exact distances. One that isn't granted changes nothing, and the exit code is still 0.
- An amount that's possible can rule a request out, even if the card's own plan would never leave it. The way to the first stop never stands against a request, since the tank is then full.
- "Without protection" keeps to `refill-up-to` too. "Refilling only when empty", and the trips for a street that has run the tank dry, don't depend on it.
- `refill-up-to` takes whole drums from 0 to 100000, and changes nothing at or above the capacity. It's refused by its line if its number is missing, bad or above 100000, or if it's the second such line.
- A request is refused by its line if its name is no stop, its limit is missing or bad, or it's the second for its street or the second `protect-all`.
- A filling point that no refill can use is refused, even if it was listed on purpose. If it has some distances, and the round also lacks one that it needs, the missing one is reported first.
- A street that's also a filling point waits whenever it wants more than the tanker brought, since filling takes time.
- If refilling and going straight are both allowed and equally long, the card says to refill only if the tank isn't full and the next street may want more than is left.
- If two filling points are equally good, the one that's listed first is used.
- The card may send an empty tanker straight on, if an emergency trip from the next street is shorter than a refill on the way.
- The card says to refill even with a full tank, if the given distances make the way by a filling point shorter than the direct one, unless `refill-up-to` is below the capacity.
- The card covers every amount from empty to full, even one that the odds rule out.
- A street that takes exactly what's left doesn't wait. One that waits for several trips counts as waiting once.
- Distances are rounded to the metre and chances to 0.1%, with a half going up. A chance that would round to 0% or 100% without being so is shown as `<0.1%` or `>99.9%`.
- A figure under PROTECTION is subtracted exactly and then rounded, so it may be a metre off the difference of two printed ones. If it would round to 0.000 without being zero, it's shown as `<0.001 km`.
- Capitals and extra spaces don't matter in a name, and a name can't have `->` in it. A control character or a direction mark is printed as U+FFFD, and other invisible characters as they were typed.
- Invisible characters are ignored only in names. In a keyword or a number, they're a mistake.
- Only a whole line can be a comment. Elsewhere `#` is ordinary text, as in `stop #4, Block B: 1 at 100%`.
- A street may also be a filling point.
- A line ends at any of Unicode's line breaks: LF, CR LF, a lone CR, a vertical tab, a form feed, U+0085, U+2028 or U+2029.
- Only the order of the stops, of the filling points and of the requests matters in the file. It needs at least one stop.
- A distance is refused if it's given twice, or names a place that's neither a stop nor a filling point. So is an amount that's given twice in one stop's odds.
- A street's demand in drums, the common denominator of one stop's chances, or a limit's denominator is refused above 2^56, and a distance above 2^55 metres. Each chance is put in lowest terms first, and a number in it may have up to 5,000 digits.
- A distance has to be a whole number of metres, but may be written with more zeros or an exponent, as in `1.5000` or `1e1`.
