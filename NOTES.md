# Notes

## Open questions about the spec
None.

## Rules that must always hold
README.md defines a risk, a possible amount and keeping a request.

1. Every street gets all the water that it asks for, even if that takes several trips.
2. The tank never holds less than nothing, or more than its capacity.
3. Whatever is requested, the advised plan is never longer, on average, than refilling only when empty. Nor is it longer than any other plan that keeps the granted requests and `refill-up-to`.
4. The card gives the driver exactly one instruction for each stop and amount left, and it's the advised plan's. So a driver who does just what it says drives that plan, also when a street takes exactly what's left.
5. Each column of the table has the figures of the plan that its heading names, so "With this card" is what a driver gets by following the card. They're exact, and are rounded only to be printed. A street that might wait is never shown as 0%.
6. A round with a mistake in it is refused before any planning begins, and nothing is guessed. Mistakes include a missing distance, odds that don't add up, a filling point that no refill can use, a street twice in a row, and a capacity outside 1 to 100000 drums, which is refused with its line.
7. At each stop that a granted request covers, the chance of waiting is at most the limit, or a full tank's risk if that's greater.
8. The card never sends a driver to refill early with more left than `refill-up-to` allows, whatever is requested. That includes the full tank at the start.
9. `refill-up-to` rules a request out only for an amount that's possible.

## Other rules
Planning:
- One street's demand says nothing about another's.
- "Refilling only when empty" refills on the way to the next street when exactly 0 drums are left, and otherwise only when a street wants more than the tank has.
- A street waits whenever it wants more than the tanker brought, even if it's a filling point, since filling takes time. One that takes exactly what's left doesn't wait, and one that waits for several trips counts as waiting once.
- Where it's shorter, the card may send an empty tanker straight on, or a full one by a filling point. So a street may wait more often than with refilling only when empty, or because another is protected.
- If refilling and going straight are both allowed and equally long, the card says to refill only if the tank isn't full and the next street may want more than is left. If two filling points are equally good, the one that's listed first is used.
- The card covers every amount from empty to full, even one that the odds rule out.

Figures:
- Distances are rounded to the metre and chances to 0.1%, with a half going up. A chance that would round to 0% or 100% without being so is shown as `<0.1%` or `>99.9%`.
- Requests are weighed by exact distances, so a figure under PROTECTION may be a metre off the difference of two printed ones. If it would round to 0.000 without being zero, it's shown as `<0.001 km`.

The file:
- It needs at least one stop. Only the order of the stops, of the filling points and of the requests matters in it.
- A line ends at any of Unicode's line breaks: LF, CR LF, a lone CR, a vertical tab, a form feed, U+0085, U+2028 or U+2029.
- Only a whole line can be a comment. Elsewhere `#` is ordinary text, as in `stop #4, Block B: 1 at 100%`.
- Names are matched without regard to capitals, extra spaces or the invisible characters that Unicode calls default ignorable. A name needs something besides those, and can't have `->` in it. In a keyword or a number, an invisible character is a mistake.
- In a name or a message, a control character or a direction mark is printed as U+FFFD, and other invisible characters as they were typed.
- A street may be a filling point, and a place is 0 km from itself.
- A line is refused by its number if it's badly written, or repeats what may be given only once, such as a distance or an amount in one stop's odds. So is the later of two stops in a row at one street, a distance with a name that's neither a stop nor a filling point, and a request that names no stop.
- A filling point needn't ever be the best choice, but the way home doesn't count as a use of it. One that's in no `stop` or `distance` line is reported before a distance that the round lacks, and any other unusable one after.
- A street's demand in drums, the common denominator of one stop's chances, or a limit's denominator is refused above 2^56, and a distance above 2^55 metres. Each chance is put in lowest terms first, and a number in it may have up to 5,000 digits.
- A distance has to be a whole number of metres, but may be written with more zeros or an exponent, as in `1.5000` or `1e1`.
