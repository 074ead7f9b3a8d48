# Notes

## Open questions about the spec
- **What is "refilling only when empty"?** Taken as: a driver who finishes a street with exactly 0 drums refills on the way to the next, and otherwise refills only when a street runs the tank dry. The advised plan is no longer than any plan, so the promise also holds for a driver who goes on with an empty tank.
- **Where does the round begin and end?** Taken as: at one filling point, which the tanker leaves full. The drive back to it counts in the distance.
- **Does one street's demand say anything about another's?** Taken as no, since the dispatcher gives odds for each stop alone. If a hot day raises them all together, the real chances will differ from the printed ones.
- **Is distance all that matters?** Taken as yes. The plan may let a street wait more often than refilling only when empty would, if that's shorter.

## Rules that must always hold
1. Every street gets all the water that it asks for, even if that takes several trips.
2. The tank never holds less than nothing, or more than its capacity.
3. The advised plan is never longer, on average, than refilling only when empty, or than any other choice of when to refill.
4. The expected distances and the chances of waiting are exact. They are rounded only to be printed, and a street that might wait is never shown as 0%.
5. The card gives the driver exactly one instruction for each stop and amount left, and it's the advised plan's.
6. A round with a mistake in it, such as a missing distance or odds that don't add up, is refused. Nothing is guessed.
