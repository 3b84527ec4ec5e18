# Notes

## Open questions
1. **Does the herd move every day?** SPEC.md could be read that way, but then any farm with fewer paddocks than rest days would go short with grass to spare. So the herd stays until its paddock is down to the residual, and moves then, partway through the day.
2. **When is a rest over?** The day that the herd leaves and the day that it returns aren't days of rest. After leaving on 1 March, a 20-day rest lets it back on 22 March. Counting by the difference of the dates would allow 21 March, so this is the safer reading.
3. **Where does a herd wait when it has nowhere to go?** SPEC.md has no yard, so the herd stays where it is and eats each day's regrowth above the residual. That paddock's rest only begins when the herd leaves it.

## Rules that must always hold
1. Grazing never takes a paddock below its residual.
2. The herd never returns to a paddock before its rest is over, by the table's value on the day of return, even if it goes hungry.
3. Starting grass plus growth, less what's eaten, equals what remains.
4. No shortfall is hidden: whatever the herd needs is either eaten or reported as short.
5. No shortfall is a false alarm: the herd only goes short when there's nothing that it may eat.
6. When the herd moves, it goes to the eligible paddock with the most to eat.
