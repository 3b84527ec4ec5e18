# Notes

## Open questions
1. **Does the herd move every day?** SPEC.md could be read that way, but then any farm with fewer paddocks than rest days would go short with grass to spare. So the herd stays until its paddock is down to the residual, and moves then, partway through the day.
2. **When is a rest over?** The day that the herd leaves and the day that it returns aren't days of rest. After leaving on 1 March, a 20-day rest lets it back on 22 March. Counting by the difference of the dates would allow 21 March, so this is the safer reading.
3. **Where does a herd wait when it has nowhere to go?** SPEC.md has no yard, so the herd stays where it is and eats each day's regrowth above the residual. That paddock's rest only begins when the herd leaves it.
4. **Should likely slips in the files be refused?** These are accepted, and can change the answer. Refusing them would also refuse some honest files.
   - A cell under a blank heading is ignored. So under `count,appetite_kg,` the row `1,200,15` is one animal that eats 200 kg.
   - herd.csv's names aren't read, so a row of totals counts as more animals.
   - `kg_ha_per_cm` may be 0, and then a residual's height makes no difference.
5. **Should `--start-in` be refused for a paddock that isn't rested?** It says where the herd is, so it's accepted, and the herd grazes there from the first day. It isn't counted as a return.

## Rules that must always hold
1. Grazing never takes a paddock below its residual.
2. The herd never returns to a paddock before its rest is over, by the table's value on the day of return, even if it goes hungry.
3. Starting grass plus growth, less what's eaten, equals what remains.
4. No shortfall is hidden: whatever the herd needs each day is either eaten or reported as short, once, under that date.
5. No shortfall is a false alarm: the herd only goes short when there's nothing that it may eat.
6. When the herd moves, it goes to the eligible paddock with the most to eat.
7. Each paddock gets each day's growth exactly once.
8. The herd only eats in paddocks that it has been in that day.

## Other rules
- Amounts in the report are exact. They all have the fewest decimal places that show every one of them in full. The only rounding is of a residual's cover, up to the next 0.0001 kg a hectare.
- A shortfall isn't carried over: the herd needs the same the next day.
- Growth is the same for each hectare of the farm, whether or not it's being grazed. It can't be negative, and cover has no ceiling.
- A paddock may start below its residual. It isn't grazed until it has grown past it.
- Any grass above the residual is worth a move, however little.
- A season that starts on 29 February starts on 1 March in other years, unless another is listed for that day. Seasons may be listed in any order, but two in one table can't start on the same day.
- An area, a cover, a height, a rate, an appetite or a count is at most 10,000,000, which keeps the exact totals from overflowing. So is the cover that a residual converts to. None may be negative, and an area can't be 0.
- Every file needs a row, and all of its columns, even `last_grazed`, so that a misspelled heading can't drop a rest. `last_grazed` can't be after the first day.
- No two columns may have the same heading, even if they're ignored, and a row needs as many cells as the header.
- Paddocks' names have to differ by more than case, the kind or number of spaces between their words, and invisible or control characters. None of those matter in `--start-in`, and case doesn't matter in a heading. A name can't look blank, or be `Total` or `-`, which the report uses. Letters of different alphabets count as different, even if they look alike.
- The files are UTF-8, with commas between cells. The tool only reads inside the farm's folder, so a link that leads out of it is refused.
