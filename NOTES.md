# Notes

## Open questions
None.

## Rules that must always hold
1. Neither grazing nor cutting takes a paddock below its residual.
2. Neither the herd nor the mower comes back to a paddock before its rest is over, by the table's value on the day of return, even if the herd goes hungry. A rest begins when the herd leaves, or with a cut.
3. In each paddock, starting grass plus growth, less what's eaten and cut, equals what remains.
4. No shortfall is hidden: whatever the herd needs each day is either grazed, fed as silage or reported as short, once, under that date.
5. No shortfall is a false alarm: the herd only goes short when there's no grass that it may eat, and no silage that's ready.
6. When the herd moves, it goes to the eligible paddock with the most to eat. The one that it's in is never eligible.
7. Each paddock gets each day's growth exactly once.
8. The herd only grazes in paddocks that it has been in that day.
9. In the store, starting silage plus what's cut, less what's lost and fed, equals what remains.
10. No silage is fed before it's ready, or twice.
11. Silage is only fed when there's no grass that the herd may eat.
12. The herd never leaves grass above the residual behind before it has had its `--max-stay` days in that paddock. Without the option, it never does.
13. Two names that differ only in the kind or number of spaces, tabs or line breaks between their words are one paddock.
14. The herd never leaves grass above the residual behind for a paddock that can't feed it that day.

## Other rules
- The herd doesn't move every day. It stays until its paddock is down to the residual, and moves then, partway through the day.
- With `--max-stay DAYS`, from 1 to 365, it also moves on the morning after its last day, once the grass has grown and before it eats. The day that it arrives is its first, and so is the projection's first day with `--start-in`. Every move starts a new count.
- Rules 1, 2 and 14 outrank `--max-stay`. If no other paddock is rested and has a whole day's need above its residual, the herd stays and grazes on. It moves on the first morning that one does, or when it runs out.
- A day counts toward `--max-stay` whether or not the herd grazes. So even a herd that needs nothing is moved on, if it's in a paddock and another that's rested has some grass above its residual.
- A rest is counted in whole empty days, so the day that it begins and the day of return aren't days of rest.
- A herd with nowhere to go stays where it is, and eats each day's regrowth above the residual. That paddock's rest only begins when the herd leaves it.
- `--start-in` may name a paddock that isn't rested. The herd grazes there from the first day, and that isn't counted as a return.
- These likely slips are accepted, though they can change the answer:
  - A comma inside a number can push a figure into a column that has a heading, but is ignored. So under `count,appetite_kg,notes` the row `1,200,15` is one animal that eats 200 kg.
  - `kg_ha_per_cm` may be 0, and then a residual's height makes no difference.
- The mower doesn't look ahead. It cuts every paddock that's due, even if the herd then goes short while that paddock rests and its silage waits.
- A herd that isn't in any paddock yet is fed silage too.
- Only whole kilograms of a cut are lost, so even a `loss_percent` of 100 leaves any fraction of a kilogram in store.
- A cut late in 9999 may be ready in the year 10000, which the report shows with five digits.
- silage.csv or cutting.csv is only absent if nothing has its name, in any capitals. An empty file, a folder or a broken link is refused.
- `Silage.csv` is ignored beside silage.csv, and is read on a disk that ignores case. It isn't noticed in a folder that the user may read files from but not list. The same goes for `Cutting.csv`.
- Amounts in the report are exact. They all have the fewest decimal places that show every one of them in full. The only rounding is of a residual's cover, up to the next 0.0001 kg a hectare, and of a cut's loss, down to a whole kilogram.
- A shortfall isn't carried over: the herd needs the same the next day.
- Growth is the same for each hectare of the farm, whether or not it's being grazed. It can't be negative, and cover has no ceiling.
- A paddock may start below its residual. It isn't grazed until it has grown past it.
- To a herd that has run out and is still hungry, any grass above the residual is worth a move, however little.
- A season that starts on 29 February starts on 1 March in other years, unless another is listed for that day. Seasons may be listed in any order, but two in one table can't start on the same day.
- An area, a cover, a height, a rate, an appetite, a count or `store_kg` is at most 10,000,000, which keeps the exact totals from overflowing. So is the cover that a residual converts to. None may be negative, and an area can't be 0.
- Every file needs a row, and all of its columns, even `last_grazed` and `cut_at_kg_ha`, so that a misspelled heading can't drop a rest or a cut. `last_grazed` can't be after the first day.
- No two columns may have the same heading, even if they're ignored, and a row needs as many cells as the header. A heading or a cell that has only spaces of any kind counts as blank when looking for cells under blank headings.
- Paddocks' names have to differ by more than case, the kind or number of spaces, tabs and line breaks between their words, and other invisible or control characters. None of those matter in `--start-in`, and case doesn't matter in a heading. A name can't look blank, or be `-`, which the report uses. Letters of different alphabets count as different, even if they look alike.
- A tab or a line break between a name's words is a space, and the report shows each run of them as one. Line breaks are LF, CR, vertical tab, form feed, U+0085, U+2028 and U+2029.
- A row of totals is known by its whole name, compared as paddocks' names are. So `Total Acre`, `Sub Total` and `Total :`, with a space before the colon, are ordinary names.
- The files are UTF-8, with commas between cells. The tool only reads inside the farm's folder, so a link that leads out of it is refused.
