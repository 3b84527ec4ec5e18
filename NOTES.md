# Notes

## Open questions
None.

## Rules that must always hold
1. Neither grazing nor cutting takes a paddock below its residual.
2. Neither the herd nor the mower comes back to a paddock before its rest is over, by the table's value on the day of return, even if the herd goes hungry. A rest begins when the herd leaves, or with a cut.
3. In each paddock, starting grass plus growth, less what's eaten and cut, equals what remains.
4. In the store, starting silage plus what's cut, less what's lost and fed, equals what remains.
5. Each paddock gets each day's growth exactly once.
6. No shortfall is hidden: whatever the herd needs each day is either grazed, fed as silage or reported as short, once, under that date.
7. Silage is only fed when there's no grass that the herd may eat. The herd only goes short when there's no such grass, and no silage that's ready.
8. No silage is fed before it's ready, or twice.
9. The herd only grazes in paddocks that it has been in that day.
10. When the herd moves, it goes to the eligible paddock with the most to eat. The one that it's in is never eligible.
11. The herd only leaves grass above the residual behind once it has had its `--max-stay` days in that paddock, and only for a paddock that can feed it that day. Without the option, it never does.
12. Two names are one paddock if they differ only in case, in the kind or number of spaces, tabs or line breaks between their words, or in other invisible or control characters. So paddocks.csv can't list both, and `--start-in` accepts either.

## Other rules

### Grazing and silage
- Growth is the same for each hectare of the farm, whether or not it's being grazed.
- A paddock may start below its residual. It isn't grazed until it has grown past it.
- A herd with nowhere to go eats each day's regrowth above the residual. Its paddock doesn't rest meanwhile.
- A shortfall isn't carried over: the herd needs the same the next day.
- A day counts toward `--max-stay` whether or not the herd grazes. So even a herd that needs nothing is moved on, if it's in a paddock and another that's rested has some grass above its residual.
- A herd that isn't in any paddock yet is fed silage too.
- The mower doesn't look ahead. It cuts every paddock that's due, even if the herd then goes short while that paddock rests and its silage waits.
- A cut late in 9999 may be ready in the year 10000, which the report shows with five digits.

### Files
- The files are UTF-8, with commas between cells. The tool only reads inside the farm's folder, so a link that leads out of it is refused.
- Every file needs a row, and all of its columns, even `last_grazed` and `cut_at_kg_ha`, so that a misspelled heading can't drop a rest or a cut. `last_grazed` can't be after the first day.
- No two columns may have the same heading, even if they're ignored, and case doesn't matter in a heading. A row needs as many cells as the header.
- A heading or a cell that has only spaces of any kind counts as blank when looking for cells under blank headings.
- An area, a cover, a height, a rate, an appetite, a count or `store_kg` is at most 10,000,000, which keeps the exact totals from overflowing. So is the cover that a residual converts to. None may be negative, and an area can't be 0.
- A season that starts on 29 February starts on 1 March in other years, unless another is listed for that day. Seasons may be listed in any order, but two in one table can't start on the same day.
- silage.csv or cutting.csv is refused if it's an empty file, a folder or a broken link.
- `Silage.csv` is ignored beside silage.csv, and is read on a disk that ignores case. It isn't noticed in a folder that the user may read files from but not list. The same goes for `Cutting.csv`.

### Names
- A paddock's name can't look blank, or be `-`, which the report uses. Letters of different alphabets count as different, even if they look alike.
- The report shows each run of tabs and line breaks in a name as one space. Line breaks are LF, CR, vertical tab, form feed, U+0085, U+2028 and U+2029.
- A row of totals is known by its whole name, compared as in rule 12. So `Total Acre`, `Sub Total` and `Total :`, with a space before the colon, are ordinary names.
