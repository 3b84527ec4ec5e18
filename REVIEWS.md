# Reviews

## 2027-01-06, at 6a3672d
One minor bug, in paddocks' names. None found in the projection, silage, `--max-stay` or the report's figures.

### Bug: a tab or a line break between a name's words makes it a different name
Copy example/ to farm/, and list one paddock twice, the second time with a tab between its words:

    printf 'name,area_ha,cover_kg_ha,residual_cm,last_grazed\nTop Field,1,3000,4,\n"Top\tField",1,3000,4,\n' > farm/paddocks.csv
    ./grazing farm --from 2027-03-01 --to 2027-03-05

- **Right answer:** exit code 2, for a repeated name, as with two spaces or a no-break space. NOTES.md says that names have to differ by more than the kind of spaces between their words, and by more than control characters.
- **What it did:** it counted the paddock twice, moved the herd from `Top Field` to `Top�Field`, and said "The grass lasts, with no shortfall." With the paddock listed once, it's 1,110 kg short.
- With only the second row, `--start-in "Top Field"` should find it, by the same rule. It's refused with "there's no paddock called Top Field", though `--start-in TopField` is accepted.

A line break (`\n` for `\t`), as in a spreadsheet's two-line cell, does the same. It's minor, since the input is rare and the report shows both rows.

### For the owner to decide
Each of these could mislead a farmer, and gives exit code 0 with no warning. Each is example/ with the change shown, from 2027-03-01 to 2027-03-14. Unchanged, that's 1,925 kg short.

NOTES.md names these:
1. **`--max-stay` leaves plenty of grass for next to none** (its open question). Take two 1 ha paddocks with covers of 3,500 and 1,501 and 4 cm residuals, no growth, and a herd that needs 100 kg a day. The grass lasts. With `--max-stay 3`, the herd leaves 1,700 kg for 1 kg, and is 1,099 kg short. Should it stay unless the new paddock can feed it for a day?
2. **A cell under a blank heading is ignored.** Under `count,appetite_kg,` the row `1,200,15` needs 200 kg a day, not 18,000, and "The grass lasts".
3. **`kg_ha_per_cm` may be 0.** With `0,500`, the residual heights count for nothing, and "The grass lasts".
4. **`--start-in` ignores a rest.** `--start-in Top` grazes Top after 8 of its 30 days, and the shortfall drops to 1,191 kg.
5. **A row of totals in herd.csv counts as animals.** `Total,39,42.5` raises the need from 544 to 2,201.5 kg a day.
6. **The mower doesn't look ahead.** With README.md's cutting.csv and a silage.csv of `0,20,42`, the shortfall doubles to 3,868 kg.

These are new:

7. **A row of totals in paddocks.csv is only refused if it's called `Total`.** `Totals,11,2150,4,` is taken as a paddock, and "The grass lasts".
8. **A file that's cut short inside a row's last number is accepted.** If herd.csv ends at `Cows,30,1`, the herd needs 30 kg a day, and "The grass lasts".
9. **Two hand-typed ditto marks swallow a row.** With a notes column, `Bull,1,18,"` and then `Heifers,8,9.5,"` are one valid CSV row, so the heifers aren't counted.
10. **A misnamed optional file is passed over.** Where file names' case matters, 5,000 kg in `Silage.csv` is never fed. As `silage.csv`, it makes the feed last.

### What was tried
- 3,000 random farms against a separate model, comparing every word of the report. They had up to 30 paddocks and 800 days, with ties, fractions, leap days, rests of 0, silage, cutting, `--start-in` and `--max-stay`. All matched, as did the 16 given cases.
- `--max-stay` at and past its limits, malformed and repeated (the last one counts). Odd numbers, dates, seasons and names.
- Files with a byte order mark, other line endings, UTF-16, stray quotes, ragged rows, repeated headings or their content twice, and empty ones.
- A linked farm, linked files, a farm inside a farm, a pipe for a file, the tool piped into itself, and a full disk.
- Size, with `--max-stay 1`: example/ to the year 9999 took 1 s, and 1,000 paddocks for ten years 0.3 s. A year with a million animals on 10,000 paddocks took 18 s.
