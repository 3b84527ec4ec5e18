# Reviews

## 2027-01-06, at 6a3672d
One minor bug, in paddocks' names. None found in the projection, silage, `--max-stay` or the report's figures.

### Bug: a tab or a line break between a name's words makes it a different name
Copy example/ to farm/, and list one paddock twice, the second time with a tab between its words:

    printf 'name,area_ha,cover_kg_ha,residual_cm,last_grazed\nTop Field,1,3000,4,\n"Top\tField",1,3000,4,\n' > farm/paddocks.csv
    ./grazing farm --from 2027-03-01 --to 2027-03-05

- **Right answer:** exit code 2, for a repeated name, as with two spaces or a no-break space. NOTES.md says that names have to differ by more than the kind of spaces between their words, and by more than control characters.
- **What it did:** it counted the paddock twice, moved the herd from `Top Field` to `Top�Field`, and said "The grass lasts, with no shortfall." With the paddock listed once, it's 1,110 kg short.
- With only the second row, `--start-in "Top Field"` should find it, by the same rule. It's refused with "there's no paddock called Top Field", though `--start-in TopField` is accepted.

A line break (`\n` for `\t`), as in a spreadsheet's two-line cell, does the same. It's minor, since the input is rare and the report shows both rows.

### For the owner to decide
Each of these could mislead a farmer, and gives exit code 0 with no warning. Each is example/ with the change shown, from 2027-03-01 to 2027-03-14. Unchanged, that's 1,925 kg short.

NOTES.md names these:
1. **`--max-stay` leaves plenty of grass for next to none** (its open question). Take two 1 ha paddocks with covers of 3,500 and 1,501 and 4 cm residuals, no growth, and a herd that needs 100 kg a day. The grass lasts. With `--max-stay 3`, the herd leaves 1,700 kg for 1 kg, and is 1,099 kg short. Should it stay unless the new paddock can feed it for a day?
2. **A cell under a blank heading is ignored.** Under `count,appetite_kg,` the row `1,200,15` needs 200 kg a day, not 18,000, and "The grass lasts".
3. **`kg_ha_per_cm` may be 0.** With `0,500`, the residual heights count for nothing, and "The grass lasts".
4. **`--start-in` ignores a rest.** `--start-in Top` grazes Top after 8 of its 30 days, and the shortfall drops to 1,191 kg.
5. **A row of totals in herd.csv counts as animals.** `Total,39,42.5` raises the need from 544 to 2,201.5 kg a day.
6. **The mower doesn't look ahead.** With README.md's cutting.csv and a silage.csv of `0,20,42`, the shortfall doubles to 3,868 kg.

These are new:

7. **A row of totals in paddocks.csv is only refused if it's called `Total`.** `Totals,11,2150,4,` is taken as a paddock, and "The grass lasts".
8. **A file that's cut short inside a row's last number is accepted.** If herd.csv ends at `Cows,30,1`, the herd needs 30 kg a day, and "The grass lasts".
9. **Two hand-typed ditto marks swallow a row.** With a notes column, `Bull,1,18,"` and then `Heifers,8,9.5,"` are one valid CSV row, so the heifers aren't counted.
10. **A misnamed optional file is passed over.** Where file names' case matters, 5,000 kg in `Silage.csv` is never fed. As `silage.csv`, it makes the feed last.

### What was tried
- 3,000 random farms against a separate model, comparing every word of the report. They had up to 30 paddocks and 800 days, with ties, fractions, leap days, rests of 0, silage, cutting, `--start-in` and `--max-stay`. All matched, as did the 16 given cases.
- `--max-stay` at and past its limits, malformed and repeated (the last one counts). Odd numbers, dates, seasons and names.
- Files with a byte order mark, other line endings, UTF-16, stray quotes, ragged rows, repeated headings or their content twice, and empty ones.
- A linked farm, linked files, a farm inside a farm, a pipe for a file, the tool piped into itself, and a full disk.
- Size, with `--max-stay 1`: example/ to the year 9999 took 1 s, and 1,000 paddocks for ten years 0.3 s. A year with a million animals on 10,000 paddocks took 18 s.

## 2027-01-06, a second review, at e61cb51
No new bug. The one above, a tab in a name, is still there.

### For the owner to decide
These are in addition to the ten above, and each gives exit code 0 with no warning. Each is example/ with the changes shown, from 2027-03-01 to 2027-03-14 unless it gives other dates.

NOTES.md or README.md gives the rule behind these:

11. **A move for a mouthful can cost weeks of grass, even without `--max-stay`.** Use the paddocks `Home,1,2450,4,`, `Big,5,1500,4,` and `Small,1,1500,4,`, a herd of `10,10`, and growth of `1,1,0` and `3,11,40`, for all of March. The herd is 50 kg short, on one day. Raise both covers of 1500 to 1501, and it's 1,304 kg short over 22 days: it passes through Big for 5 kg, which starts a 30-day rest there. Should a move need a least amount to eat? NOTES.md's open question asks that only of `--max-stay`.
12. **Cover has no ceiling, so summer's surplus all keeps for winter.** With a herd of `16,15`, from 2027-03-01 to 2028-02-29, "The grass lasts". But the herd winters on covers of over 9,000 kg a hectare, and Mill ends at 12,480, which is 48 cm. Started on 15 October with every cover at 3,500, the same herd is 1,623 kg short. Should the report warn of such covers?
13. **A growth table that stops early runs on through winter.** From 2027-11-01 to 2028-02-29, example/ is 52,661 kg short. Without the row for 15 October, July's rate is used all winter, and it's 20,849 kg. The report doesn't show which rates it used.
14. **A `cut_at_kg_ha` of 0 cuts everything, though a farmer may mean "don't cut".** Use a herd of `8,15`, a silage.csv of `0,20,42` and README.md's cutting.csv, from 2027-10-15 to 2028-02-29. It's 109 kg short, from 20 February. With `10,1,0` for `10,1,`, it's 2,880 kg short, from 4 November.

These are new:

15. **A point between thousands is read as a decimal point.** A conversion of `125,1000` is 1,925 kg short. Written as `125,1.000`, the base is 1 kg, and "The grass lasts".
16. **Turkish capitals make a different name.** NOTES.md says that case doesn't matter, but `Kır` and `KIR` are accepted as two paddocks, and `--start-in KIR` doesn't find `Kır`. It isn't listed as a bug, since Unicode's default rules pair `I` with `i`, and an owner could fairly want those.

### What was tried
- 500 random farms, with up to 150 paddocks, 1,500 days and a season for every day, starting in 1899, 1999, 2027, 2099 or 2399. Without `--max-stay`, each report was byte for byte that of a build from before the option (dc529a9), as the ticket requires.
- On those farms, an earlier `--to` changed no earlier move, cut or shortfall. Nor did shuffling the columns or the seasons, or quoting and padding every cell, change a report. On 121, a stay as long as the whole span changed nothing. On 131 without silage or `--max-stay`, stopping partway and starting again from the report's figures gave the same moves, shortfalls and remaining grass.
- 6,000 randomly damaged files. Each gave a report, or exit code 2 and one line that named a file. Line numbers were right after blank rows and two-line cells.
- What spreadsheets write: `30.0`, `1.5E+01`, `20%`, `N/A`, dates with times, blank columns and a million empty rows. Numbers that would wrap around in 8, 32 or 64 bits.
- Names in other scripts, with accents typed both ways, emoji and terminal escapes. Odd folder names, options before the folder, and other time zones and locales.
- A 5 MB report sent to a reader that stalls for 40 s, a pipe that doesn't block, a closed output and a file size limit. Signals while it works and while it writes. An incomplete report never had exit code 0.
- A farm's folder replaced during a run. The report can then mix the old paddocks with the new herd. That was seen with paddocks.csv padded to 25 MB, to slow the reading, so it isn't counted as a bug.
- Size: 500 paddocks with daily tables for 100 years took 2 s. Cutting 40 paddocks to the year 9999 took 4 s and 1.1 GB, for a 180 MB report.
