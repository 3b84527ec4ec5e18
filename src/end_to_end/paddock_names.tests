// Which names a paddock may have, and which count as the same.
import server/scenarios { CommandResult, run_command }
import ../main { TestFarm, example_farm, refusal, small_farm, three_days, two_weeks, with_farm }

test "a paddock can't be called what the report calls a total, or no paddock" with scenarios {
  name = each("Total", "TOTAL", "-")
  reason: Str = if name == "-" { "the report uses" } else { "marks a row of totals" }
  farm = TestFarm { ..small_farm, paddocks: "Top,1,1700,4,\n{name},1,1700,4," }
  with_farm(farm, () => {
    expect run_command(three_days)
      == refusal("paddocks.csv, line 3: name: can't be {name}, which {reason}")
  })
}

test "a paddock can't be listed twice by a name that only looks the same" with scenarios {
  twin = each("Long Acre\u{200e}", "Long\u{a0}Acre", "Long Acre\u{200b}")
  farm = TestFarm { ..small_farm, paddocks: "{twin},1,1700,4,\nLong Acre,1,1700,4," }
  with_farm(farm, () => {
    expect run_command(three_days)
      == refusal("paddocks.csv, line 3: there's already a paddock called Long Acre")
  })
}

test "a tab between its words doesn't make a second paddock" with scenarios {
  farm = TestFarm { ..example_farm, paddocks: "Top Field,1,3000,4,\n\"Top\tField\",1,3000,4," }
  with_farm(farm, () => {
    expect run_command(two_weeks)
      == refusal("paddocks.csv, line 3: there's already a paddock called Top Field")
  })
}

test "a line break in a name is a space, in --start-in and in the report" with scenarios {
  farm = TestFarm {
    ..example_farm,
    paddocks: "\"Top\r\nField\",1,3000,4,\nTotal Acre,1,2800,4,",
    herd_columns: "name,count,appetite_kg,,",
    herd: "Cows,20,15,,\nCows,10,15, ,\n,1,18,,",
  }

  expected = """
    From 2027-03-01 to 2027-03-05, the herd needs 468 kg a day.
    The grass lasts, with no shortfall.

    Moves
    Date        From       To          Kg to eat
    2027-03-04  Top Field  Total Acre      1,388

    Shortfalls
    None.

    Grass, in kg
    Paddock     Starting  Grown  Eaten  Remaining  Residual
    Top Field      3,000    110  1,588      1,522     1,500
    Total Acre     2,800    110    752      2,158     1,500
    Total          5,800    220  2,340      3,680     3,000

    """
  with_farm(farm, () => {
    start_in = "farm --from 2027-03-01 --to 2027-03-05 --start-in"
    expect run_command("{start_in} 'Top{each(" ", "\t", "\n")}Field'")
      == CommandResult { stdout: expected }
    expect run_command("{start_in} TopField")
      == refusal("--start-in: there's no paddock called TopField")
  })
}

test "the herd can start in a paddock whose name has an invisible mark" with scenarios {
  farm = TestFarm { ..small_farm, paddocks: "Top\u{200e},1,2000,4," }
  with_farm(farm, () => {
    expect run_command("{three_days} --start-in Top").stdout.contains("Moves\nNone.\n")
  })
}
