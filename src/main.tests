// These tests run the real main on a simulated machine.
import file_details
import unicode
import server/scenarios { CommandResult, run_command, start_command, write_file }
import ./model { Cutter, Mover, World, day_count }
import ./model_report

// The rows of a farm's files. By default the herd needs 100 kg a day, and a residual of 4 cm is
// 1,500 kg a hectare.
data TestFarm {
  paddocks: Text,                // name,area_ha,cover_kg_ha,residual_cm,last_grazed
  growth: Text,                  // month,day,growth_kg_ha
  rest: Text,                    // month,day,rest_days
  silage: Text? = none,          // store_kg,loss_percent,wait_days
  cutting: Text? = none,         // month,day,cut_at_kg_ha
  conversion: Text = "250,500",  // kg_ha_per_cm,base_kg_ha
  herd_columns: Text = "count,appetite_kg",
  herd: Text = "10,10",
}

// Plays the scene on a simulated machine that has these files in the folder farm/.
fn with_farm(farm: TestFarm, scene: fn()) {
  scenarios.run(main, autostart: false, () => {
    write_sheet("paddocks", "name,area_ha,cover_kg_ha,residual_cm,last_grazed", farm.paddocks)
    write_sheet("herd", farm.herd_columns, farm.herd)
    write_sheet("conversion", "kg_ha_per_cm,base_kg_ha", farm.conversion)
    write_sheet("growth", "month,day,growth_kg_ha", farm.growth)
    write_sheet("rest", "month,day,rest_days", farm.rest)
    if farm.silage is some(row) {
      write_sheet("silage", "store_kg,loss_percent,wait_days", row)
    }

    if farm.cutting is some(rows) { write_sheet("cutting", "month,day,cut_at_kg_ha", rows) }
    scene()
  })
}

fn write_sheet(name: Str, columns: Str, rows: Str) {
  write_file("farm/{name}.csv", "{columns}\n{rows}\n")
}

// A good farm, for tests of options and faults. It's 80 kg short over `three_days`.
const small_farm = TestFarm {
  paddocks: "Top,1,1600,4,\nMill,2,2000,4,2027-02-25",
  growth: "10,1,10\n3,3,20",
  rest: "10,1,60\n3,3,5",
  herd_columns: "name,count,appetite_kg",
  herd: "Cows,5,16\nBull,1,20",
}

const three_days = "farm --from 2027-03-01 --to 2027-03-03"

// The farm in example/. It's 1,925 kg short over `two_weeks`.
const example_farm = TestFarm {
  paddocks: """
    Home,2.5,2300,4,
    River,3,2150,4,2027-02-10
    Mill,2,2400,4,
    Top,3.5,1900,5,2027-02-20
    """,
  growth: "3,1,22\n4,1,60\n7,1,40\n10,15,8",
  rest: "3,1,30\n4,1,18\n7,1,28\n10,15,60",
  herd_columns: "name,count,appetite_kg",
  herd: "Cows,30,15\nHeifers,8,9.5\nBull,1,18",
}

const two_weeks = "farm --from 2027-03-01 --to 2027-03-14"

fn refusal(message: Str) -> CommandResult {
  CommandResult { exit_code: 2, stderr: "grazing: {message}\n" }
}

test "a farm's files become a report" with scenarios {
  expected = """
    From 2027-03-01 to 2027-03-03, the herd needs 100 kg a day.
    The grass first runs short on 2027-03-02. In all, it's 80 kg short over 1 day.

    Moves
    Date        From  To    Kg to eat
    2027-03-01  -     Top         110
    2027-03-03  Top   Mill      1,080

    Shortfalls
    Date        Kg short
    2027-03-02        80
    Total             80

    Grass, in kg
    Paddock  Starting  Grown  Eaten  Remaining  Residual
    Top         1,600     40    140      1,500     1,500
    Mill        4,000     80     80      4,000     3,000
    Total       5,600    120    220      5,500     4,500

    """
  with_farm(small_farm, () => {
    expect run_command(three_days) == CommandResult { stdout: expected }
  })
}

fn check_report(world: World) {
  (first, last) = (world.date(0), world.date(day_count - 1))
  start_in = world.first_field().map(at => "--start-in {model.name_of(at)}") else ""
  max_stay = world.max_stay.map(days => "--max-stay {days}") else ""
  scenarios.run(main, autostart: false, () => {
    for sheet in farm_files.Sheet.all {
      if world.has(sheet) { write_file("farm/{sheet.name}.csv", world.file(sheet)) }
    }

    output = run_command("farm --from {first} --to {last} {start_in} {max_stay}")
    if world.expected() is some(outcome) {
      expect output.exit_code == 0 and output.stderr == ""
      lines = model_report.squeeze(output.stdout)
      model_report.expect_to_balance(lines, day_count)
      expect lines == model_report.expected_lines(outcome, first, last)
    } else {
      expect output.exit_code == 2 and output.stdout == "" and output.stderr.contains("residual_cm")
    }
  })
}

test "the report on any farm is the model's, and it balances" (world: World) with scenarios {
  check_report(world)
}

test "so is the report on a farm that lives on its own silage" (cutter: Cutter) with scenarios {
  check_report(cutter.world())
}

test "so is the report on a farm that moves the herd on" (mover: Mover) with scenarios {
  check_report(mover.world())
}

test "the herd can start in a paddock, even one that it couldn't move to" with scenarios {
  with_farm(small_farm, () => {
    output = run_command("{three_days} --start-in mill").stdout
    expect output.contains("The grass lasts") and output.contains("Moves\nNone.\n")
    expect output.contains("Mill        4,000     80    300      3,780     3,000\n")

    expect run_command("{three_days} --start-in Moor")
      == refusal("--start-in: there's no paddock called Moor")
    expect run_command("{three_days} --start-in {each("Mil", "ill", "Mills")}").exit_code == 2
  })
}

test "a paddock can't be listed twice by a name that only looks the same" with scenarios {
  twin = each("Long Acre\u{200e}", "Long\u{a0}Acre", "Long Acre\u{200b}")
  farm = TestFarm { ..small_farm, paddocks: "{twin},1,1700,4,\nLong Acre,1,1700,4," }
  with_farm(farm, () => {
    expect run_command(three_days)
      == refusal("paddocks.csv, line 3: there's already a paddock called Long Acre")
  })
}

test "a paddock can't be called what the report calls a total, or no paddock" with scenarios {
  name = each("Total", "TOTAL", "-")
  reason: Str = if name == "-" { "the report uses" } else { "marks a row of totals" }
  farm = TestFarm { ..small_farm, paddocks: "Top,1,1700,4,\n{name},1,1700,4," }
  with_farm(farm, () => {
    expect run_command(three_days)
      == refusal("paddocks.csv, line 3: name: can't be {name}, which {reason}")
  })
}

test "the herd can start in a paddock whose name has an invisible mark" with scenarios {
  farm = TestFarm { ..small_farm, paddocks: "Top\u{200e},1,2000,4," }
  with_farm(farm, () => {
    expect run_command("{three_days} --start-in Top").stdout.contains("Moves\nNone.\n")
  })
}

test "a bad file is named, and nothing is projected" with scenarios {
  with_farm(small_farm, () => {
    expect run_command("nowhere --from 2027-03-01 --to 2027-03-03")
      == refusal("nowhere/conversion.csv: no such file or folder")

    write_file("farm/rest.csv", "month,day,rest_days\n")
    expect run_command(three_days) == refusal("rest.csv: there are no rows")

    write_file("farm/herd.csv", "name,count,appetite_kg\n\nCows,5,-16\n")
    expect run_command(three_days)
      == refusal("herd.csv, line 3: appetite_kg: must be 0 to 10000000")
  })
}

test "a file that isn't UTF-8 is refused" with scenarios {
  with_farm(small_farm, () => {
    write_file("farm/herd.csv", concat(["name,count,appetite_kg\nG", [0xe9], "nisses,5,16\n"]))
    expect run_command(three_days) == refusal("farm/herd.csv: it isn't UTF-8 text")
  })
}

test "cutting.csv is refused without silage.csv" with scenarios {
  with_farm(small_farm, () => {
    write_file("farm/cutting.csv", each("month,day,cut_at_kg_ha\n1,1,3000\n", ""))
    expect run_command(three_days)
      == refusal("cutting.csv: there's no silage.csv to store the cuts")
  })
}

test "an optional file that's faulty or unreadable isn't treated as absent" with scenarios {
  (name, column) = each(("silage.csv", "store_kg"), ("cutting.csv", "month"))
  with_farm(small_farm, () => {
    write_file("farm/silage.csv", "store_kg,loss_percent,wait_days\n0,0,0\n")
    write_file("farm/{name}", "")
    expect run_command(three_days) == refusal("{name}: there's no column called {column}")

    write_file("farm/{name}", concat([[0xe9]]))
    expect run_command(three_days) == refusal("farm/{name}: it isn't UTF-8 text")

    scenarios.main_host().edit_disk(disk => { disk.denied = ["farm/{name}"] })
    expect run_command(three_days) == refusal("farm/{name}: access is denied")
  })
}

test "the dates have to be real, and in order" with scenarios {
  with_farm(small_farm, () => {
    backward = run_command("farm --from 2027-03-02 --to 2027-03-01")
    expect backward.exit_code == 2 and backward.stderr.contains("--to is before --from")
    expect run_command("farm --from 2027-02-29 --to 2027-03-01").exit_code == 2
    expect run_command("farm --from 9999-12-31 --to 9999-12-31").exit_code == 0
    expect run_command("--help").stdout.contains("usage")
  })
}

test "a paddock can't have been left during the projection" with scenarios {
  farm = TestFarm { ..small_farm, paddocks: "Top,1,1600,4,2027-03-02" }
  with_farm(farm, () => {
    expect run_command(three_days)
      == refusal("paddocks.csv, line 2: last_grazed: can't be after the first day, 2027-03-01")
  })
}

test "a reader that goes away ends the tool with 141" with scenarios {
  with_farm(small_farm, () => {
    process = start_command(three_days)
    process.close_output()
    expect process.wait_for_exit(1m) == 141
  })
}

test "bought-in silage is fed when the grass runs out" with scenarios {
  farm = TestFarm {
    paddocks: "Home,1,1700,4,",
    growth: "1,1,0",
    rest: "1,1,5",
    silage: "250,20,42",
  }

  expected = """
    From 2027-03-01 to 2027-03-06, the herd needs 100 kg a day.
    The feed first runs short on 2027-03-05. In all, it's 150 kg short over 2 days.

    Moves
    Date        From  To    Kg to eat
    2027-03-01  -     Home        200

    Cuts
    None.

    Silage fed
    From        To          Kg fed
    2027-03-03  2027-03-05     250

    Shortfalls
    Date        Kg short
    2027-03-05        50
    2027-03-06       100
    Total            150

    Grass, in kg
    Paddock  Starting  Grown  Eaten  Cut  Remaining  Residual
    Home        1,700      0    200    0      1,500     1,500
    Total       1,700      0    200    0      1,500     1,500

    Silage, in kg
    Starting  Cut  Lost  Fed  Remaining
         250    0     0  250          0

    """
  with_farm(farm, () => {
    expect run_command("farm --from 2027-03-01 --to 2027-03-06")
      == CommandResult { stdout: expected }
  })
}

test "a cut can't be fed until its wait is over, or grazed until its rest is" with scenarios {
  farm = TestFarm {
    paddocks: "Home,2,1700,4,\nMill,1,2990,4,",
    growth: "1,1,10",
    rest: "1,1,8",
    silage: "0,15,5",
    cutting: "1,1,3000",
  }

  expected = """
    From 2027-05-01 to 2027-05-11, the herd needs 100 kg a day.
    The feed first runs short on 2027-05-06. In all, it's 80 kg short over 1 day.

    Moves
    Date        From  To    Kg to eat
    2027-05-10  Home  Mill         90

    Cuts
    Date        Paddock  Ready       Kg cut  Kg lost
    2027-05-01  Mill     2027-05-07   1,500      225

    Silage fed
    From        To          Kg fed
    2027-05-07  2027-05-09     240
    2027-05-11  2027-05-11      80

    Shortfalls
    Date        Kg short
    2027-05-06        80
    Total             80

    Grass, in kg
    Paddock  Starting  Grown  Eaten    Cut  Remaining  Residual
    Home        3,400    220    600      0      3,020     3,000
    Mill        2,990    110    100  1,500      1,500     1,500
    Total       6,390    330    700  1,500      4,520     4,500

    Silage, in kg
    Starting    Cut  Lost  Fed  Remaining
           0  1,500   225  320        955

    """
  with_farm(farm, () => {
    expect run_command("farm --from 2027-05-01 --to 2027-05-11 --start-in Home")
      == CommandResult { stdout: expected }
  })
}

test "paddocks are cut in season, once they're rested" with scenarios {
  farm = TestFarm {
    paddocks: "Home,1,3200,4,\nRiver,2,4000,4,\nMill,1,3500,4,2027-08-24\nTop,1,3100,5,\nLane,1,2750,4,",
    growth: "1,1,50",
    rest: "1,1,5",
    silage: "1000,20,42",
    cutting: "9,1,\n5,1,3000",
  }

  expected = """
    From 2027-08-28 to 2027-09-03, the herd needs 100 kg a day.
    The feed lasts, with no shortfall.

    Moves
    Date        From  To     Kg to eat
    2027-08-28  -     River      5,100

    Cuts
    Date        Paddock  Ready       Kg cut  Kg lost
    2027-08-28  Home     2027-10-10   1,750      350
    2027-08-28  Top      2027-10-10   1,400      280
    2027-08-30  Mill     2027-10-12   2,150      430

    Silage fed
    None.

    Shortfalls
    None.

    Grass, in kg
    Paddock  Starting  Grown  Eaten    Cut  Remaining  Residual
    Home        3,200    350      0  1,750      1,800     1,500
    River       8,000    700    700      0      8,000     3,000
    Mill        3,500    350      0  2,150      1,700     1,500
    Top         3,100    350      0  1,400      2,050     1,750
    Lane        2,750    350      0      0      3,100     1,500
    Total      20,550  2,100    700  5,300     16,650     9,250

    Silage, in kg
    Starting    Cut   Lost  Fed  Remaining
       1,000  5,300  1,060    0      5,240

    """
  with_farm(farm, () => {
    expect run_command("farm --from 2027-08-28 --to 2027-09-03")
      == CommandResult { stdout: expected }
  })
}

test "a cut's fraction of a kilogram is kept, and can be fed the next day" with scenarios {
  farm = TestFarm {
    paddocks: "Home,1,1600,4,\nMill,1.25,3001,4,",
    growth: "1,1,0",
    rest: "1,1,20",
    silage: "0,25,0",
    cutting: "1,1,3000",
  }

  expected = """
    From 2027-06-01 to 2027-06-03, the herd needs 100.00 kg a day.
    The feed lasts, with no shortfall.

    Moves
    None.

    Cuts
    Date        Paddock  Ready         Kg cut  Kg lost
    2027-06-01  Mill     2027-06-02  1,876.25   469.00

    Silage fed
    From        To          Kg fed
    2027-06-02  2027-06-03  200.00

    Shortfalls
    None.

    Grass, in kg
    Paddock  Starting  Grown   Eaten       Cut  Remaining  Residual
    Home     1,600.00   0.00  100.00      0.00   1,500.00  1,500.00
    Mill     3,751.25   0.00    0.00  1,876.25   1,875.00  1,875.00
    Total    5,351.25   0.00  100.00  1,876.25   3,375.00  3,375.00

    Silage, in kg
    Starting       Cut    Lost     Fed  Remaining
        0.00  1,876.25  469.00  200.00   1,207.25

    """
  with_farm(farm, () => {
    expect run_command("farm --from 2027-06-01 --to 2027-06-03 --start-in Home")
      == CommandResult { stdout: expected }
  })
}

test "neither the herd's paddock nor a bare one is cut" with scenarios {
  farm = TestFarm {
    paddocks: "Home,1,2000,4,\nMill,1,1400,4,",
    growth: "1,1,50",
    rest: "1,1,0",
    silage: "0,100,0",
    cutting: "1,1,1000",
  }

  expected = """
    From 2027-06-01 to 2027-06-02, the herd needs 100 kg a day.
    The feed lasts, with no shortfall.

    Moves
    None.

    Cuts
    None.

    Silage fed
    None.

    Shortfalls
    None.

    Grass, in kg
    Paddock  Starting  Grown  Eaten  Cut  Remaining  Residual
    Home        2,000    100    200    0      1,900     1,500
    Mill        1,400    100      0    0      1,500     1,500
    Total       3,400    200    200    0      3,400     3,000

    Silage, in kg
    Starting  Cut  Lost  Fed  Remaining
           0    0     0    0          0

    """
  with_farm(farm, () => {
    expect run_command("farm --from 2027-06-01 --to 2027-06-02 --start-in Home")
      == CommandResult { stdout: expected }
  })
}

test "without silage.csv, the report says nothing of silage" with scenarios {
  farm = TestFarm { paddocks: "Home,1,1700,4,", growth: "1,1,0", rest: "1,1,5" }
  expected = """
    From 2027-03-01 to 2027-03-03, the herd needs 100 kg a day.
    The grass first runs short on 2027-03-03. In all, it's 100 kg short over 1 day.

    Moves
    Date        From  To    Kg to eat
    2027-03-01  -     Home        200

    Shortfalls
    Date        Kg short
    2027-03-03       100
    Total            100

    Grass, in kg
    Paddock  Starting  Grown  Eaten  Remaining  Residual
    Home        1,700      0    200      1,500     1,500
    Total       1,700      0    200      1,500     1,500

    """
  with_farm(farm, () => {
    expect run_command("farm --from 2027-03-01 --to 2027-03-03")
      == CommandResult { stdout: expected }
  })
}

test "a loss can't be more than the whole cut" with scenarios {
  farm = TestFarm { paddocks: "Home,1,1700,4,", growth: "1,1,0", rest: "1,1,5", silage: "0,101,5" }
  with_farm(farm, () => {
    expect run_command("farm --from 2027-03-01 --to 2027-03-03")
      == refusal("silage.csv, line 2: loss_percent: must be 0 to 100")
  })
}

test "the herd moves on after its days, with grass left" with scenarios {
  farm = TestFarm {
    paddocks: "Home,1,2500,4,\nMill,1,2400,4,\nRiver,1,2300,4,",
    growth: "1,1,0",
    rest: "1,1,2",
  }

  expected = """
    From 2027-03-01 to 2027-03-09, the herd needs 100 kg a day.
    The grass lasts, with no shortfall.

    Moves
    Date        From  To     Kg to eat
    2027-03-01  -     Home       1,000
    2027-03-04  Home  Mill         900
    2027-03-07  Mill  River        800

    Shortfalls
    None.

    Grass, in kg
    Paddock  Starting  Grown  Eaten  Remaining  Residual
    Home        2,500      0    300      2,200     1,500
    Mill        2,400      0    300      2,100     1,500
    River       2,300      0    300      2,000     1,500
    Total       7,200      0    900      6,300     4,500

    """
  with_farm(farm, () => {
    expect run_command("farm --from 2027-03-01 --to 2027-03-09 --max-stay 3")
      == CommandResult { stdout: expected }
  })
}

test "a herd that runs out sooner moves then, and starts a new count" with scenarios {
  farm = TestFarm {
    paddocks: "Home,1,1750,4,\nMill,1,2100,4,\nRiver,1,2050,4,\nTop,1,2000,4,",
    growth: "1,1,0",
    rest: "1,1,2",
  }

  expected = """
    From 2027-03-01 to 2027-03-09, the herd needs 100 kg a day.
    The grass lasts, with no shortfall.

    Moves
    Date        From   To     Kg to eat
    2027-03-03  Home   Mill         600
    2027-03-06  Mill   River        550
    2027-03-09  River  Top          500

    Shortfalls
    None.

    Grass, in kg
    Paddock  Starting  Grown  Eaten  Remaining  Residual
    Home        1,750      0    250      1,500     1,500
    Mill        2,100      0    250      1,850     1,500
    River       2,050      0    300      1,750     1,500
    Top         2,000      0    100      1,900     1,500
    Total       7,900      0    900      7,000     6,000

    """
  with_farm(farm, () => {
    expect run_command("farm --from 2027-03-01 --to 2027-03-09 --start-in Home --max-stay 3")
      == CommandResult { stdout: expected }
  })
}

test "with --start-in, the projection's first day is the herd's first day there" with scenarios {
  farm = TestFarm {
    paddocks: "Home,1,1800,4,\nMill,1,2000,4,\nRiver,2,1730,4,",
    growth: "1,1,20",
    rest: "1,1,2",
  }

  expected = """
    From 2027-03-01 to 2027-03-02, the herd needs 100 kg a day.
    The grass lasts, with no shortfall.

    Moves
    Date        From  To    Kg to eat
    2027-03-02  Home  Mill        540

    Shortfalls
    None.

    Grass, in kg
    Paddock  Starting  Grown  Eaten  Remaining  Residual
    Home        1,800     40    100      1,740     1,500
    Mill        2,000     40    100      1,940     1,500
    River       3,460     80      0      3,540     3,000
    Total       7,260    160    200      7,220     6,000

    """
  with_farm(farm, () => {
    expect run_command("farm --from 2027-03-01 --to 2027-03-02 --start-in Home --max-stay 1")
      == CommandResult { stdout: expected }
  })
}

test "the grass that's left behind keeps growing, and is grazed later" with scenarios {
  farm = TestFarm {
    paddocks: "Home,1,2000,4,\nMill,1,1980,4,\nRiver,1,1960,4,",
    growth: "1,1,10",
    rest: "1,1,1",
  }

  expected = """
    From 2027-03-01 to 2027-03-08, the herd needs 100 kg a day.
    The grass lasts, with no shortfall.

    Moves
    Date        From   To     Kg to eat
    2027-03-01  -      Home         510
    2027-03-03  Home   Mill         510
    2027-03-05  Mill   River        510
    2027-03-07  River  Home         370

    Shortfalls
    None.

    Grass, in kg
    Paddock  Starting  Grown  Eaten  Remaining  Residual
    Home        2,000     80    400      1,680     1,500
    Mill        1,980     80    200      1,860     1,500
    River       1,960     80    200      1,840     1,500
    Total       5,940    240    800      5,380     4,500

    """
  with_farm(farm, () => {
    expect run_command("farm --from 2027-03-01 --to 2027-03-08 --max-stay 2")
      == CommandResult { stdout: expected }
  })
}

test "the grass that's left behind can be cut once it's rested" with scenarios {
  farm = TestFarm {
    paddocks: "Home,1,2600,4,\nMill,1,2200,4,",
    growth: "1,1,20",
    rest: "1,1,1",
    silage: "0,10,5",
    cutting: "1,1,2400",
  }

  expected = """
    From 2027-03-01 to 2027-03-06, the herd needs 100 kg a day.
    The feed lasts, with no shortfall.

    Moves
    Date        From  To    Kg to eat
    2027-03-01  -     Home      1,120
    2027-03-04  Home  Mill        780

    Cuts
    Date        Paddock  Ready       Kg cut  Kg lost
    2027-03-06  Home     2027-03-12     920       92

    Silage fed
    None.

    Shortfalls
    None.

    Grass, in kg
    Paddock  Starting  Grown  Eaten  Cut  Remaining  Residual
    Home        2,600    120    300  920      1,500     1,500
    Mill        2,200    120    300    0      2,020     1,500
    Total       4,800    240    600  920      3,520     3,000

    Silage, in kg
    Starting  Cut  Lost  Fed  Remaining
           0  920    92    0        828

    """
  with_farm(farm, () => {
    expect run_command("farm --from 2027-03-01 --to 2027-03-06 --max-stay 3")
      == CommandResult { stdout: expected }
  })
}

test "a stay that's never reached changes nothing" with scenarios {
  farm = TestFarm { paddocks: "Home,1,1800,4,\nMill,1,1750,4,", growth: "1,1,0", rest: "1,1,20" }
  expected = """
    From 2027-03-01 to 2027-03-07, the herd needs 100 kg a day.
    The grass first runs short on 2027-03-06. In all, it's 150 kg short over 2 days.

    Moves
    Date        From  To    Kg to eat
    2027-03-01  -     Home        300
    2027-03-04  Home  Mill        250

    Shortfalls
    Date        Kg short
    2027-03-06        50
    2027-03-07       100
    Total            150

    Grass, in kg
    Paddock  Starting  Grown  Eaten  Remaining  Residual
    Home        1,800      0    300      1,500     1,500
    Mill        1,750      0    250      1,500     1,500
    Total       3,550      0    550      3,000     3,000

    """
  with_farm(farm, () => {
    expect run_command("farm --from 2027-03-01 --to 2027-03-07 --max-stay 365")
      == CommandResult { stdout: expected }
  })
}

test "a stay has to be 1 to 365 days" with scenarios {
  with_farm(small_farm, () => {
    expect run_command("{three_days} --max-stay {each("0", "366", "-1")}")
      == refusal("--max-stay must be 1 to 365 (see --help)")
  })
}

test "a stay has to be a whole number" with scenarios {
  with_farm(small_farm, () => {
    expect run_command("{three_days} --max-stay={each("2.5", "three", "")}")
      == refusal("--max-stay has to be an integer (see --help)")
  })
}

test "the help describes --max-stay" with scenarios {
  with_farm(small_farm, () => {
    expect run_command("--help").stdout.contains(
      "--max-stay DAYS     move the herd on after this many days in a paddock (1 to 365)\n"
    )
  })
}

test "a tab between its words doesn't make a second paddock" with scenarios {
  farm = TestFarm { ..example_farm, paddocks: "Top Field,1,3000,4,\n\"Top\tField\",1,3000,4," }
  with_farm(farm, () => {
    expect run_command(two_weeks)
      == refusal("paddocks.csv, line 3: there's already a paddock called Top Field")
  })
}

test "a line break in a name is a space, in --start-in and in the report" with scenarios {
  farm = TestFarm {
    ..example_farm,
    paddocks: "\"Top\r\nField\",1,3000,4,\nTotal Acre,1,2800,4,",
    herd_columns: "name,count,appetite_kg,,",
    herd: "Cows,20,15,,\nCows,10,15, ,\n,1,18,,",
  }

  expected = """
    From 2027-03-01 to 2027-03-05, the herd needs 468 kg a day.
    The grass lasts, with no shortfall.

    Moves
    Date        From       To          Kg to eat
    2027-03-04  Top Field  Total Acre      1,388

    Shortfalls
    None.

    Grass, in kg
    Paddock     Starting  Grown  Eaten  Remaining  Residual
    Top Field      3,000    110  1,588      1,522     1,500
    Total Acre     2,800    110    752      2,158     1,500
    Total          5,800    220  2,340      3,680     3,000

    """
  with_farm(farm, () => {
    start_in = "farm --from 2027-03-01 --to 2027-03-05 --start-in"
    expect run_command("{start_in} 'Top{each(" ", "\t", "\n")}Field'")
      == CommandResult { stdout: expected }
    expect run_command("{start_in} TopField")
      == refusal("--start-in: there's no paddock called TopField")
  })
}

test "a row of totals isn't taken for a paddock" with scenarios {
  farm = TestFarm { ..example_farm, paddocks: "{example_farm.paddocks}\nTotals,11,2150,4," }
  with_farm(farm, () => {
    expect run_command(two_weeks)
      == refusal("paddocks.csv, line 6: name: can't be Totals, which marks a row of totals")
  })
}

test "a row of totals isn't taken for more animals" with scenarios {
  farm = TestFarm { ..example_farm, herd: "{example_farm.herd}\nTotal,39,42.5" }
  with_farm(farm, () => {
    expect run_command(two_weeks)
      == refusal("herd.csv, line 5: name: can't be Total, which marks a row of totals")
  })
}

test "a comma inside a number can't push a figure under a blank heading" with scenarios {
  farm = TestFarm { ..example_farm, herd_columns: "count,appetite_kg,", herd: "1,200,15" }
  with_farm(farm, () => {
    expect run_command(two_weeks)
      == refusal("herd.csv, line 2: column 3 has no heading, so its cell must be blank")
  })
}

const bought_silage = "store_kg,loss_percent,wait_days\n5000,20,42\n"

test "Silage.csv isn't passed over" with scenarios {
  with_farm(example_farm, () => {
    write_file("farm/Silage.csv", bought_silage)
    expect run_command(two_weeks)
      == refusal("silage.csv: found as Silage.csv, but its name must be in lower case")
  })
}

// Each bit says whether one character of a file's name is a capital.
type Capitals = Int where 0 <= it < 2048

fn capitalize(name: Str, capitals: Capitals) -> Text {
  var typed = ""
  for at, char in name.char_list() {
    typed.push_char(if ((capitals >> at) & 1) == 1 { unicode.upper_char(char) } else { char })
  }

  typed
}

test "in any capitals, an optional file is read or refused, and never passed over" (
  is_cutting: Bool,
  capitals: Capitals,
  disk_ignores_case: Bool,
) with scenarios {
  wanted: Str = if is_cutting { "cutting.csv" } else { "silage.csv" }
  found = capitalize(wanted, capitals)
  with_farm(example_farm, () => {
    scenarios.main_host().edit_disk(disk => { disk.ignores_case = disk_ignores_case })
    if is_cutting {
      write_file("farm/silage.csv", bought_silage)
      write_file("farm/{found}", "month,day,cut_at_kg_ha\n1,1,2400\n")
    } else {
      write_file("farm/{found}", bought_silage)
    }

    output = run_command(two_weeks)
    if found == wanted or disk_ignores_case {
      expect output.stdout.contains("The feed lasts")
      expect output.stdout.contains("Kg cut") == is_cutting
    } else {
      expect output == refusal("{wanted}: found as {found}, but its name must be in lower case")
    }
  })
}

test "other files are ignored, as is Silage.csv beside silage.csv" with scenarios {
  with_farm(example_farm, () => {
    plain = run_command(two_weeks)
    expect plain.stdout.contains("1,925 kg short")
    for name in ["Silage.csv.bak", "Silage.txt", "old Cutting.csv", "Cuttings.csv", "HERD.csv"] {
      write_file("farm/{name}", bought_silage)
    }

    expect run_command(two_weeks) == plain

    write_file("farm/Silage.csv", "")
    write_file("farm/silage.csv", bought_silage)
    expect run_command(two_weeks).stdout.contains("The feed lasts")
  })
}

test "a farm whose files can be read gets its report, even if its folder can't be listed"
    with scenarios {
  with_farm(example_farm, () => {
    plain = run_command(two_weeks)
    scenarios.main_host().run_function(() => {
      file_details.chmod("farm", 0o100) catch _ { panic("the folder is ours") }
      expect io.list_names("farm") fails io.Error { reason: :denied, .. }
    })

    expect run_command(two_weeks) == plain
  })
}

test "the herd isn't moved off plenty for a mouthful" with scenarios {
  farm = TestFarm { paddocks: "Home,1,3500,4,\nMill,1,1501,4,", growth: "1,1,0", rest: "1,1,30" }
  expected = """
    From 2027-03-01 to 2027-03-14, the herd needs 100 kg a day.
    The grass lasts, with no shortfall.

    Moves
    Date        From  To    Kg to eat
    2027-03-01  -     Home      2,000

    Shortfalls
    None.

    Grass, in kg
    Paddock  Starting  Grown  Eaten  Remaining  Residual
    Home        3,500      0  1,400      2,100     1,500
    Mill        1,501      0      0      1,501     1,500
    Total       5,001      0  1,400      3,601     3,000

    """
  with_farm(farm, () => {
    expect run_command("farm --from 2027-03-01 --to 2027-03-14 --max-stay 3")
      == CommandResult { stdout: expected }
  })
}

test "the herd is moved on once a paddock has grown a day's need, not counting silage"
    with scenarios {
  farm = TestFarm {
    paddocks: "Home,1,3500,4,\nMill,1,1540,4,",
    growth: "1,1,10",
    rest: "1,1,30",
    silage: "500,20,5",
  }

  expected = """
    From 2027-03-01 to 2027-03-07, the herd needs 100 kg a day.
    The feed lasts, with no shortfall.

    Moves
    Date        From  To    Kg to eat
    2027-03-01  -     Home      2,010
    2027-03-06  Home  Mill        100

    Cuts
    None.

    Silage fed
    From        To          Kg fed
    2027-03-07  2027-03-07      90

    Shortfalls
    None.

    Grass, in kg
    Paddock  Starting  Grown  Eaten  Cut  Remaining  Residual
    Home        3,500     70    500    0      3,070     1,500
    Mill        1,540     70    110    0      1,500     1,500
    Total       5,040    140    610    0      4,570     3,000

    Silage, in kg
    Starting  Cut  Lost  Fed  Remaining
         500    0     0   90        410

    """
  with_farm(farm, () => {
    expect run_command("farm --from 2027-03-01 --to 2027-03-07 --max-stay 3")
      == CommandResult { stdout: expected }
  })
}
