// These tests run the real main on a simulated machine.
import file_details
import unicode
import server/scenarios { CommandResult, run_command, start_command, write_file }
import ./model { Cutter, Mover, World, day_count }
import ./model_report

// The rows of a farm's files. By default the herd needs 100 kg a day, and a residual of 4 cm is
// 1,500 kg a hectare.
pub data TestFarm {
  paddocks: Text,                // name,area_ha,cover_kg_ha,residual_cm,last_grazed
  growth: Text,                  // month,day,growth_kg_ha
  rest: Text,                    // month,day,rest_days
  silage: Text? = none,          // store_kg,loss_percent,wait_days
  cutting: Text? = none,         // month,day,cut_at_kg_ha
  conversion: Text = "250,500",  // kg_ha_per_cm,base_kg_ha
  herd_columns: Text = "count,appetite_kg",
  herd: Text = "10,10",
}

// Plays the scene on a simulated machine that has these files in the folder farm/.
pub fn with_farm(farm: TestFarm, scene: fn()) {
  scenarios.run(main, autostart: false, () => {
    write_sheet("paddocks", "name,area_ha,cover_kg_ha,residual_cm,last_grazed", farm.paddocks)
    write_sheet("herd", farm.herd_columns, farm.herd)
    write_sheet("conversion", "kg_ha_per_cm,base_kg_ha", farm.conversion)
    write_sheet("growth", "month,day,growth_kg_ha", farm.growth)
    write_sheet("rest", "month,day,rest_days", farm.rest)
    if farm.silage is some(row) {
      write_sheet("silage", "store_kg,loss_percent,wait_days", row)
    }

    if farm.cutting is some(rows) { write_sheet("cutting", "month,day,cut_at_kg_ha", rows) }
    scene()
  })
}

fn write_sheet(name: Str, columns: Str, rows: Str) {
  write_file("farm/{name}.csv", "{columns}\n{rows}\n")
}

// A good farm, for tests of options and faults. It's 80 kg short over `three_days`.
pub const small_farm = TestFarm {
  paddocks: "Top,1,1600,4,\nMill,2,2000,4,2027-02-25",
  growth: "10,1,10\n3,3,20",
  rest: "10,1,60\n3,3,5",
  herd_columns: "name,count,appetite_kg",
  herd: "Cows,5,16\nBull,1,20",
}

pub const three_days = "farm --from 2027-03-01 --to 2027-03-03"

// The farm in example/. It's 1,925 kg short over `two_weeks`.
const example_farm = TestFarm {
  paddocks: """
    Home,2.5,2300,4,
    River,3,2150,4,2027-02-10
    Mill,2,2400,4,
    Top,3.5,1900,5,2027-02-20
    """,
  growth: "3,1,22\n4,1,60\n7,1,40\n10,15,8",
  rest: "3,1,30\n4,1,18\n7,1,28\n10,15,60",
  herd_columns: "name,count,appetite_kg",
  herd: "Cows,30,15\nHeifers,8,9.5\nBull,1,18",
}

const two_weeks = "farm --from 2027-03-01 --to 2027-03-14"

pub fn refusal(message: Str) -> CommandResult {
  CommandResult { exit_code: 2, stderr: "grazing: {message}\n" }
}

test "a farm's files become a report" with scenarios {
  expected = """
    From 2027-03-01 to 2027-03-03, the herd needs 100 kg a day.
    The grass first runs short on 2027-03-02. In all, it's 80 kg short over 1 day.

    Moves
    Date        From  To    Kg to eat
    2027-03-01  -     Top         110
    2027-03-03  Top   Mill      1,080

    Shortfalls
    Date        Kg short
    2027-03-02        80
    Total             80

    Grass, in kg
    Paddock  Starting  Grown  Eaten  Remaining  Residual
    Top         1,600     40    140      1,500     1,500
    Mill        4,000     80     80      4,000     3,000
    Total       5,600    120    220      5,500     4,500

    """
  with_farm(small_farm, () => {
    expect run_command(three_days) == CommandResult { stdout: expected }
  })
}

fn check_report(world: World) {
  (first, last) = (world.date(0), world.date(day_count - 1))
  start_in = world.first_field().map(at => "--start-in {model.name_of(at)}") else ""
  max_stay = world.max_stay.map(days => "--max-stay {days}") else ""
  scenarios.run(main, autostart: false, () => {
    for sheet in farm_files.Sheet.all {
      if world.has(sheet) { write_file("farm/{sheet.name}.csv", world.file(sheet)) }
    }

    output = run_command("farm --from {first} --to {last} {start_in} {max_stay}")
    if world.expected() is some(outcome) {
      expect output.exit_code == 0 and output.stderr == ""
      lines = model_report.squeeze(output.stdout)
      model_report.expect_to_balance(lines, day_count)
      expect lines == model_report.expected_lines(outcome, first, last)
    } else {
      expect output.exit_code == 2 and output.stdout == "" and output.stderr.contains("residual_cm")
    }
  })
}

test "the report on any farm is the model's, and it balances" (world: World) with scenarios {
  check_report(world)
}

test "so is the report on a farm that lives on its own silage" (cutter: Cutter) with scenarios {
  check_report(cutter.world())
}

test "so is the report on a farm that moves the herd on" (mover: Mover) with scenarios {
  check_report(mover.world())
}

test "a paddock can't be listed twice by a name that only looks the same" with scenarios {
  twin = each("Long Acre\u{200e}", "Long\u{a0}Acre", "Long Acre\u{200b}")
  farm = TestFarm { ..small_farm, paddocks: "{twin},1,1700,4,\nLong Acre,1,1700,4," }
  with_farm(farm, () => {
    expect run_command(three_days)
      == refusal("paddocks.csv, line 3: there's already a paddock called Long Acre")
  })
}

test "a paddock can't be called what the report calls a total, or no paddock" with scenarios {
  name = each("Total", "TOTAL", "-")
  reason: Str = if name == "-" { "the report uses" } else { "marks a row of totals" }
  farm = TestFarm { ..small_farm, paddocks: "Top,1,1700,4,\n{name},1,1700,4," }
  with_farm(farm, () => {
    expect run_command(three_days)
      == refusal("paddocks.csv, line 3: name: can't be {name}, which {reason}")
  })
}

test "the herd can start in a paddock whose name has an invisible mark" with scenarios {
  farm = TestFarm { ..small_farm, paddocks: "Top\u{200e},1,2000,4," }
  with_farm(farm, () => {
    expect run_command("{three_days} --start-in Top").stdout.contains("Moves\nNone.\n")
  })
}

test "a bad file is named, and nothing is projected" with scenarios {
  with_farm(small_farm, () => {
    expect run_command("nowhere --from 2027-03-01 --to 2027-03-03")
      == refusal("nowhere/conversion.csv: no such file or folder")

    write_file("farm/rest.csv", "month,day,rest_days\n")
    expect run_command(three_days) == refusal("rest.csv: there are no rows")

    write_file("farm/herd.csv", "name,count,appetite_kg\n\nCows,5,-16\n")
    expect run_command(three_days)
      == refusal("herd.csv, line 3: appetite_kg: must be 0 to 10000000")
  })
}

test "a file that isn't UTF-8 is refused" with scenarios {
  with_farm(small_farm, () => {
    write_file("farm/herd.csv", concat(["name,count,appetite_kg\nG", [0xe9], "nisses,5,16\n"]))
    expect run_command(three_days) == refusal("farm/herd.csv: it isn't UTF-8 text")
  })
}

test "cutting.csv is refused without silage.csv" with scenarios {
  with_farm(small_farm, () => {
    write_file("farm/cutting.csv", each("month,day,cut_at_kg_ha\n1,1,3000\n", ""))
    expect run_command(three_days)
      == refusal("cutting.csv: there's no silage.csv to store the cuts")
  })
}

test "an optional file that's faulty or unreadable isn't treated as absent" with scenarios {
  (name, column) = each(("silage.csv", "store_kg"), ("cutting.csv", "month"))
  with_farm(small_farm, () => {
    write_file("farm/silage.csv", "store_kg,loss_percent,wait_days\n0,0,0\n")
    write_file("farm/{name}", "")
    expect run_command(three_days) == refusal("{name}: there's no column called {column}")

    write_file("farm/{name}", concat([[0xe9]]))
    expect run_command(three_days) == refusal("farm/{name}: it isn't UTF-8 text")

    scenarios.main_host().edit_disk(disk => { disk.denied = ["farm/{name}"] })
    expect run_command(three_days) == refusal("farm/{name}: access is denied")
  })
}

test "a paddock can't have been left during the projection" with scenarios {
  farm = TestFarm { ..small_farm, paddocks: "Top,1,1600,4,2027-03-02" }
  with_farm(farm, () => {
    expect run_command(three_days)
      == refusal("paddocks.csv, line 2: last_grazed: can't be after the first day, 2027-03-01")
  })
}

test "a reader that goes away ends the tool with 141" with scenarios {
  with_farm(small_farm, () => {
    process = start_command(three_days)
    process.close_output()
    expect process.wait_for_exit(1m) == 141
  })
}

test "a loss can't be more than the whole cut" with scenarios {
  farm = TestFarm { paddocks: "Home,1,1700,4,", growth: "1,1,0", rest: "1,1,5", silage: "0,101,5" }
  with_farm(farm, () => {
    expect run_command("farm --from 2027-03-01 --to 2027-03-03")
      == refusal("silage.csv, line 2: loss_percent: must be 0 to 100")
  })
}

test "a tab between its words doesn't make a second paddock" with scenarios {
  farm = TestFarm { ..example_farm, paddocks: "Top Field,1,3000,4,\n\"Top\tField\",1,3000,4," }
  with_farm(farm, () => {
    expect run_command(two_weeks)
      == refusal("paddocks.csv, line 3: there's already a paddock called Top Field")
  })
}

test "a line break in a name is a space, in --start-in and in the report" with scenarios {
  farm = TestFarm {
    ..example_farm,
    paddocks: "\"Top\r\nField\",1,3000,4,\nTotal Acre,1,2800,4,",
    herd_columns: "name,count,appetite_kg,,",
    herd: "Cows,20,15,,\nCows,10,15, ,\n,1,18,,",
  }

  expected = """
    From 2027-03-01 to 2027-03-05, the herd needs 468 kg a day.
    The grass lasts, with no shortfall.

    Moves
    Date        From       To          Kg to eat
    2027-03-04  Top Field  Total Acre      1,388

    Shortfalls
    None.

    Grass, in kg
    Paddock     Starting  Grown  Eaten  Remaining  Residual
    Top Field      3,000    110  1,588      1,522     1,500
    Total Acre     2,800    110    752      2,158     1,500
    Total          5,800    220  2,340      3,680     3,000

    """
  with_farm(farm, () => {
    start_in = "farm --from 2027-03-01 --to 2027-03-05 --start-in"
    expect run_command("{start_in} 'Top{each(" ", "\t", "\n")}Field'")
      == CommandResult { stdout: expected }
    expect run_command("{start_in} TopField")
      == refusal("--start-in: there's no paddock called TopField")
  })
}

test "a row of totals isn't taken for a paddock" with scenarios {
  farm = TestFarm { ..example_farm, paddocks: "{example_farm.paddocks}\nTotals,11,2150,4," }
  with_farm(farm, () => {
    expect run_command(two_weeks)
      == refusal("paddocks.csv, line 6: name: can't be Totals, which marks a row of totals")
  })
}

test "a row of totals isn't taken for more animals" with scenarios {
  farm = TestFarm { ..example_farm, herd: "{example_farm.herd}\nTotal,39,42.5" }
  with_farm(farm, () => {
    expect run_command(two_weeks)
      == refusal("herd.csv, line 5: name: can't be Total, which marks a row of totals")
  })
}

test "a comma inside a number can't push a figure under a blank heading" with scenarios {
  farm = TestFarm { ..example_farm, herd_columns: "count,appetite_kg,", herd: "1,200,15" }
  with_farm(farm, () => {
    expect run_command(two_weeks)
      == refusal("herd.csv, line 2: column 3 has no heading, so its cell must be blank")
  })
}

const bought_silage = "store_kg,loss_percent,wait_days\n5000,20,42\n"

test "Silage.csv isn't passed over" with scenarios {
  with_farm(example_farm, () => {
    write_file("farm/Silage.csv", bought_silage)
    expect run_command(two_weeks)
      == refusal("silage.csv: found as Silage.csv, but its name must be in lower case")
  })
}

// Each bit says whether one character of a file's name is a capital.
type Capitals = Int where 0 <= it < 2048

fn capitalize(name: Str, capitals: Capitals) -> Text {
  var typed = ""
  for at, char in name.char_list() {
    typed.push_char(if ((capitals >> at) & 1) == 1 { unicode.upper_char(char) } else { char })
  }

  typed
}

test "in any capitals, an optional file is read or refused, and never passed over" (
  is_cutting: Bool,
  capitals: Capitals,
  disk_ignores_case: Bool,
) with scenarios {
  wanted: Str = if is_cutting { "cutting.csv" } else { "silage.csv" }
  found = capitalize(wanted, capitals)
  with_farm(example_farm, () => {
    scenarios.main_host().edit_disk(disk => { disk.ignores_case = disk_ignores_case })
    if is_cutting {
      write_file("farm/silage.csv", bought_silage)
      write_file("farm/{found}", "month,day,cut_at_kg_ha\n1,1,2400\n")
    } else {
      write_file("farm/{found}", bought_silage)
    }

    output = run_command(two_weeks)
    if found == wanted or disk_ignores_case {
      expect output.stdout.contains("The feed lasts")
      expect output.stdout.contains("Kg cut") == is_cutting
    } else {
      expect output == refusal("{wanted}: found as {found}, but its name must be in lower case")
    }
  })
}

test "other files are ignored, as is Silage.csv beside silage.csv" with scenarios {
  with_farm(example_farm, () => {
    plain = run_command(two_weeks)
    expect plain.stdout.contains("1,925 kg short")
    for name in ["Silage.csv.bak", "Silage.txt", "old Cutting.csv", "Cuttings.csv", "HERD.csv"] {
      write_file("farm/{name}", bought_silage)
    }

    expect run_command(two_weeks) == plain

    write_file("farm/Silage.csv", "")
    write_file("farm/silage.csv", bought_silage)
    expect run_command(two_weeks).stdout.contains("The feed lasts")
  })
}

test "a farm whose files can be read gets its report, even if its folder can't be listed"
    with scenarios {
  with_farm(example_farm, () => {
    plain = run_command(two_weeks)
    scenarios.main_host().run_function(() => {
      file_details.chmod("farm", 0o100) catch _ { panic("the folder is ours") }
      expect io.list_names("farm") fails io.Error { reason: :denied, .. }
    })

    expect run_command(two_weeks) == plain
  })
}
