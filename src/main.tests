// Runs the real main on a simulated machine. This file sets up farms, and tests the command as a
// whole. The tests of each rule are in end_to_end/, by subject.
import server/scenarios { CommandResult, run_command, start_command, write_file }
import ./model { Cutter, Mover, World, day_count }
import ./model_report

// The rows of a farm's files. By default the herd needs 100 kg a day, and a residual of 4 cm is
// 1,500 kg a hectare.
pub data TestFarm {
  paddocks: Text,                // name,area_ha,cover_kg_ha,residual_cm,last_grazed
  growth: Text,                  // month,day,growth_kg_ha
  rest: Text,                    // month,day,rest_days
  silage: Text? = none,          // store_kg,loss_percent,wait_days
  cutting: Text? = none,         // month,day,cut_at_kg_ha
  conversion: Text = "250,500",  // kg_ha_per_cm,base_kg_ha
  herd_columns: Text = "count,appetite_kg",
  herd: Text = "10,10",
}

// Plays the scene on a simulated machine that has these files in the folder farm/.
pub fn with_farm(farm: TestFarm, scene: fn()) {
  scenarios.run(main, autostart: false, () => {
    write_sheet("paddocks", "name,area_ha,cover_kg_ha,residual_cm,last_grazed", farm.paddocks)
    write_sheet("herd", farm.herd_columns, farm.herd)
    write_sheet("conversion", "kg_ha_per_cm,base_kg_ha", farm.conversion)
    write_sheet("growth", "month,day,growth_kg_ha", farm.growth)
    write_sheet("rest", "month,day,rest_days", farm.rest)
    if farm.silage is some(row) {
      write_sheet("silage", "store_kg,loss_percent,wait_days", row)
    }

    if farm.cutting is some(rows) { write_sheet("cutting", "month,day,cut_at_kg_ha", rows) }
    scene()
  })
}

fn write_sheet(name: Str, columns: Str, rows: Str) {
  write_file("farm/{name}.csv", "{columns}\n{rows}\n")
}

// A good farm, for tests of options and faults. It's 80 kg short over `three_days`.
pub const small_farm = TestFarm {
  paddocks: "Top,1,1600,4,\nMill,2,2000,4,2027-02-25",
  growth: "10,1,10\n3,3,20",
  rest: "10,1,60\n3,3,5",
  herd_columns: "name,count,appetite_kg",
  herd: "Cows,5,16\nBull,1,20",
}

pub const three_days = "farm --from 2027-03-01 --to 2027-03-03"

// The farm in example/. It's 1,925 kg short over `two_weeks`.
pub const example_farm = TestFarm {
  paddocks: """
    Home,2.5,2300,4,
    River,3,2150,4,2027-02-10
    Mill,2,2400,4,
    Top,3.5,1900,5,2027-02-20
    """,
  growth: "3,1,22\n4,1,60\n7,1,40\n10,15,8",
  rest: "3,1,30\n4,1,18\n7,1,28\n10,15,60",
  herd_columns: "name,count,appetite_kg",
  herd: "Cows,30,15\nHeifers,8,9.5\nBull,1,18",
}

pub const two_weeks = "farm --from 2027-03-01 --to 2027-03-14"

pub fn refusal(message: Str) -> CommandResult {
  CommandResult { exit_code: 2, stderr: "grazing: {message}\n" }
}

test "a farm's files become a report" with scenarios {
  expected = """
    From 2027-03-01 to 2027-03-03, the herd needs 100 kg a day.
    The grass first runs short on 2027-03-02. In all, it's 80 kg short over 1 day.

    Moves
    Date        From  To    Kg to eat
    2027-03-01  -     Top         110
    2027-03-03  Top   Mill      1,080

    Shortfalls
    Date        Kg short
    2027-03-02        80
    Total             80

    Grass, in kg
    Paddock  Starting  Grown  Eaten  Remaining  Residual
    Top         1,600     40    140      1,500     1,500
    Mill        4,000     80     80      4,000     3,000
    Total       5,600    120    220      5,500     4,500

    """
  with_farm(small_farm, () => {
    expect run_command(three_days) == CommandResult { stdout: expected }
  })
}

test "files that are as untidy as a spreadsheet leaves them still become a report" with scenarios {
  farm = TestFarm {
    paddocks: "\"Mill, east\",1,1750,4,",
    growth: "1,1,0",
    rest: "1,1,20",
    herd_columns: "\u{feff}Notes, Appetite_kg ,COUNT\r",
    herd: "in calf, 10 , 10\r\n,,\r\n\r",
  }

  expected = """
    From 2027-03-01 to 2027-03-03, the herd needs 100 kg a day.
    The grass first runs short on 2027-03-03. In all, it's 50 kg short over 1 day.

    Moves
    Date        From  To          Kg to eat
    2027-03-01  -     Mill, east        250

    Shortfalls
    Date        Kg short
    2027-03-03        50
    Total             50

    Grass, in kg
    Paddock     Starting  Grown  Eaten  Remaining  Residual
    Mill, east     1,750      0    250      1,500     1,500
    Total          1,750      0    250      1,500     1,500

    """
  with_farm(farm, () => {
    expect run_command("farm --from 2027-03-01 --to 2027-03-03")
      == CommandResult { stdout: expected }
  })
}

test "a reader that goes away ends the tool with 141" with scenarios {
  with_farm(small_farm, () => {
    process = start_command(three_days)
    process.close_output()
    expect process.wait_for_exit(1m) == 141
  })
}

fn check_report(world: World) {
  (first, last) = (world.date(0), world.date(day_count - 1))
  start_in = world.first_field().map(at => "--start-in {model.name_of(at)}") else ""
  max_stay = world.max_stay.map(days => "--max-stay {days}") else ""
  scenarios.run(main, autostart: false, () => {
    for sheet in Sheet.all {
      if world.has(sheet) { write_file("farm/{sheet.name}.csv", world.file(sheet)) }
    }

    output = run_command("farm --from {first} --to {last} {start_in} {max_stay}")
    if world.expected() is some(outcome) {
      expect output.exit_code == 0 and output.stderr == ""
      lines = model_report.squeeze(output.stdout)
      model_report.expect_to_balance(lines, day_count)
      expect lines == model_report.expected_lines(outcome, first, last)
    } else {
      expect output.exit_code == 2 and output.stdout == "" and output.stderr.contains("residual_cm")
    }
  })
}

test "the report balances and matches the model on any farm" (world: World) with scenarios {
  check_report(world)
}

test "the report balances and matches the model on a farm that lives on its own silage" (
  cutter: Cutter,
) with scenarios {
  check_report(cutter.living_on_its_cuts())
}

test "the report balances and matches the model on a farm that moves the herd on" (mover: Mover)
    with scenarios {
  check_report(mover.world())
}
