// These tests run the real main on a simulated machine.
import server/scenarios { CommandResult, run_command, start_command, write_file }
import ./model { World, day_count }
import ./model_report

const paddock_columns = "name,area_ha,cover_kg_ha,residual_cm,last_grazed\n"
const three_days = "farm --from 2027-03-01 --to 2027-03-03"

// The herd needs 100 kg a day, and both residuals are 1,500 kg a hectare.
fn with_farm(scene: fn()) {
  scenarios.run(
    main,
    autostart: false,
    files: [
      ("farm/paddocks.csv", "{paddock_columns}Top,1,1600,4,\nMill,2,2000,4,2027-02-25\n"),
      ("farm/herd.csv", "name,count,appetite_kg\nCows,5,16\nBull,1,20\n"),
      ("farm/conversion.csv", "kg_ha_per_cm,base_kg_ha\n250,500\n"),
      ("farm/growth.csv", "month,day,growth_kg_ha\n10,1,10\n3,3,20\n"),
      ("farm/rest.csv", "month,day,rest_days\n10,1,60\n3,3,5\n"),
    ],
    scene,
  )
}

fn refusal(message: Str) -> CommandResult {
  CommandResult { exit_code: 2, stderr: "grazing: {message}\n" }
}

test "a farm's files become a report" with scenarios {
  expected = """
    From 2027-03-01 to 2027-03-03, the herd needs 100 kg a day.
    The grass first runs short on 2027-03-02. In all, it's 80 kg short over 1 day.

    Moves
    Date        From  To    Kg to eat
    2027-03-01  -     Top         110
    2027-03-03  Top   Mill      1,080

    Shortfalls
    Date        Kg short
    2027-03-02        80
    Total             80

    Grass, in kg
    Paddock  Starting  Grown  Eaten  Remaining  Residual
    Top         1,600     40    140      1,500     1,500
    Mill        4,000     80     80      4,000     3,000
    Total       5,600    120    220      5,500     4,500

    """
  with_farm(() => {
    expect run_command(three_days) == CommandResult { stdout: expected }
  })
}

test "the report on any farm is the model's, and it balances" (world: World) with scenarios {
  (first, last) = (world.date(0), world.date(day_count - 1))
  start_in = world.first_field().map(at => "--start-in {model.name_of(at)}") else ""
  scenarios.run(main, autostart: false, () => {
    for sheet in farm_files.Sheet.all {
      if world.has(sheet) { write_file("farm/{sheet.name}.csv", world.file(sheet)) }
    }

    output = run_command("farm --from {first} --to {last} {start_in}")
    if world.expected() is some(outcome) {
      expect output.exit_code == 0 and output.stderr == ""
      lines = model_report.squeeze(output.stdout)
      model_report.expect_to_balance(lines, day_count)
      expect lines == model_report.expected_lines(outcome, first, last)
    } else {
      expect output.exit_code == 2 and output.stdout == "" and output.stderr.contains("residual_cm")
    }
  })
}

test "the herd can start in a paddock, even one that it couldn't move to" with scenarios {
  with_farm(() => {
    output = run_command("{three_days} --start-in mill").stdout
    expect output.contains("The grass lasts") and output.contains("Moves\nNone.\n")
    expect output.contains("Mill        4,000     80    300      3,780     3,000\n")

    expect run_command("{three_days} --start-in Moor")
      == refusal("--start-in: there's no paddock called Moor")
    expect run_command("{three_days} --start-in {each("Mil", "ill", "Mills")}").exit_code == 2
  })
}

test "a paddock can't be listed twice by a name that only looks the same" with scenarios {
  twin = each("Long Acre\u{200e}", "Long\u{a0}Acre", "Long Acre\u{200b}")
  with_farm(() => {
    write_file("farm/paddocks.csv", "{paddock_columns}{twin},1,1700,4,\nLong Acre,1,1700,4,\n")
    expect run_command(three_days)
      == refusal("paddocks.csv, line 3: there's already a paddock called Long Acre")
  })
}

test "a paddock can't be called what the report calls a total, or no paddock" with scenarios {
  name = each("Total", "TOTAL", "-")
  with_farm(() => {
    write_file("farm/paddocks.csv", "{paddock_columns}Top,1,1700,4,\n{name},1,1700,4,\n")
    expect run_command(three_days)
      == refusal("paddocks.csv, line 3: name: can't be {name}, which the report uses")
  })
}

test "the herd can start in a paddock whose name has an invisible mark" with scenarios {
  with_farm(() => {
    write_file("farm/paddocks.csv", "{paddock_columns}Top\u{200e},1,2000,4,\n")
    expect run_command("{three_days} --start-in Top").stdout.contains("Moves\nNone.\n")
  })
}

test "a bad file is named, and nothing is projected" with scenarios {
  with_farm(() => {
    expect run_command("nowhere --from 2027-03-01 --to 2027-03-03")
      == refusal("nowhere/conversion.csv: no such file or folder")

    write_file("farm/rest.csv", "month,day,rest_days\n")
    expect run_command(three_days) == refusal("rest.csv: there are no rows")

    write_file("farm/herd.csv", "name,count,appetite_kg\n\nCows,5,-16\n")
    expect run_command(three_days)
      == refusal("herd.csv, line 3: appetite_kg: must be 0 to 10000000")
  })
}

test "a file that isn't UTF-8 is refused" with scenarios {
  with_farm(() => {
    write_file("farm/herd.csv", concat(["name,count,appetite_kg\nG", [0xe9], "nisses,5,16\n"]))
    expect run_command(three_days) == refusal("farm/herd.csv: it isn't UTF-8 text")
  })
}

test "cutting.csv is refused without silage.csv" with scenarios {
  with_farm(() => {
    write_file("farm/cutting.csv", each("month,day,cut_at_kg_ha\n1,1,3000\n", ""))
    expect run_command(three_days)
      == refusal("cutting.csv: there's no silage.csv to store the cuts")
  })
}

test "an optional file that's faulty isn't treated as absent" with scenarios {
  (name, column) = each(("silage.csv", "store_kg"), ("cutting.csv", "month"))
  with_farm(() => {
    write_file("farm/silage.csv", "store_kg,loss_percent,wait_days\n0,0,0\n")
    write_file("farm/{name}", "")
    expect run_command(three_days) == refusal("{name}: there's no column called {column}")

    write_file("farm/{name}", concat([[0xe9]]))
    expect run_command(three_days) == refusal("farm/{name}: it isn't UTF-8 text")
  })
}

test "the dates have to be real, and in order" with scenarios {
  with_farm(() => {
    backward = run_command("farm --from 2027-03-02 --to 2027-03-01")
    expect backward.exit_code == 2 and backward.stderr.contains("--to is before --from")
    expect run_command("farm --from 2027-02-29 --to 2027-03-01").exit_code == 2
    expect run_command("farm --from 9999-12-31 --to 9999-12-31").exit_code == 0
    expect run_command("--help").stdout.contains("usage")
  })
}

test "a paddock can't have been left during the projection" with scenarios {
  with_farm(() => {
    write_file("farm/paddocks.csv", "{paddock_columns}Top,1,1600,4,2027-03-02\n")
    expect run_command(three_days)
      == refusal("paddocks.csv, line 2: last_grazed: can't be after the first day, 2027-03-01")
  })
}

test "a reader that goes away ends the tool with 141" with scenarios {
  with_farm(() => {
    process = start_command(three_days)
    process.close_output()
    expect process.wait_for_exit(1m) == 141
  })
}
