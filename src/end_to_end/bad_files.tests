// A fault in a file stops the command. farm_files.tests tries many more faults, without main.
import server/scenarios { run_command, write_file }
import ../main { TestFarm, example_farm, refusal, small_farm, three_days, two_weeks, with_farm }

test "a bad file is named, and nothing is projected" with scenarios {
  with_farm(small_farm, () => {
    expect run_command("nowhere --from 2027-03-01 --to 2027-03-03")
      == refusal("nowhere/conversion.csv: no such file or folder")

    write_file("farm/rest.csv", "month,day,rest_days\n")
    expect run_command(three_days) == refusal("rest.csv: there are no rows")

    write_file("farm/herd.csv", "name,count,appetite_kg\n\nCows,5,-16\n")
    expect run_command(three_days)
      == refusal("herd.csv, line 3: appetite_kg: must be 0 to 10000000")
  })
}

test "a file that isn't UTF-8 is refused" with scenarios {
  with_farm(small_farm, () => {
    write_file("farm/herd.csv", concat(["name,count,appetite_kg\nG", [0xe9], "nisses,5,16\n"]))
    expect run_command(three_days) == refusal("farm/herd.csv: it isn't UTF-8 text")
  })
}

test "a paddock can't have been left during the projection" with scenarios {
  farm = each(
    TestFarm { ..small_farm, paddocks: "Top,1,1600,4,2027-03-02" },
    TestFarm { paddocks: "Home,1,2000,4,2027-03-02", growth: "1,1,0", rest: "1,1,20" },
  )
  with_farm(farm, () => {
    expect run_command(three_days)
      == refusal("paddocks.csv, line 2: last_grazed: can't be after the first day, 2027-03-01")
  })
}

test "a loss can't be more than the whole cut" with scenarios {
  farm = TestFarm { paddocks: "Home,1,1700,4,", growth: "1,1,0", rest: "1,1,5", silage: "0,101,5" }
  with_farm(farm, () => {
    expect run_command("farm --from 2027-03-01 --to 2027-03-03")
      == refusal("silage.csv, line 2: loss_percent: must be 0 to 100")
  })
}

test "a row of totals isn't taken for a paddock" with scenarios {
  farm = TestFarm { ..example_farm, paddocks: "{example_farm.paddocks}\nTotals,11,2150,4," }
  with_farm(farm, () => {
    expect run_command(two_weeks)
      == refusal("paddocks.csv, line 6: name: can't be Totals, which marks a row of totals")
  })
}

test "a row of totals isn't taken for more animals" with scenarios {
  farm = TestFarm { ..example_farm, herd: "{example_farm.herd}\nTotal,39,42.5" }
  with_farm(farm, () => {
    expect run_command(two_weeks)
      == refusal("herd.csv, line 5: name: can't be Total, which marks a row of totals")
  })
}

test "a comma inside a number can't push a figure under a blank heading" with scenarios {
  farm = TestFarm { ..example_farm, herd_columns: "count,appetite_kg,", herd: "1,200,15" }
  with_farm(farm, () => {
    expect run_command(two_weeks)
      == refusal("herd.csv, line 2: column 3 has no heading, so its cell must be blank")
  })
}
