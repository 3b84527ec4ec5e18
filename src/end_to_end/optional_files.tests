// When silage.csv and cutting.csv are read, refused or taken to be absent.
import file_details
import io
import server/scenarios { run_command, write_file }
import ../helpers { capitalize }
import ../main { example_farm, refusal, small_farm, three_days, two_weeks, with_farm }

const bought_silage = "store_kg,loss_percent,wait_days\n5000,20,42\n"

test "cutting.csv is refused without silage.csv" with scenarios {
  with_farm(small_farm, () => {
    write_file("farm/cutting.csv", each("month,day,cut_at_kg_ha\n1,1,3000\n", ""))
    expect run_command(three_days)
      == refusal("cutting.csv: there's no silage.csv to store the cuts")
  })
}

test "an optional file that's faulty or unreadable isn't treated as absent" with scenarios {
  (name, column) = each(("silage.csv", "store_kg"), ("cutting.csv", "month"))
  with_farm(small_farm, () => {
    write_file("farm/silage.csv", "store_kg,loss_percent,wait_days\n0,0,0\n")
    write_file("farm/{name}", "")
    expect run_command(three_days) == refusal("{name}: there's no column called {column}")

    write_file("farm/{name}", concat([[0xe9]]))
    expect run_command(three_days) == refusal("farm/{name}: it isn't UTF-8 text")

    scenarios.main_host().edit_disk(disk => { disk.denied = ["farm/{name}"] })
    expect run_command(three_days) == refusal("farm/{name}: access is denied")
  })
}

test "Silage.csv isn't passed over" with scenarios {
  with_farm(example_farm, () => {
    write_file("farm/Silage.csv", bought_silage)
    expect run_command(two_weeks)
      == refusal("silage.csv: found as Silage.csv, but its name must be in lower case")
  })
}

test "Cutting.csv is refused for its capitals before it's refused for having no silage.csv"
    with scenarios {
  with_farm(small_farm, () => {
    write_file("farm/Cutting.csv", "")
    expect run_command(three_days)
      == refusal("cutting.csv: found as Cutting.csv, but its name must be in lower case")
  })
}

test "in any capitals, an optional file is read or refused, and never passed over" (
  is_cutting: Bool,
  capitals: u16,
  disk_ignores_case: Bool,
) with scenarios {
  wanted: Str = if is_cutting { "cutting.csv" } else { "silage.csv" }
  found = capitalize(wanted, capitals)
  with_farm(example_farm, () => {
    scenarios.main_host().edit_disk(disk => { disk.ignores_case = disk_ignores_case })
    if is_cutting {
      write_file("farm/silage.csv", bought_silage)
      write_file("farm/{found}", "month,day,cut_at_kg_ha\n1,1,2400\n")
    } else {
      write_file("farm/{found}", bought_silage)
    }

    output = run_command(two_weeks)
    if found == wanted or disk_ignores_case {
      expect output.stdout.contains("The feed lasts")
      expect output.stdout.contains("Kg cut") == is_cutting
    } else {
      expect output == refusal("{wanted}: found as {found}, but its name must be in lower case")
    }
  })
}

test "other files are ignored, as is Silage.csv beside silage.csv" with scenarios {
  with_farm(example_farm, () => {
    plain = run_command(two_weeks)
    expect plain.stdout.contains("1,925 kg short")
    for name in ["Silage.csv.bak", "Silage.txt", "old Cutting.csv", "Cuttings.csv", "HERD.csv"] {
      write_file("farm/{name}", bought_silage)
    }

    expect run_command(two_weeks) == plain

    write_file("farm/Silage.csv", "")
    write_file("farm/silage.csv", bought_silage)
    expect run_command(two_weeks).stdout.contains("The feed lasts")
  })
}

test "a farm whose files can be read gets its report, even if its folder can't be listed"
    with scenarios {
  with_farm(example_farm, () => {
    plain = run_command(two_weeks)
    scenarios.main_host().run_function(() => {
      file_details.chmod("farm", 0o100) catch _ { panic("the folder is ours") }
      expect io.list_names("farm") fails io.Error { reason: :denied, .. }
    })

    expect run_command(two_weeks) == plain
  })
}
