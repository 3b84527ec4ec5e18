// The command line's options, and the values that they refuse.
import server/scenarios { run_command }
import ../main { refusal, small_farm, three_days, with_farm }

test "the dates have to be real, and in order" with scenarios {
  with_farm(small_farm, () => {
    backward = run_command("farm --from 2027-03-02 --to 2027-03-01")
    expect backward.exit_code == 2 and backward.stderr.contains("--to is before --from")
    expect run_command("farm --from 2027-02-29 --to 2027-03-01").exit_code == 2
    expect run_command("farm --from 9999-12-31 --to 9999-12-31").exit_code == 0
    expect run_command("--help").stdout.contains("usage")
  })
}

test "the herd can start in a paddock, even one that it couldn't move to" with scenarios {
  with_farm(small_farm, () => {
    output = run_command("{three_days} --start-in mill").stdout
    expect output.contains("The grass lasts") and output.contains("Moves\nNone.\n")
    expect output.contains("Mill        4,000     80    300      3,780     3,000\n")

    expect run_command("{three_days} --start-in Moor")
      == refusal("--start-in: there's no paddock called Moor")
    expect run_command("{three_days} --start-in {each("Mil", "ill", "Mills")}").exit_code == 2
  })
}

test "a stay has to be 1 to 365 days" with scenarios {
  with_farm(small_farm, () => {
    expect run_command("{three_days} --max-stay {each("0", "366", "-1")}")
      == refusal("--max-stay must be 1 to 365 (see --help)")
  })
}

test "a stay has to be a whole number" with scenarios {
  with_farm(small_farm, () => {
    expect run_command("{three_days} --max-stay={each("2.5", "three", "")}")
      == refusal("--max-stay has to be an integer (see --help)")
  })
}

test "the help describes --max-stay" with scenarios {
  with_farm(small_farm, () => {
    expect run_command("--help").stdout.contains(
      "--max-stay DAYS     move the herd on after this many days in a paddock (1 to 365)\n"
    )
  })
}
