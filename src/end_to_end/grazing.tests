// Growth, residuals and rests, on farms with no silage and no --max-stay.
import server/scenarios { CommandResult, run_command }
import ../main { TestFarm, with_farm }

test "the herd goes short until a rest is over, by the value on the day of return" with scenarios {
  farm = TestFarm {
    paddocks: "Home,1,2000,4,\nMill,1,3000,4,2027-02-28",
    growth: "1,1,0",
    rest: "1,1,4\n3,5,7",
  }

  expected = """
    From 2027-03-01 to 2027-03-09, the herd needs 100 kg a day.
    The grass first runs short on 2027-03-06. In all, it's 200 kg short over 2 days.

    Moves
    Date        From  To    Kg to eat
    2027-03-08  Home  Mill      1,500

    Shortfalls
    Date        Kg short
    2027-03-06       100
    2027-03-07       100
    Total            200

    Grass, in kg
    Paddock  Starting  Grown  Eaten  Remaining  Residual
    Home        2,000      0    500      1,500     1,500
    Mill        3,000      0    200      2,800     1,500
    Total       5,000      0    700      4,300     3,000

    """
  with_farm(farm, () => {
    expect run_command("farm --from 2027-03-01 --to 2027-03-09 --start-in Home")
      == CommandResult { stdout: expected }
  })
}

test "a hungry herd moves for any grass above a residual, and otherwise eats regrowth"
    with scenarios {
  farm = TestFarm {
    paddocks: "Low,1,1470,4,\nHome,1,1520,4,\nMill,2,1505,4,",
    growth: "1,1,10",
    rest: "1,1,20",
  }

  expected = """
    From 2027-03-01 to 2027-03-04, the herd needs 100 kg a day.
    The grass first runs short on 2027-03-01. In all, it's 270 kg short over 4 days.

    Moves
    Date        From  To    Kg to eat
    2027-03-01  -     Home         30
    2027-03-01  Home  Mill         30
    2027-03-04  Mill  Low          10

    Shortfalls
    Date        Kg short
    2027-03-01        40
    2027-03-02        80
    2027-03-03        80
    2027-03-04        70
    Total            270

    Grass, in kg
    Paddock  Starting  Grown  Eaten  Remaining  Residual
    Low         1,470     40     10      1,500     1,500
    Home        1,520     40     30      1,530     1,500
    Mill        3,010     80     90      3,000     3,000
    Total       6,000    160    130      6,030     6,000

    """
  with_farm(farm, () => {
    expect run_command("farm --from 2027-03-01 --to 2027-03-04")
      == CommandResult { stdout: expected }
  })
}

test "growth that starts on 29 February starts on 1 March in other years" with scenarios {
  farm = TestFarm { paddocks: "Home,1,2000,4,", growth: "10,1,5\n2,29,40", rest: "1,1,20" }
  expected = """
    From 2027-02-27 to 2027-03-02, the herd needs 100 kg a day.
    The grass lasts, with no shortfall.

    Moves
    Date        From  To    Kg to eat
    2027-02-27  -     Home        505

    Shortfalls
    None.

    Grass, in kg
    Paddock  Starting  Grown  Eaten  Remaining  Residual
    Home        2,000     90    400      1,690     1,500
    Total       2,000     90    400      1,690     1,500

    """
  with_farm(farm, () => {
    expect run_command("farm --from 2027-02-27 --to 2027-03-02")
      == CommandResult { stdout: expected }
  })
}

test "a residual's cover is rounded up, and the report shows every decimal place" with scenarios {
  farm = TestFarm {
    paddocks: "Home,1,600,4.0001,",
    growth: "1,1,0",
    rest: "1,1,20",
    conversion: "250.5,-500",
  }

  expected = """
    From 2027-03-01 to 2027-03-01, the herd needs 100.0000 kg a day.
    The grass first runs short on 2027-03-01. In all, it's 2.0251 kg short over 1 day.

    Moves
    Date        From  To    Kg to eat
    2027-03-01  -     Home    97.9749

    Shortfalls
    Date        Kg short
    2027-03-01    2.0251
    Total         2.0251

    Grass, in kg
    Paddock  Starting   Grown    Eaten  Remaining  Residual
    Home     600.0000  0.0000  97.9749   502.0251  502.0251
    Total    600.0000  0.0000  97.9749   502.0251  502.0251

    """
  with_farm(farm, () => {
    expect run_command("farm --from 2027-03-01 --to 2027-03-01")
      == CommandResult { stdout: expected }
  })
}
