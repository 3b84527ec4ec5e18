// Moving the herd on after a set number of days. options.tests has the values that are refused.
import server/scenarios { CommandResult, run_command }
import ../main { TestFarm, with_farm }

test "the herd moves on after its days, with grass left" with scenarios {
  farm = TestFarm {
    paddocks: "Home,1,2500,4,\nMill,1,2400,4,\nRiver,1,2300,4,",
    growth: "1,1,0",
    rest: "1,1,2",
  }

  expected = """
    From 2027-03-01 to 2027-03-09, the herd needs 100 kg a day.
    The grass lasts, with no shortfall.

    Moves
    Date        From  To     Kg to eat
    2027-03-01  -     Home       1,000
    2027-03-04  Home  Mill         900
    2027-03-07  Mill  River        800

    Shortfalls
    None.

    Grass, in kg
    Paddock  Starting  Grown  Eaten  Remaining  Residual
    Home        2,500      0    300      2,200     1,500
    Mill        2,400      0    300      2,100     1,500
    River       2,300      0    300      2,000     1,500
    Total       7,200      0    900      6,300     4,500

    """
  with_farm(farm, () => {
    expect run_command("farm --from 2027-03-01 --to 2027-03-09 --max-stay 3")
      == CommandResult { stdout: expected }
  })
}

test "a herd that runs out sooner moves then, and starts a new count" with scenarios {
  farm = TestFarm {
    paddocks: "Home,1,1750,4,\nMill,1,2100,4,\nRiver,1,2050,4,\nTop,1,2000,4,",
    growth: "1,1,0",
    rest: "1,1,2",
  }

  expected = """
    From 2027-03-01 to 2027-03-09, the herd needs 100 kg a day.
    The grass lasts, with no shortfall.

    Moves
    Date        From   To     Kg to eat
    2027-03-03  Home   Mill         600
    2027-03-06  Mill   River        550
    2027-03-09  River  Top          500

    Shortfalls
    None.

    Grass, in kg
    Paddock  Starting  Grown  Eaten  Remaining  Residual
    Home        1,750      0    250      1,500     1,500
    Mill        2,100      0    250      1,850     1,500
    River       2,050      0    300      1,750     1,500
    Top         2,000      0    100      1,900     1,500
    Total       7,900      0    900      7,000     6,000

    """
  with_farm(farm, () => {
    expect run_command("farm --from 2027-03-01 --to 2027-03-09 --start-in Home --max-stay 3")
      == CommandResult { stdout: expected }
  })
}

test "with --start-in, the projection's first day is the herd's first day there" with scenarios {
  farm = TestFarm {
    paddocks: "Home,1,1800,4,\nMill,1,2000,4,\nRiver,2,1730,4,",
    growth: "1,1,20",
    rest: "1,1,2",
  }

  expected = """
    From 2027-03-01 to 2027-03-02, the herd needs 100 kg a day.
    The grass lasts, with no shortfall.

    Moves
    Date        From  To    Kg to eat
    2027-03-02  Home  Mill        540

    Shortfalls
    None.

    Grass, in kg
    Paddock  Starting  Grown  Eaten  Remaining  Residual
    Home        1,800     40    100      1,740     1,500
    Mill        2,000     40    100      1,940     1,500
    River       3,460     80      0      3,540     3,000
    Total       7,260    160    200      7,220     6,000

    """
  with_farm(farm, () => {
    expect run_command("farm --from 2027-03-01 --to 2027-03-02 --start-in Home --max-stay 1")
      == CommandResult { stdout: expected }
  })
}

test "a stay that's never reached changes nothing" with scenarios {
  farm = TestFarm { paddocks: "Home,1,1800,4,\nMill,1,1750,4,", growth: "1,1,0", rest: "1,1,20" }
  expected = """
    From 2027-03-01 to 2027-03-07, the herd needs 100 kg a day.
    The grass first runs short on 2027-03-06. In all, it's 150 kg short over 2 days.

    Moves
    Date        From  To    Kg to eat
    2027-03-01  -     Home        300
    2027-03-04  Home  Mill        250

    Shortfalls
    Date        Kg short
    2027-03-06        50
    2027-03-07       100
    Total            150

    Grass, in kg
    Paddock  Starting  Grown  Eaten  Remaining  Residual
    Home        1,800      0    300      1,500     1,500
    Mill        1,750      0    250      1,500     1,500
    Total       3,550      0    550      3,000     3,000

    """
  with_farm(farm, () => {
    expect run_command("farm --from 2027-03-01 --to 2027-03-07 --max-stay 365")
      == CommandResult { stdout: expected }
  })
}

test "the herd stays past its days until another paddock is rested" with scenarios {
  farm = TestFarm {
    paddocks: "Home,1,2500,4,\nMill,1,4000,4,2027-02-28",
    growth: "1,1,0",
    rest: "1,1,5",
  }

  expected = """
    From 2027-03-01 to 2027-03-08, the herd needs 100 kg a day.
    The grass lasts, with no shortfall.

    Moves
    Date        From  To    Kg to eat
    2027-03-01  -     Home      1,000
    2027-03-06  Home  Mill      2,500

    Shortfalls
    None.

    Grass, in kg
    Paddock  Starting  Grown  Eaten  Remaining  Residual
    Home        2,500      0    500      2,000     1,500
    Mill        4,000      0    300      3,700     1,500
    Total       6,500      0    800      5,700     3,000

    """
  with_farm(farm, () => {
    expect run_command("farm --from 2027-03-01 --to 2027-03-08 --max-stay 2")
      == CommandResult { stdout: expected }
  })
}

test "the herd isn't moved off plenty for a mouthful" with scenarios {
  farm = TestFarm { paddocks: "Home,1,3500,4,\nMill,1,1501,4,", growth: "1,1,0", rest: "1,1,30" }
  expected = """
    From 2027-03-01 to 2027-03-14, the herd needs 100 kg a day.
    The grass lasts, with no shortfall.

    Moves
    Date        From  To    Kg to eat
    2027-03-01  -     Home      2,000

    Shortfalls
    None.

    Grass, in kg
    Paddock  Starting  Grown  Eaten  Remaining  Residual
    Home        3,500      0  1,400      2,100     1,500
    Mill        1,501      0      0      1,501     1,500
    Total       5,001      0  1,400      3,601     3,000

    """
  with_farm(farm, () => {
    expect run_command("farm --from 2027-03-01 --to 2027-03-14 --max-stay 3")
      == CommandResult { stdout: expected }
  })
}

test "the herd is moved on once a paddock has grown a day's need, not counting silage"
    with scenarios {
  farm = TestFarm {
    paddocks: "Home,1,3500,4,\nMill,1,1540,4,",
    growth: "1,1,10",
    rest: "1,1,30",
    silage: "500,20,5",
  }

  expected = """
    From 2027-03-01 to 2027-03-07, the herd needs 100 kg a day.
    The feed lasts, with no shortfall.

    Moves
    Date        From  To    Kg to eat
    2027-03-01  -     Home      2,010
    2027-03-06  Home  Mill        100

    Cuts
    None.

    Silage fed
    From        To          Kg fed
    2027-03-07  2027-03-07      90

    Shortfalls
    None.

    Grass, in kg
    Paddock  Starting  Grown  Eaten  Cut  Remaining  Residual
    Home        3,500     70    500    0      3,070     1,500
    Mill        1,540     70    110    0      1,500     1,500
    Total       5,040    140    610    0      4,570     3,000

    Silage, in kg
    Starting  Cut  Lost  Fed  Remaining
         500    0     0   90        410

    """
  with_farm(farm, () => {
    expect run_command("farm --from 2027-03-01 --to 2027-03-07 --max-stay 3")
      == CommandResult { stdout: expected }
  })
}

test "the grass that's left behind keeps growing, and is grazed later" with scenarios {
  farm = TestFarm {
    paddocks: "Home,1,2000,4,\nMill,1,1980,4,\nRiver,1,1960,4,",
    growth: "1,1,10",
    rest: "1,1,1",
  }

  expected = """
    From 2027-03-01 to 2027-03-08, the herd needs 100 kg a day.
    The grass lasts, with no shortfall.

    Moves
    Date        From   To     Kg to eat
    2027-03-01  -      Home         510
    2027-03-03  Home   Mill         510
    2027-03-05  Mill   River        510
    2027-03-07  River  Home         370

    Shortfalls
    None.

    Grass, in kg
    Paddock  Starting  Grown  Eaten  Remaining  Residual
    Home        2,000     80    400      1,680     1,500
    Mill        1,980     80    200      1,860     1,500
    River       1,960     80    200      1,840     1,500
    Total       5,940    240    800      5,380     4,500

    """
  with_farm(farm, () => {
    expect run_command("farm --from 2027-03-01 --to 2027-03-08 --max-stay 2")
      == CommandResult { stdout: expected }
  })
}

test "the grass that's left behind can be cut once it's rested" with scenarios {
  farm = TestFarm {
    paddocks: "Home,1,2600,4,\nMill,1,2200,4,",
    growth: "1,1,20",
    rest: "1,1,1",
    silage: "0,10,5",
    cutting: "1,1,2400",
  }

  expected = """
    From 2027-03-01 to 2027-03-06, the herd needs 100 kg a day.
    The feed lasts, with no shortfall.

    Moves
    Date        From  To    Kg to eat
    2027-03-01  -     Home      1,120
    2027-03-04  Home  Mill        780

    Cuts
    Date        Paddock  Ready       Kg cut  Kg lost
    2027-03-06  Home     2027-03-12     920       92

    Silage fed
    None.

    Shortfalls
    None.

    Grass, in kg
    Paddock  Starting  Grown  Eaten  Cut  Remaining  Residual
    Home        2,600    120    300  920      1,500     1,500
    Mill        2,200    120    300    0      2,020     1,500
    Total       4,800    240    600  920      3,520     3,000

    Silage, in kg
    Starting  Cut  Lost  Fed  Remaining
           0  920    92    0        828

    """
  with_farm(farm, () => {
    expect run_command("farm --from 2027-03-01 --to 2027-03-06 --max-stay 3")
      == CommandResult { stdout: expected }
  })
}
