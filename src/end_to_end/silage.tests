// Cutting silage and feeding it.
import server/scenarios { CommandResult, run_command }
import ../main { TestFarm, with_farm }

test "without silage.csv, the report says nothing of silage" with scenarios {
  farm = TestFarm { paddocks: "Home,1,1700,4,", growth: "1,1,0", rest: "1,1,5" }
  expected = """
    From 2027-03-01 to 2027-03-03, the herd needs 100 kg a day.
    The grass first runs short on 2027-03-03. In all, it's 100 kg short over 1 day.

    Moves
    Date        From  To    Kg to eat
    2027-03-01  -     Home        200

    Shortfalls
    Date        Kg short
    2027-03-03       100
    Total            100

    Grass, in kg
    Paddock  Starting  Grown  Eaten  Remaining  Residual
    Home        1,700      0    200      1,500     1,500
    Total       1,700      0    200      1,500     1,500

    """
  with_farm(farm, () => {
    expect run_command("farm --from 2027-03-01 --to 2027-03-03")
      == CommandResult { stdout: expected }
  })
}

test "bought-in silage is fed when the grass runs out" with scenarios {
  farm = TestFarm {
    paddocks: "Home,1,1700,4,",
    growth: "1,1,0",
    rest: "1,1,5",
    silage: "250,20,42",
  }

  expected = """
    From 2027-03-01 to 2027-03-06, the herd needs 100 kg a day.
    The feed first runs short on 2027-03-05. In all, it's 150 kg short over 2 days.

    Moves
    Date        From  To    Kg to eat
    2027-03-01  -     Home        200

    Cuts
    None.

    Silage fed
    From        To          Kg fed
    2027-03-03  2027-03-05     250

    Shortfalls
    Date        Kg short
    2027-03-05        50
    2027-03-06       100
    Total            150

    Grass, in kg
    Paddock  Starting  Grown  Eaten  Cut  Remaining  Residual
    Home        1,700      0    200    0      1,500     1,500
    Total       1,700      0    200    0      1,500     1,500

    Silage, in kg
    Starting  Cut  Lost  Fed  Remaining
         250    0     0  250          0

    """
  with_farm(farm, () => {
    expect run_command("farm --from 2027-03-01 --to 2027-03-06")
      == CommandResult { stdout: expected }
  })
}

test "a cut can't be fed until its wait is over, or grazed until its rest is" with scenarios {
  farm = TestFarm {
    paddocks: "Home,2,1700,4,\nMill,1,2990,4,",
    growth: "1,1,10",
    rest: "1,1,8",
    silage: "0,15,5",
    cutting: "1,1,3000",
  }

  expected = """
    From 2027-05-01 to 2027-05-11, the herd needs 100 kg a day.
    The feed first runs short on 2027-05-06. In all, it's 80 kg short over 1 day.

    Moves
    Date        From  To    Kg to eat
    2027-05-10  Home  Mill         90

    Cuts
    Date        Paddock  Ready       Kg cut  Kg lost
    2027-05-01  Mill     2027-05-07   1,500      225

    Silage fed
    From        To          Kg fed
    2027-05-07  2027-05-09     240
    2027-05-11  2027-05-11      80

    Shortfalls
    Date        Kg short
    2027-05-06        80
    Total             80

    Grass, in kg
    Paddock  Starting  Grown  Eaten    Cut  Remaining  Residual
    Home        3,400    220    600      0      3,020     3,000
    Mill        2,990    110    100  1,500      1,500     1,500
    Total       6,390    330    700  1,500      4,520     4,500

    Silage, in kg
    Starting    Cut  Lost  Fed  Remaining
           0  1,500   225  320        955

    """
  with_farm(farm, () => {
    expect run_command("farm --from 2027-05-01 --to 2027-05-11 --start-in Home")
      == CommandResult { stdout: expected }
  })
}

test "paddocks are cut in season, once they're rested" with scenarios {
  farm = TestFarm {
    paddocks: "Home,1,3200,4,\nRiver,2,4000,4,\nMill,1,3500,4,2027-08-24\nTop,1,3100,5,\nLane,1,2750,4,",
    growth: "1,1,50",
    rest: "1,1,5",
    silage: "1000,20,42",
    cutting: "9,1,\n5,1,3000",
  }

  expected = """
    From 2027-08-28 to 2027-09-03, the herd needs 100 kg a day.
    The feed lasts, with no shortfall.

    Moves
    Date        From  To     Kg to eat
    2027-08-28  -     River      5,100

    Cuts
    Date        Paddock  Ready       Kg cut  Kg lost
    2027-08-28  Home     2027-10-10   1,750      350
    2027-08-28  Top      2027-10-10   1,400      280
    2027-08-30  Mill     2027-10-12   2,150      430

    Silage fed
    None.

    Shortfalls
    None.

    Grass, in kg
    Paddock  Starting  Grown  Eaten    Cut  Remaining  Residual
    Home        3,200    350      0  1,750      1,800     1,500
    River       8,000    700    700      0      8,000     3,000
    Mill        3,500    350      0  2,150      1,700     1,500
    Top         3,100    350      0  1,400      2,050     1,750
    Lane        2,750    350      0      0      3,100     1,500
    Total      20,550  2,100    700  5,300     16,650     9,250

    Silage, in kg
    Starting    Cut   Lost  Fed  Remaining
       1,000  5,300  1,060    0      5,240

    """
  with_farm(farm, () => {
    expect run_command("farm --from 2027-08-28 --to 2027-09-03")
      == CommandResult { stdout: expected }
  })
}

test "neither the herd's paddock nor a bare one is cut" with scenarios {
  farm = TestFarm {
    paddocks: "Home,1,2000,4,\nMill,1,1400,4,",
    growth: "1,1,50",
    rest: "1,1,0",
    silage: "0,100,0",
    cutting: "1,1,1000",
  }

  expected = """
    From 2027-06-01 to 2027-06-02, the herd needs 100 kg a day.
    The feed lasts, with no shortfall.

    Moves
    None.

    Cuts
    None.

    Silage fed
    None.

    Shortfalls
    None.

    Grass, in kg
    Paddock  Starting  Grown  Eaten  Cut  Remaining  Residual
    Home        2,000    100    200    0      1,900     1,500
    Mill        1,400    100      0    0      1,500     1,500
    Total       3,400    200    200    0      3,400     3,000

    Silage, in kg
    Starting  Cut  Lost  Fed  Remaining
           0    0     0    0          0

    """
  with_farm(farm, () => {
    expect run_command("farm --from 2027-06-01 --to 2027-06-02 --start-in Home")
      == CommandResult { stdout: expected }
  })
}

test "a cut's fraction of a kilogram is kept, and can be fed the next day" with scenarios {
  farm = TestFarm {
    paddocks: "Home,1,1600,4,\nMill,1.25,3001,4,",
    growth: "1,1,0",
    rest: "1,1,20",
    silage: "0,25,0",
    cutting: "1,1,3000",
  }

  expected = """
    From 2027-06-01 to 2027-06-03, the herd needs 100.00 kg a day.
    The feed lasts, with no shortfall.

    Moves
    None.

    Cuts
    Date        Paddock  Ready         Kg cut  Kg lost
    2027-06-01  Mill     2027-06-02  1,876.25   469.00

    Silage fed
    From        To          Kg fed
    2027-06-02  2027-06-03  200.00

    Shortfalls
    None.

    Grass, in kg
    Paddock  Starting  Grown   Eaten       Cut  Remaining  Residual
    Home     1,600.00   0.00  100.00      0.00   1,500.00  1,500.00
    Mill     3,751.25   0.00    0.00  1,876.25   1,875.00  1,875.00
    Total    5,351.25   0.00  100.00  1,876.25   3,375.00  3,375.00

    Silage, in kg
    Starting       Cut    Lost     Fed  Remaining
        0.00  1,876.25  469.00  200.00   1,207.25

    """
  with_farm(farm, () => {
    expect run_command("farm --from 2027-06-01 --to 2027-06-03 --start-in Home")
      == CommandResult { stdout: expected }
  })
}

test "even a loss of 100% leaves a cut's fraction of a kilogram in store" with scenarios {
  farm = TestFarm {
    paddocks: "Home,1,2000,4,\nMill,0.5,3001,4,",
    growth: "1,1,0",
    rest: "1,1,20",
    silage: "0,100,0",
    cutting: "1,1,3000",
  }

  expected = """
    From 9999-12-30 to 9999-12-30, the herd needs 100.0 kg a day.
    The feed lasts, with no shortfall.

    Moves
    None.

    Cuts
    Date        Paddock  Ready       Kg cut  Kg lost
    9999-12-30  Mill     9999-12-31   750.5    750.0

    Silage fed
    None.

    Shortfalls
    None.

    Grass, in kg
    Paddock  Starting  Grown  Eaten    Cut  Remaining  Residual
    Home      2,000.0    0.0  100.0    0.0    1,900.0   1,500.0
    Mill      1,500.5    0.0    0.0  750.5      750.0     750.0
    Total     3,500.5    0.0  100.0  750.5    2,650.0   2,250.0

    Silage, in kg
    Starting    Cut   Lost  Fed  Remaining
         0.0  750.5  750.0  0.0        0.5

    """
  with_farm(farm, () => {
    expect run_command("farm --from 9999-12-30 --to 9999-12-30 --start-in Home")
      == CommandResult { stdout: expected }
  })
}
