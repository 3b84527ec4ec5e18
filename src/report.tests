import ./amounts { Figure }
import ./helpers { march }
import ./projection { project }
import ./seasons { MonthDay, Season }
import ./silage { StoreSettings }

// The herd needs 100 kg a day, and the grass grows by 10 kg a hectare.
fn report_on(
  take paddocks: List<Paddock>,
  days: Int,
  silage: StoreSettings? = none,
  cut_at: Figure? = none,
) -> Text {
  starts = MonthDay { month: 1, day: 1 }
  farm = Farm {
    paddocks,
    daily_need: 100 * kilogram,
    growth: [Season { starts, value: 10 }],
    rest: [Season { starts, value: 20 }],
    silage,
    cutting: if cut_at is none { none } else { [Season { starts, value: cut_at }] },
  }

  write(project(farm, march(1), march(days)))
}

fn field(name: Str, area_ha: Figure, cover: Figure) -> Paddock {
  Paddock(name, area_ha, cover, residual_cover: 1500)
}

test "a report has the verdict, the moves, each shortfall and the balance" {
  expect report_on([field("Top", 1, 1600), field("Côte", 1.25, 1560)], days: 4) == """
    From 2027-03-01 to 2027-03-04, the herd needs 100.0 kg a day.
    The grass first runs short on 2027-03-03. In all, it's 155.0 kg short over 2 days.

    Moves
    Date        From  To    Kg to eat
    2027-03-01  -     Top       110.0
    2027-03-02  Top   Côte      100.0

    Shortfalls
    Date        Kg short
    2027-03-03      67.5
    2027-03-04      87.5
    Total          155.0

    Grass, in kg
    Paddock  Starting  Grown  Eaten  Remaining  Residual
    Top       1,600.0   40.0  120.0    1,520.0   1,500.0
    Côte      1,950.0   50.0  125.0    1,875.0   1,875.0
    Total     3,550.0   90.0  245.0    3,395.0   3,375.0

    """
}

test "a report says when there's no shortfall, or no move" {
  lasts = report_on([field("Top", 1, 3000)], days: 1)
  expect lasts.contains("The grass lasts, with no shortfall.\n")
  expect lasts.contains("Shortfalls\nNone.\n")
  expect report_on([field("Top", 1, 0)], days: 1).contains("Moves\nNone.\n")
}

test "a tiny shortfall isn't rounded away" {
  expect report_on([field("Top", 1, 1589.9999)], days: 1).contains("0.0001 kg short over 1 day.")
}

test "a paddock's name can't control the terminal" {
  expect not report_on([field("\u{1b}[2J", 1, 3000)], days: 1).contains("\u{1b}")
}

test "an amount is shown exactly" {
  expect kg(1, 8) == "0.00000001" and kg(0, 0) == "0" and kg(105_000_000, 3) == "1.050"
  expect kg(i128(kilogram) * kilogram * kilogram * kilogram, 0)
    == "1,000,000,000,000,000,000,000,000"
}

test "with silage, a report has the cuts, what was fed and the store's balance" {
  paddocks: List<Paddock> = [field("Top", 1, 1650), field("Mill", 0.5, 1791)]
  silage = StoreSettings { starting: 30 * kilogram, loss_percent: 10, wait_days: 2 }
  expect report_on(paddocks, days: 4, silage, cut_at: 1800) == """
    From 2027-03-01 to 2027-03-04, the herd needs 100.0 kg a day.
    The feed first runs short on 2027-03-03. In all, it's 90.0 kg short over 1 day.

    Moves
    Date        From  To   Kg to eat
    2027-03-01  -     Top      160.0

    Cuts
    Date        Paddock  Ready       Kg cut  Kg lost
    2027-03-01  Mill     2027-03-04   150.5     15.0

    Silage fed
    From        To          Kg fed
    2027-03-02  2027-03-02    30.0
    2027-03-04  2027-03-04    90.0

    Shortfalls
    Date        Kg short
    2027-03-03      90.0
    Total           90.0

    Grass, in kg
    Paddock  Starting  Grown  Eaten    Cut  Remaining  Residual
    Top       1,650.0   40.0  190.0    0.0    1,500.0   1,500.0
    Mill        895.5   20.0    0.0  150.5      765.0     750.0
    Total     2,545.5   60.0  190.0  150.5    2,265.0   2,250.0

    Silage, in kg
    Starting    Cut  Lost    Fed  Remaining
        30.0  150.5  15.0  120.0       45.5

    """
}

test "only the amounts that are shown decide the decimal places" {
  // The herd grazes 2.5 kg a day, and is fed 97.5 kg.
  starts = MonthDay { month: 1, day: 1 }
  farm = Farm {
    paddocks: [field("Top", 0.25, 1500)],
    daily_need: 100 * kilogram,
    growth: [Season { starts, value: 10 }],
    rest: [Season { starts, value: 20 }],
    herd_in: 0,
    silage: StoreSettings { starting: 500 * kilogram, loss_percent: 0, wait_days: 0 },
  }

  expect write(project(farm, march(1), march(2))).contains("2027-03-02     195\n")
  expect write(project(farm, march(1), march(3))).contains("2027-03-03   292.5\n")
}

test "a cut can be ready after the year 9999" {
  last = time.Date { year: 9999, month: 12, day: 31 }
  expect ready_date(time.Date { ..last, day: 30 }, 0) == "9999-12-31"
  expect ready_date(last, 0) == "10000-01-01"
  expect ready_date(last, 59) == "10000-02-29" and ready_date(last, 365) == "10000-12-31"
}
