import ./amounts { Figure }
import ./projection { Farm, project }
import ./seasons { MonthDay, Season }

fn march(day: Int) -> time.Date { time.Date.of(2027, 3, day) else panic("that's a date") }

// The herd needs 100 kg a day, and the grass grows by 10 kg a hectare.
fn report_on(take paddocks: List<Paddock>, days: Int) -> Text {
  starts = MonthDay { month: 1, day: 1 }
  farm = Farm {
    paddocks,
    daily_need: 100 * kilogram,
    growth: [Season { starts, value: 10 }],
    rest: [Season { starts, value: 20 }],
  }

  write(project(farm, march(1), march(days)), march(1))
}

fn field(name: Str, area_ha: Figure, cover: Figure) -> Paddock {
  Paddock(name, area_ha, cover, residual_cover: 1500)
}

test "a report has the verdict, the moves, each shortfall and the balance" {
  expect report_on([field("Top", 1, 1600), field("Côte", 1.25, 1560)], days: 4) == """
    From 2027-03-01 to 2027-03-04, the herd needs 100.0 kg a day.
    The grass first runs short on 2027-03-03. In all, it's 155.0 kg short over 2 days.

    Moves
    Date        From  To    Kg to eat
    2027-03-01  -     Top       110.0
    2027-03-02  Top   Côte      100.0

    Shortfalls
    Date        Kg short
    2027-03-03      67.5
    2027-03-04      87.5
    Total          155.0

    Grass, in kg
    Paddock  Starting  Grown  Eaten  Remaining  Residual
    Top       1,600.0   40.0  120.0    1,520.0   1,500.0
    Côte      1,950.0   50.0  125.0    1,875.0   1,875.0
    Total     3,550.0   90.0  245.0    3,395.0   3,375.0

    """
}

test "a report says when there's no shortfall, or no move" {
  lasts = report_on([field("Top", 1, 3000)], days: 1)
  expect lasts.contains("The grass lasts, with no shortfall.\n")
  expect lasts.contains("Shortfalls\nNone.\n")
  expect report_on([field("Top", 1, 0)], days: 1).contains("Moves\nNone.\n")
}

test "a tiny shortfall isn't rounded away" {
  expect report_on([field("Top", 1, 1589.9999)], days: 1).contains("0.0001 kg short over 1 day.")
}

test "a paddock's name can't control the terminal" {
  expect not report_on([field("\u{1b}[2J", 1, 3000)], days: 1).contains("\u{1b}")
}

test "an amount is shown exactly" {
  expect kg(1, 8) == "0.00000001" and kg(0, 0) == "0" and kg(105_000_000, 3) == "1.050"
  expect kg(i128(kilogram) * kilogram * kilogram * kilogram, 0)
    == "1,000,000,000,000,000,000,000,000"
}
