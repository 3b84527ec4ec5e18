// Compares a projection with a slow, plain model of SPEC.md and NOTES.md, which works in whole
// kilograms and shares no code with it. The numbers are few and small, so that ties are common.
import time { Date }
import ./amounts { Number, kilogram }
import ./paddock { Paddock }
import ./projection { Farm, RestDays, project }
import ./seasons { MonthDay, Season }

type Small = Int where 0 <= it <= 6
type Area = Int where 1 <= it <= 3
type Few<T> = List<T> where 1 <= it.size <= 5

data Field { area: Area, cover: Small, residual: Small, days_since_grazed: Small? }

// These starts lie around New Year and the leap day, which every run passes through.
table Start | month: time.Month | day: time.Day {
  autumn    | 10                | 1
  year_end  | 12                | 31
  new_year  | 1                 | 1
  january   | 1                 | 15
  leap_day  | 2                 | 29
  march     | 3                 | 1
}

data Row { start: Start, value: Small }

data World {
  fields: Few<Field>,
  need: Small,
  growth: Few<Row>,
  rest: Few<Row>,
  is_leap_year: Bool,
  starts_in: Small?,
}

data Step { date: Date, from: Int?, to: Int, feed: i128 }
data Balance { starting: i128, grown: i128, eaten: i128, remaining: i128, residual: i128 }

fn Balance.spare(self) -> i128 { @remaining - @residual }

data Outcome {
  moves: List<Step> = [],
  shortfalls: List<(Date, i128)> = [],
  balances: List<Balance> = [],
}

const day_count = 80

fn World.date(self, day: Int) -> Date {
  first = Date.of(if @is_leap_year { 2027 } else { 2026 }, 12, 20) else panic("that's a date")
  first.plus_days(day) else panic("that's near the first day")
}

// Walks back, round and round a leap year's calendar, until it meets the start of a season.
fn look_up(rows: [Row], date: Date) -> Int {
  var day = Date.of(2028, date.month, date.day) else panic("a leap year has every day")
  loop {
    for row in rows {
      if row.start.month == day.month and row.start.day == day.day { return row.value }
    }

    before = day.plus_days(-1) else panic("2028 isn't the first year")
    day = Date { ..before, year: 2028 }
  }
}

fn World.expected(self) -> Outcome {
  var outcome = Outcome {}, herd_in: Int? = @starts_in.map(n => n % @fields.size)
  var grass = @fields.map(field => {
    starting: i128 = field.area * field.cover * 10 * kilogram
    residual: i128 = field.area * field.residual * 10 * kilogram
    Balance { starting, grown: 0, eaten: 0, remaining: starting, residual }
  })

  // The whole days for which each paddock has stood empty. It's -1 on the day that the herd leaves.
  var rested: List<Int> = @fields.map(field => (field.days_since_grazed else 1000) - 1)
  for day in 0..day_count {
    date = @date(day)
    for i, field in @fields {
      growth = field.area * look_up(@growth, date) * kilogram
      grass[i].grown += growth
      grass[i].remaining += growth
    }

    // The herd eats a kilogram at a time.
    var missed = 0
    for _ in 0..@need * 7 {
      if herd_in is not some(here) or grass[here].spare() <= 0 {
        var best: Int? = none, most: i128 = 0
        for i in 0..@fields.size {
          if rested[i] >= look_up(@rest, date) and grass[i].spare() > most {
            best = i
            most = grass[i].spare()
          }
        }

        next = best else {
          missed += 1
          continue
        }

        if herd_in is some(left) { rested[left] = -1 }
        outcome.moves.push(Step { date, from: herd_in, to: next, feed: most })
        herd_in = next
      }

      edit grazed = grass[herd_in else panic("the herd has found a paddock")]
      grazed.eaten += kilogram
      grazed.remaining -= kilogram
    }

    if missed > 0 { outcome.shortfalls.push((date, missed * kilogram)) }
    for edit days in rested { days += 1 }
  }

  outcome.balances = grass
  outcome
}

fn Row.starts(self) -> MonthDay { MonthDay { month: @start.month, day: @start.day } }

fn World.actual(self) -> Outcome {
  farm = Farm {
    paddocks: @fields.map(
      field => Paddock(
        "Field",
        Number(field.area),
        cover: Number(field.cover * 10),
        residual_cover: Number(field.residual * 10),
        last_grazed: field.days_since_grazed.map(days => @date(-days)),
      )
    ),
    herd_in: @starts_in.map(n => Size(n % @fields.size)),
    daily_need: @need * 7 * kilogram,
    growth: @growth.map(row => Season<amounts.Figure> {
      starts: row.starts(),
      value: Number(row.value),
    }),
    rest: @rest.map(row => Season<RestDays> { starts: row.starts(), value: row.value }),
  }

  projection = project(farm, @date(0), @date(day_count - 1))
  Outcome {
    moves: projection.moves.map(move => Step {
      date: move.date,
      from: move.from.map(at => Int(at)),
      to: move.to,
      feed: move.feed,
    }),
    shortfalls: projection.shortfalls.map(short => (short.date, i128(short.amount))),
    balances: projection.paddocks.map(paddock => Balance {
      starting: paddock.starting,
      grown: paddock.grown,
      eaten: paddock.eaten,
      remaining: paddock.grass,
      residual: paddock.residual,
    }),
  }
}

test "a projection matches a plain model" (world: World) {
  expect world.actual() == world.expected()
}

test "a season that starts on 29 February is still in force the next January" {
  world = World {
    fields: [Field { area: 1, cover: 0, residual: 0, days_since_grazed: none }],
    need: 0,
    growth: [Row { start: :january, value: 1 }, Row { start: :leap_day, value: 0 }],
    rest: [Row { start: :year_end, value: 0 }],
    is_leap_year: false,
    starts_in: none,
  }

  // The grass only grows from 15 January to 28 February.
  expect world.actual().balances[0].remaining == 45 * kilogram
  expect world.actual() == world.expected()
}
