import ./amounts { Figure, kilogram }
import ./farm { StayDays }
import ./helpers { march }
import ./seasons { MonthDay, Season }
import ./silage { Meal, StoreSettings }

fn from_march<T: Plain>(day: time.Day, value: T) -> Season<T> {
  Season { starts: MonthDay { month: 3, day }, value }
}

// One hectare, with this many kilograms to eat.
fn field(feed: Figure, last_grazed: Date? = none) -> Paddock {
  Paddock("Field", 1, cover: feed + 1500, residual_cover: 1500, last_grazed: last_grazed)
}

// The herd needs 100 kg a day. No silage is lost, and a cut can be fed the next day.
fn farm_of(
  take paddocks: List<Paddock>,
  growth: Figure = 0,
  rest: RestDays = 20,
  silage_kg: Int? = none,
  cut_at: Figure? = none,
  max_stay: StayDays? = none,
) -> Farm {
  Farm {
    paddocks,
    daily_need: 100 * kilogram,
    growth: [from_march(1, growth)],
    rest: [from_march(1, rest)],
    max_stay,
    silage: silage_kg.map(kg => StoreSettings {
      starting: kg * kilogram,
      loss_percent: 0,
      wait_days: 0,
    }),
    cutting: if cut_at is none { none } else { [from_march(1, cut_at)] },
  }
}

// Lists each move's day of the month, and the paddock that it's to.
fn Projection.route(self) -> List<(Int, Int)> {
  @moves.map(move => (Int(move.date.day), Int(move.to)))
}

fn short(day: Int, kg: Int) -> Shortfall { Shortfall { date: march(day), amount: kg * kilogram } }

test "the herd stays until its paddock is bare, and finishes that day's meal in the next" {
  projection = project(farm_of([field(200), field(250)]), march(1), march(6))
  expect projection.moves == [
    Move { date: march(1), from: none, to: 1, spare_grass: 250 * kilogram },
    Move { date: march(3), from: 1, to: 0, spare_grass: 200 * kilogram },
  ]
  expect projection.shortfalls == [short(5, 50), short(6, 100)]
}

test "a herd that has had enough doesn't move until the next day" {
  projection = project(farm_of([field(100), field(100)]), march(1), march(2))
  expect projection.route() == [(1, 0), (2, 1)] and projection.shortfalls.is_empty()
}

test "the herd may move several times in a day" {
  projection = project(farm_of([field(20), field(40), field(30)]), march(1), march(1))
  expect projection.route() == [(1, 1), (1, 2), (1, 0)]
  expect projection.shortfalls == [short(1, 10)]
}

test "grass grows before the herd eats, and a herd with nowhere to go eats the regrowth" {
  projection = project(farm_of([field(0)], growth: 30), march(1), march(2))
  expect projection.route() == [(1, 0)]
  expect projection.shortfalls == [short(1, 70), short(2, 70)]
}

test "the herd goes short sooner than cut a rest short" {
  farm = farm_of([field(5000, last_grazed: march(1))], rest: 2)
  projection = project(farm, march(2), march(4))
  expect projection.shortfalls == [short(2, 100), short(3, 100)]
  expect projection.route() == [(4, 0)]
}

test "a rest is judged by the table's value on the day of return" {
  farm = farm_of([field(5000, last_grazed: march(1))])
  lengthens = Farm { ..farm, rest: [from_march(1, 5), from_march(7, 10)] }
  expect project(lengthens, march(2), march(20)).route() == [(12, 0)]

  shortens = Farm { ..farm, rest: [from_march(1, 30), from_march(7, 2)] }
  expect project(shortens, march(2), march(20)).route() == [(7, 0)]
}

test "the paddock that the herd starts in rests from the day that it leaves" {
  farm = Farm { ..farm_of([field(150), field(200)], growth: 10, rest: 5), herd_in: 0 }
  projection = project(farm, march(1), march(8))
  expect projection.moves[0].from == 0 and projection.route() == [(2, 1), (8, 0)]
}

test "a herd that needs nothing never moves" {
  projection = project(Farm { ..farm_of([field(100)]), daily_need: 0 }, march(1), march(9))
  expect projection.moves.is_empty() and projection.shortfalls.is_empty()
}

fn meal(day: Int, kg: Int) -> Meal { Meal { date: march(day), amount: kg * kilogram } }

test "silage is fed once every paddock is bare, and the herd goes short when that's gone too" {
  projection = project(farm_of([field(120), field(110)], silage_kg: 200), march(1), march(5))
  expect projection.route() == [(1, 0), (2, 1)]
  expect projection.store.meals == [meal(3, 70), meal(4, 100), meal(5, 30)]
  expect projection.shortfalls == [short(5, 70)]
}

test "a herd in no paddock is fed silage until one is rested" {
  farm = farm_of([field(5000, last_grazed: march(1))], rest: 2, silage_kg: 1000)
  projection = project(farm, march(2), march(5))
  expect projection.store.meals == [meal(2, 100), meal(3, 100)]
  expect projection.route() == [(4, 0)] and projection.shortfalls.is_empty()
}

// Lists each cut's day of the month, and its paddock.
fn Projection.mower_route(self) -> List<(Int, Int)> {
  @store.cuts.map(cut => (Int(cut.date.day), Int(cut.paddock)))
}

test "the herd chooses first, and then every other paddock that's tall enough is cut" {
  farm =
    farm_of([field(1500), field(1499.9999), field(2000), field(1600)], silage_kg: 0, cut_at: 3000)
  projection = project(farm, march(1), march(1))
  expect projection.route() == [(1, 2)] and projection.mower_route() == [(1, 0), (1, 3)]
  expect projection.paddocks.map(paddock => paddock.cut / kilogram) == [1500, 0, 0, 1600]
}

test "a paddock with nothing above its residual isn't cut, however low the cover to cut at" {
  farm = Farm {
    ..farm_of([field(0), Paddock("Low", 1, 1000, 1500)], silage_kg: 0, cut_at: 0),
    daily_need: 0,
  }

  projection = project(farm, march(1), march(1))
  expect projection.store.cuts.is_empty() and projection.paddocks == farm.paddocks
}

test "the mower waits for a rest to end, after the herd or after itself" {
  paddocks: List<Paddock> = [field(5000), field(10, last_grazed: march(1))]
  farm = farm_of(paddocks, growth: 10, rest: 2, silage_kg: 0, cut_at: 0)
  projection = project(farm, march(1), march(10))
  expect projection.mower_route() == [(4, 1), (7, 1), (10, 1)]
}

test "the herd waits for a cut paddock to rest, and is fed its silage meanwhile" {
  farm = Farm {
    ..farm_of([field(90), field(990)], growth: 10, rest: 2, silage_kg: 0, cut_at: 2500),
    herd_in: 0,
  }

  projection = project(farm, march(1), march(4))
  expect projection.mower_route() == [(1, 1)] and projection.route() == [(4, 1)]
  expect projection.store.meals == [meal(2, 90), meal(3, 90), meal(4, 60)]
}

test "nothing is cut in a season that has no cover to cut at" {
  farm = Farm {
    ..farm_of([field(5000), field(4000)], silage_kg: 0),
    cutting: [from_march<Figure?>(1, none), from_march<Figure?>(5, 3000)],
  }

  expect project(farm, march(1), march(9)).mower_route() == [(5, 1)]
}

fn Projection.kg_eaten(self) -> List<i128> { @paddocks.map(paddock => paddock.eaten / kilogram) }

test "a herd that has had its days moves on before it eats, even from the best paddock" {
  projection = project(farm_of([field(5000), field(900)], max_stay: 3), march(1), march(4))
  expect projection.route() == [(1, 0), (4, 1)] and projection.kg_eaten() == [300, 100]
}

test "a herd with nowhere to go grazes on past its days, and moves once a paddock is rested" {
  farm = farm_of([field(5000), field(9000, last_grazed: march(1)), field(0)], rest: 4, max_stay: 2)
  projection = project(farm, march(1), march(11))
  expect projection.route() == [(1, 0), (6, 1), (11, 0)]
  expect projection.kg_eaten() == [600, 500, 0] and projection.shortfalls.is_empty()
}

test "a herd on a farm of one paddock stays there" {
  projection = project(farm_of([field(5000)], rest: 0, max_stay: 1), march(1), march(9))
  expect projection.route() == [(1, 0)] and projection.shortfalls.is_empty()
}

test "days on silage count, and a herd that's overdue leaves its regrowth uneaten" {
  paddocks: List<Paddock> = [field(90), field(500, last_grazed: march(1))]
  farm = farm_of(paddocks, growth: 10, rest: 2, silage_kg: 500, max_stay: 3)
  projection = project(farm, march(1), march(4))
  expect projection.route() == [(1, 0), (4, 1)] and projection.kg_eaten() == [120, 100]
}

test "a herd isn't moved on unless one paddock has a whole day's need" {
  farm = farm_of([field(5000), field(each(30, 99.9999)), field(20)], rest: 0, max_stay: 1)
  projection = project(farm, march(1), march(3))
  expect projection.route() == [(1, 0)] and projection.shortfalls.is_empty()
}

test "exactly a day's need is enough to be moved on for" {
  projection = project(farm_of([field(5000), field(100)], max_stay: 1), march(1), march(2))
  expect projection.route() == [(1, 0), (2, 1)] and projection.shortfalls.is_empty()
}

test "a herd that's overdue eats its paddock bare, and then moves for any grass at all" {
  farm = farm_of([field(140), field(30), field(20)], rest: 0, max_stay: 1)
  projection = project(farm, march(1), march(2))
  expect projection.route() == [(1, 0), (2, 1), (2, 2)] and projection.kg_eaten() == [140, 30, 20]
  expect projection.shortfalls == [short(2, 10)]
}

test "a herd that needs nothing is moved on too, but not brought in" {
  farm = Farm { ..farm_of([field(100), field(100)], max_stay: 2), daily_need: 0 }
  expect project(farm, march(1), march(9)).moves.is_empty()
  expect project(Farm { ..farm, herd_in: 0 }, march(1), march(9)).route() == [(3, 1)]
}
