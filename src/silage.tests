fn may(day: Int) -> Date { Date.of(2027, 5, day) else panic("that's a date") }

test "the store feeds what it has, and no more" {
  var store =
    Store(StoreSettings { starting: 150 * kilogram, loss_percent: 20, wait_days: 42 }, may(1))
  expect store.feed(100 * kilogram) == 100 * kilogram
  store.start_day(may(2))
  expect store.feed(100 * kilogram) == 50 * kilogram
  store.start_day(may(3))
  expect store.feed(100 * kilogram) == 0
  expect store.meals.map(meal => meal.date) == [may(1), may(2)]
}

fn empty_store(loss_percent: Percent, wait_days: WaitDays) -> Store {
  Store(StoreSettings { starting: 0, loss_percent, wait_days }, may(1))
}

test "a cut is ready after so many whole days, and a later one waits its own turn" {
  var store = empty_store(loss_percent: 10, wait_days: 5)
  store.add_cut(0, 100 * kilogram)
  store.add_cut(1, 200 * kilogram)
  store.start_day(may(2))
  store.add_cut(2, 400 * kilogram)

  for (day, fed, remaining) in [(6, 0, 630), (7, 270, 360), (8, 360, 0), (9, 0, 0)] {
    store.start_day(may(day))
    expect store.feed(1000 * kilogram) == fed * kilogram
    expect store.remaining() == remaining * kilogram
  }
}

test "only whole kilograms are lost" {
  for (percent, lost) in [(0, 0), (25, 1), (99, 7), (100, 7)] {
    var store = empty_store(percent, wait_days: 0)
    store.add_cut(0, 775 * kilogram / 100)
    expect store.cuts[0].lost == lost * kilogram
  }
}

test "one day without silage ends a run" {
  meals = [1, 2, 3, 5, 7, 8].map(day => Meal { date: may(day), amount: day })
  expect runs_of([]).is_empty()
  expect runs_of(meals) == [
    Run { from: may(1), to: may(3), amount: 6 },
    Run { from: may(5), to: may(5), amount: 5 },
    Run { from: may(7), to: may(8), amount: 15 },
  ]
}
