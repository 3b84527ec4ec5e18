import ./amounts { kilogram }

fn may(day: Int) -> Date { Date.of(2027, 5, day) else panic("that's a date") }

test "the store feeds what it has, and no more" {
  var store = Store(Silage { starting: 150 * kilogram, loss_percent: 20, wait_days: 42 }, may(1))
  expect store.feed(100 * kilogram) == 100 * kilogram
  store.start_day(may(2))
  expect store.feed(100 * kilogram) == 50 * kilogram
  store.start_day(may(3))
  expect store.feed(100 * kilogram) == 0
  expect store.meals.map(meal => meal.date) == [may(1), may(2)]
}
