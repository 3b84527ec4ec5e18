fn season(month: time.Month, day: time.Day, value: Int) -> Season<Int> {
  Season { starts: MonthDay { month, day }, value }
}

fn value_on(seasons: Seasons<Int>, date: Str) -> Int {
  on(seasons, Date.read(date) else panic("that's a date")).value
}

test "a season includes its first day, and the last one runs over New Year" {
  unsorted: Seasons<Int> = [season(10, 1, 40), season(3, 15, 20), season(6, 1, 30)]
  expect value_on(unsorted, "2027-01-01") == 40
  expect value_on(unsorted, "2027-03-14") == 40
  expect value_on(unsorted, "2027-03-15") == 20
  expect value_on(unsorted, "2027-05-31") == 20
  expect value_on(unsorted, "2027-06-01") == 30
  expect value_on(unsorted, "9999-12-31") == 40
}

test "one season lasts all year" (date: Date) { expect on([season(7, 1, 5)], date).value == 5 }

test "a season that starts on 29 February starts on 1 March in other years" {
  seasons: Seasons<Int> = [season(1, 1, 1), season(2, 29, 2)]
  expect value_on(seasons, "2028-02-29") == 2
  expect value_on(seasons, "2027-02-28") == 1
  expect value_on(seasons, "2027-03-01") == 2
}

test "in a year with no 29 February, that day's season gives way to one listed for 1 March" {
  seasons: Seasons<Int> = [season(2, 29, 1), season(3, 1, 2)]
  expect value_on(seasons, "2028-02-29") == 1
  expect value_on(seasons, "2027-03-01") == 2 and value_on(seasons, "2027-02-28") == 2
}

test "a season can only start on a real day" {
  expect MonthDay.of(2, 29) is not none
  expect MonthDay.of(2, 30) is none and MonthDay.of(13, 1) is none and MonthDay.of(1, 0) is none
}
