// Seasonal tables, which repeat every year. Each season lasts until the next one starts, and the
// year's last season runs on over New Year.
import time { Date }

const leap_year = 2000

// A day of the year. In a year with no 29 February, a season that starts then starts on 1 March.
pub data MonthDay { month: time.Month, day: time.Day }

pub fn MonthDay.of(month: Int, day: Int) -> MonthDay? {
  date = try Date.of(leap_year, month, day)
  MonthDay { month: date.month, day: date.day }
}

pub data Season<T> { starts: MonthDay, value: T }

// The seasons may be in any order.
pub type Seasons<T> = List<Season<T>> where it.size > 0

// Counts the days from `start` forward to `date`, on a calendar whose months all have 31 days. It's
// only used to say which of two starts came more recently, and the extra days don't affect that.
fn age(start: MonthDay, date: Date) -> Int {
  ((date.month - start.month) * 31 + date.day - start.day).floor_mod(12 * 31)
}

spec fn is_in_order(first: MonthDay, second: MonthDay) -> Bool {
  first.month < second.month or (first.month == second.month and first.day <= second.day)
}

spec fn has_begun(start: MonthDay, date: Date) -> Bool {
  is_in_order(start, MonthDay { month: date.month, day: date.day })
}

// Returns the season that this date is in.
pub fn on<T: Plain>(seasons: Seasons<T>, date: Date) -> Season<T> {
  claim seasons.has(result)

  // It's the latest one to have begun this year. If none has, it's the last of the year before.
  claim every other in seasons {
    if has_begun(other.starts, date) {
      has_begun(result.starts, date) and is_in_order(other.starts, result.starts)
    } else {
      has_begun(result.starts, date) or is_in_order(other.starts, result.starts)
    }
  }

  seasons.min_by(season => age(season.starts, date)) else panic("a table is never empty")
}
