// A term for claims about dates.
import time { Date }

// Both ends are included.
pub spec fn is_between(first: Date, date: Date, last: Date) -> Bool {
  time.days_between(first, date) >= 0 and time.days_between(date, last) >= 0
}
