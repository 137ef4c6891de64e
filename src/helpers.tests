import time
import ./calendar { Weekday }
import ./schedule { Schedule }
import ./step { Step }

// The number of a day that's written as 2027-03-01.
pub fn on(date: Str) -> Int {
  (time.Date.parse(date) else panic("that isn't a date")).day_number()
}

pub fn weekly_on(weekdays: [Weekday]) -> Schedule {
  var is_listed = [false; 7]
  for weekday in weekdays { is_listed[Int(weekday)] = true }
  :weekly(is_listed)
}

pub fn daily_source(delay: Int, released: Schedule = :daily) -> Step {
  :source(:periodic(:day, delay, released))
}

pub fn monthly_source(delay: Int, released: Schedule = :daily) -> Step {
  :source(:periodic(:month, delay, released))
}
