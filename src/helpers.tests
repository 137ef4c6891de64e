import time

// The number of a day that's written as 2027-03-01.
pub fn on(date: Str) -> Int {
  (time.Date.parse(date) else panic("that isn't a date")).day_number()
}
