// The days on which forecasts are made, or a source's figures are released.
part proofs/schedule

import ./calendar { Day, Month, cycle_days, days_since_monday, end_of, month_with, start_of }

// Whether each Weekday is listed, from Monday to Sunday.
pub type Weekdays = [Bool; 7] where it.has(true)
pub type DayOfMonth = Int where 1 <= it <= 31
pub type Schedule = daily | weekly(Weekdays) | monthly(DayOfMonth)

// 2027-01-01. Any day would give the same verdicts, and a recent one gives familiar examples.
pub const cycle_start = 20_819

// A month that's too short for the scheduled day uses its last day.
pub spec fn is_scheduled(schedule: Schedule, day: Int) -> Bool {
  match schedule {
    :daily => true
    :weekly(is_listed) => is_listed[days_since_monday(day)]
    :monthly(nth) => day == min(start_of(month_with(day)) + nth - 1, end_of(month_with(day)))
  }
}

// Whether any day from `first` to `last` is scheduled.
pub spec fn falls_within(schedule: Schedule, first: Int, last: Int) -> Bool {
  any day in first..=last { is_scheduled(schedule, day) }
}

// The scheduled days in one whole cycle of the calendar, which stand for all of them.
pub fn Schedule.days(self) -> List<Day> {
  claim every day in result { is_scheduled(self, day) }
  claim every day in cycle_start..cycle_start + cycle_days {
    if is_scheduled(self, day) { result.has(day) }
  }

  // They come once each and in order, or a leak's count of days and its first day would be wrong.
  claim every day in result { cycle_start <= day < cycle_start + cycle_days }
  claim every at in 1..result.size { result[at - 1] < result[at] }

  var days = List<Day>()
  for day in cycle_start..cycle_start + cycle_days {
    if @falls_on(day) { days.push(day) }
  }

  days
}

// The first scheduled day that's on or after this one.
pub fn Schedule.first_from(self, day: Day) -> Day {
  claim day <= result and is_scheduled(self, result) and not falls_within(self, day, result - 1)

  if self is :monthly(nth) {
    month = calendar.month_of(day)
    this_months = nth_day(month, nth)
    proof once_a_month(self, nth, if this_months >= day { month - 1 } else { month })
    return if this_months >= day { this_months } else { nth_day(month + 1, nth) }
  }

  var first = day
  while not @falls_on(first) { first += 1 }
  first
}

// The last scheduled day that's on or before this one.
pub fn Schedule.last_through(self, day: Day) -> Day {
  claim result <= day and is_scheduled(self, result) and not falls_within(self, result + 1, day)

  if self is :monthly(nth) {
    month = calendar.month_of(day)
    this_months = nth_day(month, nth)
    proof once_a_month(self, nth, if this_months <= day { month } else { month - 1 })
    return if this_months <= day { this_months } else { nth_day(month - 1, nth) }
  }

  var last = day
  while not @falls_on(last) { last -= 1 }
  last
}

fn Schedule.falls_on(self, day: Day) -> Bool {
  claim result == is_scheduled(self, day)

  match self {
    :daily => true
    :weekly(is_listed) => is_listed[Int(calendar.weekday_of(day))]
    :monthly(nth) => day == nth_day(calendar.month_of(day), nth)
  }
}

fn nth_day(month: Month, nth: DayOfMonth) -> Day {
  claim result == nth_of(month, nth)

  min(calendar.first_day(month) + nth - 1, calendar.last_day(month))
}
