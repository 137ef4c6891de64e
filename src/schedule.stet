// The days on which forecasts are made.
import ./calendar { Day, cycle_days, days_since_monday, end_of, month_with, start_of }

// Whether each Weekday is listed, from Monday to Sunday.
pub type Weekdays = [Bool; 7] where it.has(true)
pub type DayOfMonth = Int where 1 <= it <= 31
pub type Schedule = daily | weekly(Weekdays) | monthly(DayOfMonth)

// 2027-01-01. Any day would give the same verdicts, and a recent one gives familiar examples.
pub const cycle_start = 20_819

// A month that's too short for its forecast day has the forecast on its last day.
pub spec fn is_forecast_day(schedule: Schedule, day: Int) -> Bool {
  match schedule {
    :daily => true
    :weekly(is_listed) => is_listed[days_since_monday(day)]
    :monthly(nth) => day == min(start_of(month_with(day)) + nth - 1, end_of(month_with(day)))
  }
}

// The forecast days in one whole cycle of the calendar, which stand for all of them.
pub fn Schedule.days(self) -> List<Day> {
  claim every day in result { is_forecast_day(self, day) }
  claim every day in cycle_start..cycle_start + cycle_days {
    if is_forecast_day(self, day) { result.has(day) }
  }

  // They come once each and in order, or a leak's count of days and its first day would be wrong.
  claim every day in result { cycle_start <= day < cycle_start + cycle_days }
  claim every at in 1..result.size { result[at - 1] < result[at] }

  var days = List<Day>()
  for day in cycle_start..cycle_start + cycle_days {
    if @falls_on(day) { days.push(day) }
  }

  days
}

fn Schedule.falls_on(self, day: Day) -> Bool {
  claim result == is_forecast_day(self, day)

  match self {
    :daily => true
    :weekly(is_listed) => is_listed[Int(calendar.weekday_of(day))]
    :monthly(nth) => {
      month = calendar.month_of(day)
      day == min(calendar.first_day(month) + nth - 1, calendar.last_day(month))
    }
  }
}
