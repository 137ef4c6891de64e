// The slow model's weeks, months and schedules, on the standard library's calendar.
import time { Date }

// The numbers are those of Date.weekday.
pub table Weekday | number: Int {
  monday          | 1
  tuesday         | 2
  wednesday       | 3
  thursday        | 4
  friday          | 5
  saturday        | 6
  sunday          | 7
}

pub fn plus(date: Date, days: Int) -> Date { date.plus_days(days) else panic("that's near 2027") }
pub fn month_start(date: Date) -> Date { date.year_month().first_day() }
pub fn month_end(date: Date) -> Date { date.year_month().last_day() }
pub fn week_start(date: Date, ending: Weekday) -> Date { plus(week_end(date, ending), -6) }
pub fn week_end(date: Date, ending: Weekday) -> Date { Schedule.weekdays(ending, []).next(date) }

pub type Nth = Int where 1 <= it <= 31
pub type MoreWeekdays = List<Weekday> where it.size <= 3
pub type Schedule = every_day | weekdays(Weekday, MoreWeekdays) | day_of_month(Nth)

pub fn Schedule.written(self) -> Text {
  match self {
    :every_day => "every day"
    :weekdays(first, more) => "every {first.name}{more.map(next => ", {next.name}").join("")}"
    :day_of_month(nth) => "on day {nth} of each month"
  }
}

fn Schedule.has(self, date: Date) -> Bool {
  match self {
    :every_day => true
    :weekdays(first, more) =>
      first.number == date.weekday() or more.any(next => next.number == date.weekday())
    :day_of_month(nth) => date == date.with_day(nth)
  }
}

// The first scheduled day on or after this one.
pub fn Schedule.next(self, date: Date) -> Date {
  var day = date
  while not @has(day) { day = plus(day, 1) }
  day
}

// Every scheduled day in the 400 years from 2027.
pub fn Schedule.days(self) -> List<Date> {
  first = Date.of(2027, 1, 1) else panic("that's a date")
  last = Date.of(2426, 12, 31) else panic("that's a date")
  first.through(last).filter(date => @has(date))
}
