// The Gregorian calendar on plain numbers. Shifts can carry a date past the years that a time.Date
// holds, and the proofs need every day to have a month, so the checker counts days itself.
part proofs/calendar

pub type Day = Int    // Days since 1970-01-01.
pub type Month = Int  // Months since January of the year 0.
pub type Weekday = monday | tuesday | wednesday | thursday | friday | saturday | sunday

// The days that one figure or one total covers.
pub type Period = day | week(ending: Weekday) | month

// The calendar repeats every 400 years, weekdays included.
pub const cycle_days = 146_097
pub const cycle_months = 4800

const days_from_march_of_year_0_to_1970 = 719_468
const a_monday = 4  // 1970-01-05

// The length of a month, by the rule that's taught at school.
pub spec fn length_of(month: Int) -> Int {
  year = month.floor_div(12)
  is_leap = year.floor_mod(4) == 0 and (year.floor_mod(100) != 0 or year.floor_mod(400) == 0)
  match month.floor_mod(12) + 1 {
    2 => if is_leap { 29 } else { 28 }
    4 | 6 | 9 | 11 => 30
    else => 31
  }
}

// The first day of a month, counted a month at a time from January 1970.
pub spec fn start_of(month: Int) -> Int {
  decreases (month - 1970 * 12).abs()

  if month == 1970 * 12 { return 0 }
  if month > 1970 * 12 { return start_of(month - 1) + length_of(month - 1) }
  start_of(month + 1) - length_of(month)
}

pub spec fn end_of(month: Int) -> Int { start_of(month + 1) - 1 }

// The month that a day falls in, counted a day at a time from 1970-01-01.
pub spec fn month_with(day: Int) -> Int {
  decreases day.abs()
  claim start_of(result) <= day <= end_of(result)

  if day == 0 { return 1970 * 12 }
  if day > 0 {
    yesterdays = month_with(day - 1)
    return if day <= end_of(yesterdays) { yesterdays } else { yesterdays + 1 }
  }

  tomorrows = month_with(day + 1)
  if day >= start_of(tomorrows) { tomorrows } else { tomorrows - 1 }
}

// The same day of another month, or that month's last day if it's too short.
pub spec fn months_after(day: Int, months: Int) -> Int {
  month = month_with(day)
  min(start_of(month + months) + day - start_of(month), end_of(month + months))
}

// How many days come before this one in its week, so that Monday is 0, as in a Weekday.
pub spec fn days_since_monday(day: Int) -> Int { (day - a_monday).floor_mod(7) }

// The last day of the week that a day falls in, for weeks that end on `ending`.
pub spec fn end_of_week(day: Int, ending: Weekday) -> Int {
  claim day <= result < day + 7 and days_since_monday(result) == Int(ending)

  day + (Int(ending) - days_since_monday(day)).floor_mod(7)
}

// The first and the last day of the period that a day falls in.
pub spec fn start_of_period(period: Period, day: Int) -> Int {
  match period {
    :day => day
    :week(ending) => end_of_week(day, ending) - 6
    :month => start_of(month_with(day))
  }
}

pub spec fn end_of_period(period: Period, day: Int) -> Int {
  match period {
    :day => day
    :week(ending) => end_of_week(day, ending)
    :month => end_of(month_with(day))
  }
}

// The first day of each month in the cycle that begins with 1970, and of the month after it. A
// check asks for these hundreds of millions of times.
type Cycle { starts: List<Day> }
  claim @starts.size == cycle_months + 1
  claim every at, start in @starts { start == start_of(1970 * 12 + at) }

const cycle: Cycle = Cycle.new()

fn Cycle.new() -> Cycle {
  var starts = List<Day>()
  for at in 0..cycle_months + 1 { starts.push(first_day_by_formula(1970 * 12 + at)) }
  Cycle { starts }
}

pub fn first_day(month: Month) -> Day {
  claim result == start_of(month)

  cycles = (month - 1970 * 12).floor_div(cycle_months)
  at = (month - 1970 * 12).floor_mod(cycle_months)
  proof months_repeat(1970 * 12 + at, cycles)
  cycles * cycle_days + cycle.starts[at]
}

fn first_day_by_formula(month: Month) -> Day {
  claim result == start_of(month)

  proof formula_is_right(month)

  // A year that begins in March has its leap day last.
  year = (month - 2).floor_div(12)
  months_since_march = (month - 2).floor_mod(12)
  leap_days = year.floor_div(4) - year.floor_div(100) + year.floor_div(400)
  365 * year + leap_days + (153 * months_since_march + 2) / 5 - days_from_march_of_year_0_to_1970
}

pub fn last_day(month: Month) -> Day {
  claim result == end_of(month)

  first_day(month + 1) - 1
}

pub fn month_of(day: Day) -> Month {
  claim result == month_with(day)

  // Months of average length give a guess that's at most one out.
  twin = day.floor_mod(cycle_days)
  var at = twin * cycle_months / cycle_days
  while twin >= cycle.starts[at + 1] { at += 1 }
  while twin < cycle.starts[at] { at -= 1 }

  cycles = day.floor_div(cycle_days)
  proof compare_with_month(twin, 1970 * 12 + at)
  proof days_repeat(twin, cycles)
  1970 * 12 + cycles * cycle_months + at
}

pub fn add_months(day: Day, months: Int) -> Day {
  claim result == months_after(day, months)

  month = month_of(day)
  min(first_day(month + months) + day - first_day(month), last_day(month + months))
}

pub fn weekday_of(day: Day) -> Weekday {
  claim Int(result) == days_since_monday(day)

  Weekday.all[(day - a_monday).floor_mod(7)]
}

fn last_day_of_week(day: Day, ending: Weekday) -> Day {
  claim result == end_of_week(day, ending)

  day + (a_monday + Int(ending) - day).floor_mod(7)
}

pub inline fn Period.first_day(self, day: Day) -> Day {
  claim result == start_of_period(self, day)

  match self {
    :day => day
    :week(ending) => last_day_of_week(day, ending) - 6
    :month => first_day(month_of(day))
  }
}

pub fn Period.last_day(self, day: Day) -> Day {
  claim result == end_of_period(self, day)

  match self {
    :day => day
    :week(ending) => last_day_of_week(day, ending)
    :month => last_day(month_of(day))
  }
}

// Writes a day as 2027-03-01.
pub fn format(day: Day) -> Text {
  month = month_of(day)
  year = month.floor_div(12)
  month_of_year = month.floor_mod(12) + 1
  day_of_month = day - first_day(month) + 1
  "{year.zero_pad(4)}-{month_of_year.zero_pad(2)}-{day_of_month.zero_pad(2)}"
}
