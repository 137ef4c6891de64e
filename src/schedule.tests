import time
import ./calendar { Weekday }
import ./helpers { weekly_on }

test "a weekly forecast is made on its weekday" {
  weekday = each(Weekday.all)
  days = weekly_on([weekday]).days()
  expect days.size == cycle_days / 7
  expect days.all(day => time.Date.from_day_number(day).weekday() == Int(weekday) + 1)
}

test "a forecast on several weekdays is made on each of them" {
  days = weekly_on([:sunday, :monday, :thursday]).days()
  expect days.size == 3 * cycle_days / 7
  expect days[..3].map(day => calendar.format(day)) == ["2027-01-03", "2027-01-04", "2027-01-07"]
}

test "a monthly forecast is made once in every month, however short" {
  days = Schedule.monthly(30).days()
  expect days.size == calendar.cycle_months
  expect days[..3].map(day => calendar.format(day)) == ["2027-01-30", "2027-02-28", "2027-03-30"]
}

test "a scheduled day is its own nearest, and any other day lies between two" {
  schedule = each(
    Schedule.daily,
    weekly_on([:tuesday]),
    weekly_on([:monday, :sunday]),
    :monthly(1),
    :monthly(29),
    :monthly(31),
  )
  days = schedule.days()
  for at in 1..30 {
    expect schedule.first_from(days[at]) == days[at] == schedule.last_through(days[at])
    for day in days[at - 1] + 1..days[at] {
      expect schedule.last_through(day) == days[at - 1] and schedule.first_from(day) == days[at]
    }
  }
}
