import time
import ./calendar { Weekday }
import ./helpers { weekly_on }

test "a weekly forecast is made on its weekday" {
  weekday = each(Weekday.all)
  days = weekly_on([weekday]).days()
  expect days.size == cycle_days / 7
  expect days.all(day => time.Date.from_day_number(day).weekday() == Int(weekday) + 1)
}

test "a forecast on several weekdays is made on each of them" {
  days = weekly_on([:sunday, :monday, :thursday]).days()
  expect days.size == 3 * cycle_days / 7
  expect days[..3].map(day => calendar.format(day)) == ["2027-01-03", "2027-01-04", "2027-01-07"]
}

test "a monthly forecast is made once in every month, however short" {
  days = Schedule.monthly(30).days()
  expect days.size == calendar.cycle_months
  expect days[..3].map(day => calendar.format(day)) == ["2027-01-30", "2027-02-28", "2027-03-30"]
}
