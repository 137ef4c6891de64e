import time

test "a whole cycle of days agrees with the standard library's calendar" {
  for day in -cycle_days / 2..=cycle_days / 2 {
    expect format(day) == "{time.Date.from_day_number(day)}"
  }
}

test "adding months agrees with the standard library's calendar" (day: i16, months: i8) {
  expected = time.Date.from_day_number(day).plus_months(months) else panic("that's near 1970")
  expect add_months(day, months) == expected.day_number()
}

test "a week ends on its weekday, by the standard library's calendar" (day: i16, ending: Weekday) {
  last = Period.week(ending).last_day(day)
  expect 0 <= last - day < 7 and time.Date.from_day_number(last).weekday() == Int(ending) + 1
}

test "a month that's too short gives its last day" {
  january_31 = last_day(2028 * 12)
  expect format(add_months(january_31, 1)) == "2028-02-29"
  expect format(add_months(january_31, -11)) == "2027-02-28"
  expect format(add_months(january_31, 72 * 12 + 1)) == "2100-02-28"
}

test "days outside the years 0 to 9999 can be written" {
  expect format(first_day(10_000 * 12)) == "10000-01-01"
  expect format(first_day(0) - 1) == "-001-12-31"
}
