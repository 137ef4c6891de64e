import ./helpers { on }
import ./reader

// The dates of the source that a formula's value for `day` draws on, and when that value exists.
fn traced(formula: Str, day: Str, publication: Str = "delay 2 days") -> Text {
  file = reader.read("forecast 0 days ahead\nsource s {publication}\nx = {formula}\ninput x")
  found = trace(file.steps, file.inputs[0].step, on(day))
  available = found.available_on().map(date => calendar.format(date)) else "any day"
  "{format(found.dates(0))}; {available}"
}

test "separate dates stay apart, and neighbors join" {
  expect traced("shift(s, 1) + shift(s, 3)", "2027-03-10") == "2027-03-07, 2027-03-09; 2027-03-11"
  expect traced("s - shift(s, 1)", "2027-03-10") == "2027-03-09 to 2027-03-10; 2027-03-12"
  expect traced("rolling_sum(s, 9) / shift(s, 4)", "2027-03-10")
    == "2027-03-02 to 2027-03-10; 2027-03-12"
}

test "a window of monthly totals takes in every month that it touches" {
  expect traced("rolling_mean(monthly_total(s), 2)", "2028-02-01")
    == "2028-01-01 to 2028-02-29; 2028-03-02"
  expect traced("month_to_date_total(s)", "2028-02-10") == "2028-02-01 to 2028-02-10; 2028-02-12"
}

test "looking back from February skips the end of January" {
  expect traced("rolling_mean(shift_months(s, 1), 2)", "2027-03-01")
    == "2027-01-28, 2027-02-01; 2027-02-03"
}

test "a monthly figure covers its month" {
  expect traced("s", "2027-02-10", "monthly delay 15 days")
    == "2027-02-01 to 2027-02-28; 2027-03-15"
}

test "a weekly figure covers its week, even where that runs into another month or year" {
  footfall = "weekly ending Saturday delay 3 days"
  expect traced("s", "2027-03-06", footfall) == "2027-02-28 to 2027-03-06; 2027-03-09"
  expect traced("s", "2027-03-07", footfall) == "2027-03-07 to 2027-03-13; 2027-03-16"
  expect traced("monthly_total(s)", "2026-12-10", footfall)
    == "2026-11-29 to 2027-01-02; 2027-01-05"
  expect traced("weekly_total(s, ending Sunday)", "2027-03-03", footfall)
    == "2027-02-28 to 2027-03-13; 2027-03-16"
  expect traced("s", "2027-03-06", "{footfall} released every Monday")
    == "2027-02-28 to 2027-03-06; 2027-03-15"
}

test "a fact that's known in advance waits for nothing, but its monthly total does" {
  expect traced("shift(s, -5)", "2027-02-10", "known in advance") == "2027-02-15; any day"
  expect traced("monthly_total(s)", "2027-02-10", "known in advance")
    == "2027-02-01 to 2027-02-28; 2027-02-28"
}
