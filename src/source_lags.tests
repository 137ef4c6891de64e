import ./helpers { on }
import ./reader
import ./verdicts

// What a report's first leak suggests, as the input's shift and then any source's.
fn shifts(formula: Str, schedule: Str, only_day: Day? = none) -> List<Text> {
  file = reader.read("""
    forecast 0 days ahead {schedule}
    source sales delay 10 days
    source prices monthly delay 15 days
    source weather known 5 days ahead
    source plan known in advance
    last_month = shift_months(monthly_total(sales), 1)
    renamed = sales
    x = {formula}
    input x
    """)
  verdicts.check(file, only_day).text.lines().filter_map(line => {
    rest = try (line.cut_text(", as in ").1 else line.cut_text(": put ").1)
    "{rest.cut(')').0})"
  })
}

test "inside a total, a source can need a longer or a shorter lag than its input" {
  expect shifts("last_month * plan", "on day 1 of each month") == ["shift(x, 1)", "shift(sales, 9)"]
  expect shifts("last_month * plan", "on day 9 of each month") == ["shift(x, 9)", "shift(sales, 1)"]
}

test "a source's worst day needn't be the derivation's" {
  expect shifts("last_month * plan", "every day") == ["shift(x, 9)", "shift(sales, 9)"]
  expect shifts("last_month * plan", "every day", on("2027-01-09"))
    == ["shift(x, 9)", "shift(sales, 1)"]
}

test "no lag of a source closes a month" {
  formula = each("monthly_total(sales) * plan", "sales * monthly_total(plan)")
  expect shifts(formula, "on day 30 of each month").size == 1
  expect shifts(formula, "on day 31 of each month")[1] == "shift(sales, 10)"
}

test "there's no suggestion if another source is late on a day that the derivation doesn't show" {
  formula = "shift(sales, -30) * shift(prices, 45)"
  expect shifts(formula, "every day") == ["shift(x, 40)", "shift(sales, 40)"]

  a_day_short = formula.replace("45", "44")
  expect shifts(a_day_short, "every day") == ["shift(x, 40)"]
  expect shifts(a_day_short, "every day", on("2027-01-01")) == ["shift(x, 40)", "shift(sales, 40)"]
}

test "a source that's known in advance is never named, but one that's known some days ahead is" {
  expect shifts("monthly_total(plan) * shift(sales, 10)", "every day") == ["shift(x, 30)"]
  expect shifts("shift(weather * plan, -7)", "every day") == ["shift(x, 2)", "shift(weather, 2)"]
}

test "a number or another name for the source isn't another source" {
  expect shifts("2 * sales / renamed", "every day") == ["shift(x, 10)"]
  expect shifts("renamed * plan", "every day") == ["shift(x, 10)", "shift(sales, 10)"]
}
