import ./helpers { daily_source, on }
import ./reader

// The lag of sales that each formula needs.
fn lags(formulas: [Str], dates: [Str]) -> List<Int> {
  var text = "forecast 0 days ahead\nsource sales delay 4 days\nsource plan known in advance\n"
  for at, formula in formulas { text.add("c{at} = {formula}\ninput c{at}\n") }
  file = reader.read(text)
  suspects = file.inputs.map(input => Suspect { input: input.step, source: 0 })
  var found = Map.of(suspects, suspect => (suspect, 1))
  raise_lags(file.steps, edit found, 0, dates.map(date => on(date)))
  found.values()
}

test "each input's newest use of the source decides its lag" {
  formulas = ["sales * plan", "shift(sales, 1) / shift(plan - sales, -5)", "rolling_mean(sales, 9)"]
  expect lags(formulas, ["2027-03-10", "2027-03-11"]) == [4, 9, 4]
}

test "a total needs the source to reach the end of its period" {
  formulas = [
    "shift_months(monthly_total(sales), 1)",
    "weekly_total(sales, ending Sunday)",
    "month_to_date_total(sales)",
  ]
  expect lags(formulas, ["2027-03-03"]) == [1, 8, 4]
}

test "the lag is the one that the worst day needs, in whatever order the days come" {
  dates = ["2027-03-20", "2027-05-01", "2027-02-03", "2027-03-20"]
  expect lags(["shift_months(monthly_total(sales), 1)"], dates) == [3]
}

test "sources that are added up share one route, whenever each comes out" {
  steps: List<Step> = [daily_source(2), daily_source(5), :combine(0, 1), :whole(2, :month)]
  var routes = no_routes()
  for source in [0, 1] {
    expect add_route(edit routes, steps, Suspect { input: 3, source }) == 2
  }

  expect routes.steps[2..] == [:whole(late_source, :month)]
}
