import ./helpers { on }
import ./reader

// The sources that are each the only thing that makes a formula late.
fn sole_causes(formula: Str, dates: [Str]) -> List<Text> {
  file = reader.read("""
    forecast 0 days ahead
    source sales delay 2 days
    source returns delay 5 days
    source prices monthly delay 15 days
    x = {formula}
    input x
    """)
  sources = file.columns[..3]
  suspects = sources.map(source => Suspect { input: file.inputs[0].step, source: source.step })
  is_sole = are_sole_causes(file.steps, suspects, 0, dates.map(date => on(date)))
  sources.filter(source => is_sole[source.step]).map(source => source.name)
}

test "a source is the sole cause only if the others are in time" {
  expect sole_causes("shift(sales - returns, 2)", ["2027-03-10"]) == ["returns"]
  expect sole_causes("shift(sales - returns, 1)", ["2027-03-10"]) == []
  expect sole_causes("sales * shift(sales - returns, 5)", ["2027-03-10"]) == ["sales"]
}

test "of two sources that are equally late, neither is the sole cause" {
  expect sole_causes("sales - shift(returns, 3)", ["2027-03-10"]) == []
  expect sole_causes("sales - sales", ["2027-03-10"]) == ["sales"]
}

test "another source counts even if it's late on just one of the days" {
  formula = "sales * shift_months(prices, 1)"
  expect sole_causes(formula, ["2027-03-15", "2027-03-16"]) == ["sales"]
  expect sole_causes(formula, ["2027-03-15", "2027-04-14"]) == []
}

test "a month that's still open isn't any source's doing" {
  expect sole_causes("monthly_total(sales)", ["2027-03-30"]) == []
  expect sole_causes("monthly_total(sales)", ["2027-03-31"]) == ["sales"]
}
