// The steps that a formula adds, where sales is step 0 and price is step 1.
fn steps_of(text: Str) -> List<Step> {
  var steps: List<Step> = [:source(:daily(2)), :source(:in_advance)], line = scan.new(text)
  _ = read(edit line, edit steps, Map.of_pairs([("sales", 0), ("price", 1)]))
  line.expect_end()
  steps.split_off(2)
}

fn error_of(text: Str) -> Text {
  _ = steps_of(text) catch scan.ParseError(e) { return "{e.column}: {e.message}" }
  "none"
}

fn window(of: StepId, first: Int, last: Int) -> Step { :window(of, Span { first, last }) }

test "a shift looks back, unless it's negative" {
  expect steps_of("shift(sales, 7)") == [window(0, -7, -7)]
  expect steps_of("shift( sales,-7 )") == [window(0, 7, 7)]
  expect steps_of("shift_months(sales, 12)") == [:months_ago(0, 12)]
}

test "a rolling window ends on its own day, and a centered one surrounds it" {
  expect steps_of("rolling_mean(sales, 28)") == [window(0, -27, 0)]
  expect steps_of("rolling_max(sales, 1)") == [window(0, 0, 0)]
  expect steps_of("centered_average(sales, 7)") == [window(0, -3, 3)]
}

test "months" {
  expect steps_of("monthly_total(sales)") == [:whole_month(0)]
  expect steps_of("month_to_date_sum(price)") == [:month_to_date(1)]
}

test "arithmetic keeps every ingredient" {
  expect steps_of("-log(sales) * (price - 0.5)") == [:constant, :combine(1, 2), :combine(0, 3)]
  expect steps_of("max(sales, price, 0)") == [:combine(0, 1), :constant, :combine(2, 3)]
}

test "a mistake is refused, and located" {
  expect error_of("shift(sails, 7)") == "7: sails isn't defined above this line"
  expect error_of("yearly_total(sales)") == "1: there's no function called yearly_total"
  expect error_of("shift(sales, 1.5)") == "14: expected a whole number, such as 7"
  expect error_of("rolling_mean(sales, -3)") == "21: expected a whole number, such as 7"
  expect error_of("rolling_mean(sales, 0)") == "21: a window needs at least 1 day"
  expect error_of("centered_mean(sales, 4)").contains("odd number")
  expect error_of("sales +") == "8: expected a name, a number or a function"
  for text in ["shift(sales)", "max(sales)", "monthly_total(sales, 1)", "(sales", "2sales"] {
    expect steps_of(text) fails scan.ParseError { .. }
  }
}

test "numbers and nesting have limits" {
  expect error_of("shift(sales, -100000)") == "none"
  expect error_of("shift(sales, 100001)") == "14: this number is above the limit of 100,000"
  expect error_of("shift(sales, 99999999999999999999)").contains("above the limit")
  expect steps_of("(".repeat(5000)) fails TooDeep {}
}
