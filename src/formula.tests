import ./helpers { daily_source }

fn named(name: Str, step: StepId) -> (Text, Column) {
  (name, Column { name, line: 1, statement: "", first_step: step, step })
}

// The steps that a formula adds, where sales is step 0 and price is step 1.
fn steps_of(text: Str) -> List<Step> {
  var steps: List<Step> = [daily_source(2), :source(:in_advance)], line = scan.new(text)
  _ = read(edit line, edit steps, Map.of_pairs([named("sales", 0), named("price", 1)]))
  line.expect_end()
  steps.split_off(2)
}

fn error_of(text: Str) -> Text {
  _ = steps_of(text) catch scan.ParseError(e) { return "{e.column}: {e.message}" }
  "none"
}

fn window(of: StepId, first: Int, last: Int) -> Step { :window(of, Span { first, last }) }

test "a shift looks back, unless it's negative" {
  expect steps_of("shift(sales, 7)") == [window(0, -7, -7)]
  expect steps_of("shift( sales,-7 )") == [window(0, 7, 7)]
  expect steps_of("shift_months(sales, 12)") == [:months_ago(0, 12)]
}

test "a rolling window ends on its own day, and a centered one surrounds it" {
  expect steps_of("rolling_mean(sales, 28)") == [window(0, -27, 0)]
  expect steps_of("rolling_max(sales, 1)") == [window(0, 0, 0)]
  expect steps_of("centered_average(sales, 7)") == [window(0, -3, 3)]
}

test "months" {
  expect steps_of("monthly_total(sales)") == [:whole(0, :month)]
  expect steps_of("month_to_date_sum(price)") == [:to_date(1, :month)]
}

test "weeks" {
  expect steps_of("weekly_total(sales, ending Sunday)") == [:whole(0, :week(:sunday))]
  expect steps_of("week_to_date_sum(price,ending FRIDAY )") == [:to_date(1, :week(:friday))]
}

test "a week has no default, and the message shows how to end one" {
  expect error_of("weekly_total(sales)")
    == "19: expected a comma and the week's last day, as in `, ending Sunday`"
  expect error_of("week_to_date_total(sales)").starts_with("25: expected a comma and")
  for (rest, column) in [("", 21), ("Sunday", 21), ("7", 21), ("ending", 27), ("ending Sun", 28)] {
    expect error_of("weekly_total(sales, {rest})")
      == "{column}: expected the week's last day, as in `ending Sunday`"
  }
}

test "arithmetic keeps every ingredient" {
  expect steps_of("-log(sales) * (price - 0.5)") == [:constant, :combine(1, 2), :combine(0, 3)]
  expect steps_of("max(sales, price, 0)") == [:combine(0, 1), :constant, :combine(2, 3)]
}

// The names are written out as README.md gives them, and not taken from the code's own list.
test "every statistic can end the name of every summary" {
  statistic = each("total", "sum", "mean", "average", "median", "min", "max", "std", "count")
  expect steps_of("rolling_{statistic}(sales, 5)") == [window(0, -4, 0)]
  expect steps_of("centered_{statistic}(sales, 5)") == [window(0, -2, 2)]
  expect steps_of("monthly_{statistic}(sales)") == [:whole(0, :month)]
  expect steps_of("month_to_date_{statistic}(sales)") == [:to_date(0, :month)]
  expect steps_of("weekly_{statistic}(sales, ending Monday)") == [:whole(0, :week(:monday))]
  expect steps_of("week_to_date_{statistic}(sales, ending Monday)") == [:to_date(0, :week(:monday))]
}

test "a function of one value keeps that value's timing" {
  function = each("abs", "log", "exp", "sqrt")
  expect steps_of("price * {function}(shift(sales, -1))") == [window(0, 1, 1), :combine(1, 2)]
  expect steps_of("{function}(price, sales)") fails scan.ParseError { .. }
}

test "min and max keep every argument" {
  function = each("min", "max")
  expect steps_of("{function}(price, sales)") == [:combine(1, 0)]
  expect steps_of("{function}(price, shift(sales, -1), sales)")
    == [window(0, 1, 1), :combine(1, 2), :combine(3, 0)]
  expect steps_of("{function}(sales)") fails scan.ParseError { .. }
}

test "functions nest from the inside out" {
  expect steps_of("shift_months(monthly_max(rolling_std(shift(sales, 2) * price, 3)), 1)")
    == [window(0, -2, -2), :combine(2, 1), window(3, -2, 0), :whole(4, :month), :months_ago(5, 1)]
}

// `mean(sales)` would be the mean of all time, future included.
test "a name that only resembles a function's is refused" {
  name = each("mean", "total", "rolling", "rolling_", "_mean", "rolling_mode", "shift_sum", "Abs")
  expect error_of("{name}(sales)") == "1: there's no function called {name}"
}

test "a mistake is refused, and located" {
  expect error_of("shift(sails, 7)") == "7: sails isn't defined above this line"
  expect error_of("yearly_total(sales)") == "1: there's no function called yearly_total"
  expect error_of("shift(sales, 1.5)") == "14: expected a whole number, such as 7"
  expect error_of("rolling_mean(sales, -3)") == "21: expected a whole number, such as 7"
  expect error_of("rolling_mean(sales, 0)") == "21: a window needs at least 1 day"
  expect error_of("centered_mean(sales, 4)").contains("odd number")
  expect error_of("sales +") == "8: expected a name, a number or a function"
  for text in ["shift(sales)", "max(sales)", "monthly_total(sales, 1)", "(sales", "2sales"] {
    expect steps_of(text) fails scan.ParseError { .. }
  }
}

test "numbers and nesting have limits" {
  expect error_of("shift(sales, -100000)") == "none"
  expect error_of("shift(sales, 100001)") == "14: this number is above the limit of 100,000"
  expect error_of("shift(sales, 99999999999999999999)").contains("above the limit")
  expect steps_of("{"abs(".repeat(199)}1{")".repeat(199)}") == [:constant]
  expect steps_of("{"abs(".repeat(200)}1{")".repeat(200)}") fails TooDeep {}
  expect steps_of("(".repeat(5000)) fails TooDeep {}
}
