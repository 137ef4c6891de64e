import ./helpers { on }

// The newest day that the last step has a value for.
fn newest(steps: [Step], today: Str) -> Text {
  match known_on(steps, on(today))[steps.size - 1] {
    :through(day) => calendar.format(day)
    :every_day => "every day"
  }
}

const sales: Step = :source(:daily(2))
const promotions: Step = :source(:in_advance)

test "a source is known up to its delay" {
  expect newest([sales], "2027-03-10") == "2027-03-08"
  expect newest([:source(:daily(-28))], "2027-03-01") == "2027-03-29"
  expect newest([promotions], "2027-03-10") == "every day"
}

test "a monthly source comes out after its month and its delay" {
  expect newest([:source(:monthly(15))], "2027-03-14") == "2027-01-31"
  expect newest([:source(:monthly(15))], "2027-03-15") == "2027-02-28"
}

test "a window waits for its last day" {
  expect newest([sales, :window(0, Span { first: -3, last: 3 })], "2027-03-10") == "2027-03-05"
  expect newest([sales, :window(0, Span { first: -7, last: -7 })], "2027-03-10") == "2027-03-15"
  expect newest([promotions, :window(0, Span { first: 0, last: 99 })], "2027-03-10") == "every day"
}

test "a monthly total waits for its month to close and its delay to pass" {
  expect newest([sales, :whole_month(0)], "2028-03-01") == "2028-01-31"
  expect newest([sales, :whole_month(0)], "2028-03-02") == "2028-02-29"
  expect newest([promotions, :whole_month(0)], "2027-03-30") == "2027-02-28"
  expect newest([promotions, :whole_month(0)], "2027-03-31") == "2027-03-31"
  expect newest([sales, :month_to_date(0)], "2027-03-10") == "2027-03-08"
}

test "the last days of March all look back to the end of February" {
  expect newest([sales, :months_ago(0, 1)], "2027-03-01") == "2027-03-27"
  expect newest([sales, :months_ago(0, 1)], "2027-03-02") == "2027-03-31"
}

test "a combination waits for its latest ingredient" {
  expect newest([sales, promotions, :combine(1, 0)], "2027-03-10") == "2027-03-08"
  expect newest([sales, :source(:daily(5)), :combine(0, 1)], "2027-03-10") == "2027-03-05"
}
