import ./helpers { daily_source, monthly_source, on, weekly_on }
import ./step { Span }

// The newest day that the last step has a value for.
fn newest(steps: [Step], today: Str) -> Text {
  match known_on(steps, on(today))[steps.size - 1] {
    :through(day) => calendar.format(day)
    :every_day => "every day"
  }
}

const sales: Step = daily_source(2)
const promotions: Step = :source(:in_advance)

test "a source is known up to its delay" {
  expect newest([sales], "2027-03-10") == "2027-03-08"
  expect newest([daily_source(-28)], "2027-03-01") == "2027-03-29"
  expect newest([promotions], "2027-03-10") == "every day"
}

test "a monthly source comes out after its month and its delay" {
  expect newest([monthly_source(15)], "2027-03-14") == "2027-01-31"
  expect newest([monthly_source(15)], "2027-03-15") == "2027-02-28"
}

test "a released source only moves on at each release" {
  tuesdays = daily_source(2, weekly_on([:tuesday]))
  expect newest([tuesdays], "2027-03-08") == "2027-02-28"
  expect newest([tuesdays], "2027-03-09") == "2027-03-07"
  expect newest([monthly_source(10, :monthly(31))], "2028-02-28") == "2027-12-31"
  expect newest([monthly_source(10, :monthly(31))], "2028-02-29") == "2028-01-31"

  // January's figure is due on the 21st, so it misses February's release.
  expect newest([monthly_source(21, :monthly(20))], "2027-03-19") == "2026-12-31"
}

test "a window waits for its last day" {
  expect newest([sales, :window(0, Span { first: -3, last: 3 })], "2027-03-10") == "2027-03-05"
  expect newest([sales, :window(0, Span { first: -7, last: -7 })], "2027-03-10") == "2027-03-15"
  expect newest([promotions, :window(0, Span { first: 0, last: 99 })], "2027-03-10") == "every day"
}

test "a monthly total waits for its month to close and its delay to pass" {
  expect newest([sales, :whole(0, :month)], "2028-03-01") == "2028-01-31"
  expect newest([sales, :whole(0, :month)], "2028-03-02") == "2028-02-29"
  expect newest([promotions, :whole(0, :month)], "2027-03-30") == "2027-02-28"
  expect newest([promotions, :whole(0, :month)], "2027-03-31") == "2027-03-31"
  expect newest([sales, :to_date(0, :month)], "2027-03-10") == "2027-03-08"
}

test "a weekly total waits only for its ingredients" {
  expect newest([sales, :whole(0, :week(:sunday))], "2027-03-08") == "2027-02-28"
  expect newest([sales, :whole(0, :week(:sunday))], "2027-03-09") == "2027-03-07"
  expect newest([daily_source(-6), :whole(0, :week(:sunday))], "2027-03-08") == "2027-03-14"
  expect newest([promotions, :whole(0, :week(:sunday))], "2027-03-08") == "every day"
  expect newest([sales, :to_date(0, :week(:sunday))], "2027-03-08") == "2027-03-06"
}

test "the last days of March all look back to the end of February" {
  expect newest([sales, :months_ago(0, 1)], "2027-03-01") == "2027-03-27"
  expect newest([sales, :months_ago(0, 1)], "2027-03-02") == "2027-03-31"
}

test "a combination waits for its latest ingredient" {
  expect newest([sales, promotions, :combine(1, 0)], "2027-03-10") == "2027-03-08"
  expect newest([sales, daily_source(5), :combine(0, 1)], "2027-03-10") == "2027-03-05"
}
