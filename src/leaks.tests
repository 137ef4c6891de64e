import ./formula { shift }
import ./helpers { daily_source, on }

const sales: Step = daily_source(2)

fn days_of_2027() -> List<Day> { List.filled_by(365, day => on("2027-01-01") + day) }

test "a value that comes out on the forecast day is safe, and one a day later leaks" {
  steps = [sales, shift(0, 9), shift(0, 8)]
  leak = Leak { extra_lag: 1, worst_day: on("2027-01-01"), leaking_days: 365 }
  expect find(steps, [1, 2], 7, days_of_2027()) == [none, leak]
}

test "last month's total leaks only at the start of a month" {
  steps: List<Step> = [sales, :whole(0, :month), :months_ago(1, 1)]
  leak = Leak { extra_lag: 1, worst_day: on("2027-01-01"), leaking_days: 12 }
  expect find(steps, [2], 0, days_of_2027()) == [leak]
}

test "the lag is the one that the worst day needs, in whatever order the days come" {
  steps: List<Step> = [sales, :whole(0, :month)]
  days = [on("2027-03-20"), on("2027-02-01"), on("2027-03-01"), on("2027-03-20")]
  leak = Leak { extra_lag: 32, worst_day: on("2027-02-01"), leaking_days: 4 }
  expect find(steps, [1], 0, days) == [leak]
}

test "a fact that's known in advance never leaks" {
  steps: List<Step> = [:source(:in_advance), shift(0, -500)]
  expect find(steps, [0, 1], 90, days_of_2027()) == [none, none]
}
