part of leaks

spec fn lag_of(finding: Leak?) -> Int { finding?.extra_lag else 0 }

// Keeping the larger of two lags keeps a finding right when days[done] is added.
proof fn one_more_day(
  before: Leak?,
  after: Leak?,
  lag: Int,
  steps: [Step],
  input: Int,
  horizon: Int,
  days: [Day],
  done: Int,
) {
  require 0 <= done < days.size and lag >= 0
  require is_right(before, steps, input, horizon, days[..done])
  require exists(steps, input, days[done] + horizon - lag, days[done])
  require lag == 0 or not exists(steps, input, days[done] + horizon - (lag - 1), days[done])
  require lag_of(after) == max(lag_of(before), lag)
  require after?.worst_day
    == if lag > lag_of(before) { some(days[done]) } else { before?.worst_day }
  require (after?.leaking_days else 0) == (before?.leaking_days else 0) + min(lag, 1)
  claim is_right(after, steps, input, horizon, days[..done + 1])

  today = days[done]
  target = today + horizon
  timing.older_exists(steps, input, target - lag_of(after), target - lag, today)

  // The earlier days were mended by a shorter lag, so none of them is the first to need this one.
  if lag > lag_of(before) {
    prove every day in days[..done] {
      exists(steps, input, day + horizon - (lag - 1), day)
        and exists(steps, input, day + horizon - lag, day)
    } by {
      timing.older_exists(
        steps,
        input,
        day + horizon - (lag - 1),
        day + horizon - lag_of(before),
        day,
      )
      timing.older_exists(steps, input, day + horizon - lag, day + horizon - lag_of(before), day)
    }
  }
}
