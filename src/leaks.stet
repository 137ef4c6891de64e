// Finds the inputs that use hindsight, and the extra lag that each one needs.
part proofs/leaks

import ./calendar { Day }
import ./outline
import ./schedule { Schedule }
import ./step { Step, StepId, are_sound }
import ./timing { Known, exists }

pub data Leak {
  extra_lag: Int,      // In days.
  worst_day: Day,      // The first forecast day that needs all of that lag.
  leaking_days: Size,  // How many of the forecast days it leaks on.
}

// Whether an input that's lagged by some days is there for every forecast. A forecast that's made
// on one day reads its inputs' values for the day that's `horizon` days later.
pub spec fn is_safe(steps: [Step], input: Int, lag: Int, horizon: Int, days: [Day]) -> Bool {
  every today in days { exists(steps, input, today + horizon - lag, today) }
}

pub spec fn is_right(finding: Leak?, steps: [Step], input: Int, horizon: Int, days: [Day]) -> Bool {
  leak = finding else return is_safe(steps, input, 0, horizon, days)
  too_short = leak.extra_lag - 1
  first_miss =
    days.find_where(today => not exists(steps, input, today + horizon - too_short, today))
  leak.extra_lag > 0
    and is_safe(steps, input, leak.extra_lag, horizon, days)
    and days.has(leak.worst_day)
    and not exists(steps, input, leak.worst_day + horizon - too_short, leak.worst_day)
    and first_miss == days.find(leak.worst_day)
    and leak.leaking_days == days.count(today => not exists(steps, input, today + horizon, today))
}

// Returns each input's leak, or none if it's safe on all of the forecast days.
pub fn find(steps: [Step], inputs: [StepId], horizon: Size, days: [Day]) -> List<Leak?> {
  proved require are_sound(steps)
  claim result.size == inputs.size
  claim every at in 0..inputs.size { is_right(result[at], steps, inputs[at], horizon, days) }

  short = outline.of(steps, inputs)
  places = inputs.map(input => short.place_of(input))
  var findings = List<Leak?>.filled(inputs.size, none)
  for done, today in days {
    known = timing.known_on(short.steps, today)
    for at, input in inputs {
      invariant every other in 0..at {
        is_right(findings[other], steps, inputs[other], horizon, days[..done + 1])
      }

      lag = lag_needed(known[places[at]], today + horizon)
      finding = with_day(findings[at], today, lag)
      proof one_more_day(findings[at], finding, lag, steps, input, horizon, days, done)
      if lag > 0 { findings[at] = finding }  // Most days change nothing.
    }
  }

  findings
}

fn lag_needed(known: Known, day: Day) -> Int {
  :through(newest) = known else return 0
  max(day - newest, 0)
}

// Adds one more forecast day to a finding.
fn with_day(finding: Leak?, today: Day, lag: Int) -> Leak? {
  if lag == 0 { return finding }
  leak = finding else return Leak { extra_lag: lag, worst_day: today, leaking_days: 1 }
  leaking_days = leak.leaking_days + 1
  if lag > leak.extra_lag {
    return Leak { extra_lag: lag, worst_day: today, leaking_days }
  }

  Leak { ..leak, leaking_days }
}

// An input that's safe on a schedule's days never gives a forecast hindsight, in any year, whether
// it's read for the horizon or for a nearer day.
pub proof fn safe_means_no_hindsight(
  steps: [Step],
  input: Int,
  lag: Int,
  horizon: Int,
  plan: Schedule,
  today: Int,
  day: Int,
) {
  require schedule.is_scheduled(plan, today) and day <= today + horizon
  claim if is_safe(steps, input, lag, horizon, plan.days()) {
    exists(steps, input, day - lag, today)
  }

  cycles = (today - schedule.cycle_start).floor_div(calendar.cycle_days)
  twin = today - cycles * calendar.cycle_days
  calendar.days_repeat(twin, cycles)
  if exists(steps, input, twin + horizon - lag, twin) {
    timing.timing_repeats(steps, input, twin + horizon - lag, twin, cycles)
    timing.older_exists(steps, input, day - lag, today + horizon - lag, today)
  }
}

// An input is only called a leak if some forecast really lacks it.
pub proof fn no_false_alarm(leak: Leak, steps: [Step], input: Int, horizon: Int, days: [Day]) {
  require is_right(leak, steps, input, horizon, days)
  claim not is_safe(steps, input, 0, horizon, days)

  today = leak.worst_day
  timing.older_exists(steps, input, today + horizon - (leak.extra_lag - 1), today + horizon, today)
}
