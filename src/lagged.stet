// When values exist if one of the sources is lagged.
import ./step {
  Step, are_sound, first_read, is_made_from, last_read, older_needs_less, own_wait_is_over,
}
import ./timing { exists }
import ./calendar { Day }

// Whether a step's value for `day` exists on `today`, once `shift(source, lag)` has been put in
// place of every use of `source`.
pub spec fn exists_if_lagged(
  steps: [Step],
  source: Int,
  lag: Int,
  id: Int,
  day: Int,
  today: Int,
) -> Bool {
  decreases max(id, 0)

  if not 0 <= id < steps.size { return false }
  if id == source { return exists(steps, source, day - lag, today) }
  own_wait_is_over(steps[id], day, today) and every of in 0..id {
    every used in first_read(steps[id], day)..=last_read(steps[id], day) {
      if is_made_from(steps[id], of) { exists_if_lagged(steps, source, lag, of, used, today) }
    }
  }
}

// Whether an input is there for every forecast, once `source` has been lagged.
pub spec fn mends(
  steps: [Step],
  source: Int,
  lag: Int,
  input: Int,
  horizon: Int,
  days: [Day],
) -> Bool {
  every today in days {
    exists_if_lagged(steps, source, lag, input, today + horizon, today)
  }
}

pub proof fn older_exists_if_lagged(
  steps: [Step],
  source: Int,
  lag: Int,
  id: Int,
  older: Int,
  newer: Int,
  today: Int,
) {
  require older <= newer and exists_if_lagged(steps, source, lag, id, newer, today)
  decreases max(id, 0)
  claim exists_if_lagged(steps, source, lag, id, older, today)

  timing.older_exists(steps, source, older - lag, newer - lag, today)
  if id == source { return }
  step = steps[id]
  older_needs_less(step, older, newer, today)
  prove every of in 0..id {
    every used in first_read(step, older)..=last_read(step, older) {
      if is_made_from(step, of) { exists_if_lagged(steps, source, lag, of, used, today) }
    }
  } by {
    older_exists_if_lagged(steps, source, lag, of, used, last_read(step, newer), today)
  }
}

// With no lag, `exists_if_lagged` is the rule that every verdict comes from.
pub proof fn no_lag_changes_nothing(steps: [Step], source: Int, id: Int, day: Int, today: Int) {
  require are_sound(steps)
  decreases max(id, 0)
  claim exists_if_lagged(steps, source, 0, id, day, today) == exists(steps, id, day, today)

  if id == source or not 0 <= id < steps.size { return }
  prove every of in 0..id {
    every used in first_read(steps[id], day)..=last_read(steps[id], day) {
      exists_if_lagged(steps, source, 0, of, used, today) == exists(steps, of, used, today)
    }
  } by {
    no_lag_changes_nothing(steps, source, of, used, today)
  }
}

// Whether a step has all that it waits for, going by the last day that it reads.
pub spec fn is_ready_if_lagged(
  steps: [Step],
  source: Int,
  lag: Int,
  step: Step,
  day: Int,
  today: Int,
) -> Bool {
  own_wait_is_over(step, day, today) and match step {
    :constant | :source(_) => true
    :window(of, _) | :months_ago(of, _) | :whole(of, _) | :to_date(of, _) =>
      exists_if_lagged(steps, source, lag, of, last_read(step, day), today)
    :combine(left, right) => exists_if_lagged(steps, source, lag, left, day, today)
      and exists_if_lagged(steps, source, lag, right, day, today)
  }
}

pub proof fn last_read_decides(
  steps: [Step],
  source: Int,
  lag: Int,
  id: Int,
  day: Int,
  today: Int,
) {
  require are_sound(steps) and 0 <= id < steps.size
  claim if id != source {
    exists_if_lagged(steps, source, lag, id, day, today)
      == is_ready_if_lagged(steps, source, lag, steps[id], day, today)
  }

  newest = last_read(steps[id], day)
  prove every of in 0..id {
    every used in first_read(steps[id], day)..=newest {
      if exists_if_lagged(steps, source, lag, of, newest, today) {
        exists_if_lagged(steps, source, lag, of, used, today)
      }
    }
  } by {
    older_exists_if_lagged(steps, source, lag, of, used, newest, today)
  }
}
