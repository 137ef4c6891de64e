part of lag_search

spec fn is_twin(short: [Step], twin: Suspect, steps: [Step], suspect: Suspect) -> Bool {
  outline.lag_alike(short, twin.source, twin.input, steps, suspect.source, suspect.input)
}

spec fn is_always_sole(steps: [Step], suspect: Suspect, horizon: Int, days: [Day]) -> Bool {
  every today in days { suspect.is_sole_cause(steps, horizon, today) }
}

spec fn can_raise(steps: [Step], suspect: Suspect, lag: Int, horizon: Int, days: [Day]) -> Bool {
  depends_on(steps, suspect.input, suspect.source)
    and is_always_sole(steps, suspect, horizon, days)
    and route.is_called_for(steps, suspect, lag, horizon, days)
}

// The two things that `blame` and `route` work out: that nothing else is late, and that the newest
// figure that's read from the lagged source is published.
spec fn has_both_parts(
  steps: [Step],
  source: Int,
  lag: Int,
  id: Int,
  day: Int,
  today: Int,
) -> Bool {
  exists_without(steps, source, id, day, today)
    and if depends_on(steps, id, source) {
      exists(steps, source, route.newest_read(steps, source, id, day) - lag, today)
    }
}

proof fn parts_decide(steps: [Step], source: Int, lag: Int, id: Int, day: Int, today: Int) {
  require are_sound(steps) and 0 <= id < steps.size
  decreases id
  claim exists_if_lagged(steps, source, lag, id, day, today)
    == has_both_parts(steps, source, lag, id, day, today)

  if id == source { return }
  step = steps[id]
  newest = last_read(step, day)
  lagged.last_read_decides(steps, source, lag, id, day, today)
  match step {
    :constant | :source(_) => {}
    :window(of, _) | :months_ago(of, _) | :whole(of, _) | :to_date(of, _) => {
      parts_decide(steps, source, lag, of, newest, today)
    }
    :combine(left, right) => {
      parts_decide(steps, source, lag, left, day, today)
      parts_decide(steps, source, lag, right, day, today)
    }
  }
}

proof fn mends_by_parts(
  short: [Step],
  twin: Suspect,
  steps: [Step],
  suspect: Suspect,
  lag: i128,
  horizon: Size,
  days: [Day],
) {
  require are_sound(short) and is_twin(short, twin, steps, suspect)
  require depends_on(steps, suspect.input, suspect.source)
  require every day in days { Int.min_value() <= day <= Int.max_value() }

  claim is_mended(steps, suspect, lag, horizon, days)
    == (is_always_sole(short, twin, horizon, days)
      and every today in days { route.is_enough(short, twin, lag, horizon, today) })

  prove every today in days {
    exists_if_lagged(steps, suspect.source, lag, suspect.input, today + horizon, today)
      == (twin.is_sole_cause(short, horizon, today)
        and route.is_enough(short, twin, lag, horizon, today))
  } by {
    parts_decide(short, twin.source, lag, twin.input, today + horizon, today)
  }
}

// What's found in the outline is right for the file's own steps.
proof fn answer_is_right(
  found: Int?,
  short: [Step],
  twin: Suspect,
  steps: [Step],
  suspect: Suspect,
  horizon: Size,
  days: [Day],
) {
  require are_sound(short) and is_twin(short, twin, steps, suspect)
  require depends_on(steps, suspect.input, suspect.source)
  require every day in days { Int.min_value() <= day <= Int.max_value() }
  require (found is not none) == is_always_sole(short, twin, horizon, days)
  require if found is some(lag) {
    lag <= Int.max_value() and route.is_smallest(short, twin, lag, horizon, days)
  }

  claim is_answer(found, steps, suspect, horizon, days)

  if found is some(lag) {
    mends_by_parts(short, twin, steps, suspect, lag, horizon, days)
    mends_by_parts(short, twin, steps, suspect, lag - 1, horizon, days)
  } else {
    prove every lag: Int { not is_mended(steps, suspect, lag, horizon, days) } by {
      mends_by_parts(short, twin, steps, suspect, lag, horizon, days)
    }
  }
}
