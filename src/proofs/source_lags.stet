part of source_lags

spec fn Candidate.is_within(self, file: Definitions) -> Bool {
  0 <= @at < file.inputs.size
    and file.columns.has(@source)
    and @suspect.input == file.inputs[@at].step
    and @suspect.source == @source.step
    and @suspect.is_within(file.steps)
    and depends_on(file.steps, @suspect.input, @suspect.source)
}

// Whether the derivation for `today` names just this source, and shows that it needs all of its
// lag.
spec fn Candidate.is_shown(self, file: Definitions, today: Int) -> Bool {
  Suspect { input, source, lag } = @suspect
  is_named_alone(file, input, source, today)
    and lag > 0
    and not exists_if_lagged(file.steps, source, lag - 1, input, today + file.horizon, today)
}

spec fn can_search(steps: [Step], suspects: [Suspect]) -> Bool {
  are_sound(steps) and every suspect in suspects {
    suspect.is_within(steps) and depends_on(steps, suspect.input, suspect.source)
  }
}

// Whether `twin` is a suspect as it stands in an outline.
spec fn stands_for(short: [Step], twin: Suspect, steps: [Step], suspect: Suspect) -> Bool {
  twin.lag == suspect.lag
    and outline.lag_alike(short, twin.source, twin.input, steps, suspect.source, suspect.input)
}

spec fn is_sole_cause(steps: [Step], suspect: Suspect, horizon: Int, days: [Day]) -> Bool {
  every today in days { suspect.is_sole_cause(steps, horizon, today) }
}

spec fn is_answer(found: Int?, steps: [Step], suspect: Suspect, horizon: Int, days: [Day]) -> Bool {
  lag = found else return not is_sole_cause(steps, suspect, horizon, days)
  is_sole_cause(steps, suspect, horizon, days)
    and route.is_smallest(steps, suspect, lag, horizon, days)
}

spec fn has_no_candidate(file: Definitions, input: Int, finding: Leak?) -> Bool {
  leak = finding else return true
  every source in file.columns { not is_named_alone(file, input, source.step, leak.worst_day) }
}

spec fn is_late_alone(trace: Trace, sources: [Column], source: Int, today: Int) -> Bool {
  every other in sources {
    trace.has_waited(other.step, today) == (other.step != source)
  }
}

proof fn drawing_is_depending(steps: [Step], id: Int, day: Int, source: Int, used: Int) {
  decreases max(id, 0)
  claim if draws_on(steps, id, day, source, used) { depends_on(steps, id, source) }

  if not 0 <= id < steps.size { return }
  prove every of in 0..id {
    every next in first_read(steps[id], day)..=last_read(steps[id], day) {
      if draws_on(steps, of, next, source, used) { depends_on(steps, of, source) }
    }
  } by {
    drawing_is_depending(steps, of, next, source, used)
  }
}

proof fn named_is_drawn_on(file: Definitions, input: Int, source: Int, today: Int) {
  claim if is_named(file, input, source, today) { depends_on(file.steps, input, source) }

  day = today + file.horizon
  prove every used: Day {
    if draws_on(file.steps, input, day, source, used) { depends_on(file.steps, input, source) }
  } by {
    drawing_is_depending(file.steps, input, day, source, used)
  }
}

proof fn lagged_figures_exist(
  steps: [Step],
  source: Int,
  lag: Int,
  id: Int,
  day: Int,
  used: Int,
  today: Int,
) {
  require draws_on(steps, id, day, source, used)
  decreases max(id, 0)
  claim if exists_if_lagged(steps, source, lag, id, day, today) {
    exists(steps, source, used - lag, today)
  }

  prove every of in 0..id {
    every next in first_read(steps[id], day)..=last_read(steps[id], day) {
      if draws_on(steps, of, next, source, used)
          and exists_if_lagged(steps, source, lag, of, next, today) {
        exists(steps, source, used - lag, today)
      }
    }
  } by {
    lagged_figures_exist(steps, source, lag, of, next, used, today)
  }
}

// The two things that `blame` and `route` work out: that nothing else is late, and that the newest
// figure that's read from the lagged source is published.
spec fn has_both_parts(
  steps: [Step],
  source: Int,
  lag: Int,
  id: Int,
  day: Int,
  today: Int,
) -> Bool {
  exists_without(steps, source, id, day, today)
    and if depends_on(steps, id, source) {
      exists(steps, source, route.newest_read(steps, source, id, day) - lag, today)
    }
}

proof fn parts_decide(steps: [Step], source: Int, lag: Int, id: Int, day: Int, today: Int) {
  require are_sound(steps) and 0 <= id < steps.size
  decreases id
  claim exists_if_lagged(steps, source, lag, id, day, today)
    == has_both_parts(steps, source, lag, id, day, today)

  if id == source { return }
  step = steps[id]
  newest = last_read(step, day)
  lagged.last_read_decides(steps, source, lag, id, day, today)
  match step {
    :constant | :source(_) => {}
    :window(of, _) | :months_ago(of, _) | :whole(of, _) | :to_date(of, _) => {
      parts_decide(steps, source, lag, of, newest, today)
    }
    :combine(left, right) => {
      parts_decide(steps, source, lag, left, day, today)
      parts_decide(steps, source, lag, right, day, today)
    }
  }
}

proof fn mends_by_parts(
  short: [Step],
  twin: Suspect,
  file: Definitions,
  candidate: Candidate,
  lag: i128,
  days: [Day],
) {
  spec suspect = candidate.suspect

  require candidate.is_within(file)
    and are_sound(short)
    and stands_for(short, twin, file.steps, suspect)
  require every day in days { Int.min_value() <= day <= Int.max_value() }

  claim mends(file, suspect.input, suspect.source, lag, days)
    == (is_sole_cause(short, twin, file.horizon, days)
      and every today in days { route.is_enough(short, twin, lag, file.horizon, today) })

  prove every today in days {
    exists_if_lagged(file.steps, suspect.source, lag, suspect.input, today + file.horizon, today)
      == (twin.is_sole_cause(short, file.horizon, today)
        and route.is_enough(short, twin, lag, file.horizon, today))
  } by {
    parts_decide(short, twin.source, lag, twin.input, today + file.horizon, today)
  }
}

// What's found in the outline is right for the file.
proof fn answer_is_right(
  found: Int?,
  short: [Step],
  twin: Suspect,
  file: Definitions,
  candidate: Candidate,
  finding: Leak?,
  days: [Day],
) {
  spec suspect = candidate.suspect

  require candidate.is_within(file)
    and are_sound(short)
    and stands_for(short, twin, file.steps, suspect)
  require every day in days { Int.min_value() <= day <= Int.max_value() }
  require finding is some(leak)
    and days.has(leak.worst_day)
    and candidate.is_shown(file, leak.worst_day)
  require is_answer(found, short, twin, file.horizon, days) and (found else 0) <= Int.max_value()

  claim is_right(
    found.map(lag => SourceLag { source: candidate.source, lag }),
    file,
    suspect.input,
    finding,
    days,
  )

  if found is some(lag) {
    mends_by_parts(short, twin, file, candidate, lag, days)
    mends_by_parts(short, twin, file, candidate, lag - 1, days)
  } else {
    prove every lag: Int { not mends(file, suspect.input, suspect.source, lag, days) } by {
      mends_by_parts(short, twin, file, candidate, lag, days)
    }
  }
}
