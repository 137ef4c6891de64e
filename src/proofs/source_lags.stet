part of source_lags

// Whether `found` is the one source that the derivation for `today` names, with a lag that this day
// needs all of.
spec fn is_right_for_day(found: SourceLag?, file: Definitions, input: Int, today: Int) -> Bool {
  match found {
    some(SourceLag { source, lag }) => file.columns.has(source)
      and is_named_alone(file, input, source.step, today)
      and depends_on(file.steps, input, source.step)
      and lag > 0
      and not exists_if_lagged(file.steps, source.step, lag - 1, input, today + file.horizon, today)
    none => every source in file.columns { not is_named_alone(file, input, source.step, today) }
  }
}

spec fn are_all_sources(sources: [Column], file: Definitions) -> Bool {
  every source in sources { file.columns.has(source) and is_source(file, source.step) }
    and every column in file.columns {
      if is_source(file, column.step) { sources.has(column) }
    }
}

spec fn are_drawn_on(sources: [Column], file: Definitions, input: Int) -> Bool {
  every source in sources {
    file.columns.has(source)
      and is_source(file, source.step)
      and depends_on(file.steps, input, source.step)
  }
    and every column in file.columns {
      if is_source(file, column.step) and depends_on(file.steps, input, column.step) {
        sources.has(column)
      }
    }
}

// Whether an input's worst day has been looked at, and any source that it names is to be searched.
spec fn is_started(
  found: SourceLag?,
  starting_lags: Map<Suspect, Int>,
  file: Definitions,
  input: Column,
  finding: Leak?,
) -> Bool {
  leak = finding else return found is none
  is_right_for_day(found, file, input.step, leak.worst_day)
    and if found is some(one_day) { starting_lags.has(suspect_of(input, one_day.source)) }
}

spec fn is_late_alone(trace: Trace, sources: [Column], source: Int, today: Int) -> Bool {
  every other in sources {
    trace.has_waited(other.step, today) == (other.step != source)
  }
}

proof fn drawing_is_depending(steps: [Step], id: Int, day: Int, source: Int, used: Int) {
  decreases max(id, 0)
  claim if draws_on(steps, id, day, source, used) { depends_on(steps, id, source) }

  if not 0 <= id < steps.size { return }
  prove every of in 0..id {
    every next in first_read(steps[id], day)..=last_read(steps[id], day) {
      if draws_on(steps, of, next, source, used) { depends_on(steps, of, source) }
    }
  } by {
    drawing_is_depending(steps, of, next, source, used)
  }
}

proof fn named_is_drawn_on(file: Definitions, input: Int, source: Int, today: Int) {
  claim if is_named(file, input, source, today) { depends_on(file.steps, input, source) }

  day = today + file.horizon
  prove every used: Day {
    if draws_on(file.steps, input, day, source, used) { depends_on(file.steps, input, source) }
  } by {
    drawing_is_depending(file.steps, input, day, source, used)
  }
}

// A derivation names just the sources that its trace is waiting for.
proof fn named_are_late(file: Definitions, trace: Trace, drawn_on: [Column], today: Int) {
  require trace.steps == file.steps and trace.day == today + file.horizon
  require are_drawn_on(drawn_on, file, trace.id)
  claim every column in file.columns {
    is_named_alone(file, trace.id, column.step, today)
      == (drawn_on.has(column)
        and is_late_alone(trace, drawn_on, column.step, today)
        and any other in drawn_on { other.step != column.step })
  }

  prove every column in file.columns {
    if is_named(file, trace.id, column.step, today) { drawn_on.has(column) }
  } by {
    named_is_drawn_on(file, trace.id, column.step, today)
  }

  prove every source in drawn_on {
    is_named(file, trace.id, source.step, today) != trace.has_waited(source.step, today)
  }
}

proof fn lagged_figures_exist(
  steps: [Step],
  source: Int,
  lag: Int,
  id: Int,
  day: Int,
  used: Int,
  today: Int,
) {
  require draws_on(steps, id, day, source, used)
  decreases max(id, 0)
  claim if exists_if_lagged(steps, source, lag, id, day, today) {
    exists(steps, source, used - lag, today)
  }

  prove every of in 0..id {
    every next in first_read(steps[id], day)..=last_read(steps[id], day) {
      if draws_on(steps, of, next, source, used)
          and exists_if_lagged(steps, source, lag, of, next, today) {
        exists(steps, source, used - lag, today)
      }
    }
  } by {
    lagged_figures_exist(steps, source, lag, of, next, used, today)
  }
}
