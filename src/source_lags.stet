// Finds the leaks that can be removed by lagging just one of an input's sources.
part proofs/source_lags

import ./blame { Suspect }
import ./calendar { Day }
import ./definitions { Column, Definitions }
import ./ingredients { Trace, draws_on }
import ./lag_search
import ./lagged { exists_if_lagged, mends }
import ./leaks { Leak }
import ./step {
  Step, StepId, depends_on, first_read, last_read, older_needs_less, own_wait_is_over, used_by,
}
import ./timing { exists }

pub data SourceLag { source: Column, lag: Int }

spec fn is_source(file: Definitions, id: Int) -> Bool { file.steps.get(id) is some(:source(_)) }

// Whether this is a source that an input's derivation for `today` names.
spec fn is_named(file: Definitions, input: Int, source: Int, today: Int) -> Bool {
  is_source(file, source) and any used: Day {
    draws_on(file.steps, input, today + file.horizon, source, used)
      and not exists(file.steps, source, used, today)
  }
}

// Whether the derivation names just this source, and the input draws on others too.
spec fn is_named_alone(file: Definitions, input: Int, source: Int, today: Int) -> Bool {
  is_named(file, input, source, today)
    and every other in file.columns {
      if is_named(file, input, other.step, today) { other.step == source }
    }
    and any other in file.columns {
      other.step != source
        and is_source(file, other.step)
        and depends_on(file.steps, input, other.step)
    }
}

pub spec fn is_right(
  found: SourceLag?,
  file: Definitions,
  input: Int,
  finding: Leak?,
  days: [Day],
) -> Bool {
  opaque

  leak = finding else return found is none
  match found {
    some(SourceLag { source, lag }) => file.columns.has(source)
      and is_named_alone(file, input, source.step, leak.worst_day)
      and lag > 0
      and mends(file.steps, source.step, lag, input, file.horizon, days)
      and not mends(file.steps, source.step, lag - 1, input, file.horizon, days)
    none => every source in file.columns {
      if is_named_alone(file, input, source.step, leak.worst_day) {
        every lag: Int {
          not mends(file.steps, source.step, lag, input, file.horizon, days)
        }
      }
    }
  }
}

// A suggestion never names a source that's known in advance, or one that the input doesn't draw on.
pub proof fn no_wrong_source(
  found: SourceLag,
  file: Definitions,
  input: Int,
  finding: Leak?,
  days: [Day],
) {
  require is_right(found, file, input, finding, days)
  claim file.steps[found.source.step] is :source(publication) and publication is not :in_advance
  claim depends_on(file.steps, input, found.source.step)

  if finding is some(leak) {
    named_is_drawn_on(file, input, found.source.step, leak.worst_day)
  }
}

// For each input, the smallest lag of its one late source that removes its leak on all of the
// forecast days, or none if there's no such lag to suggest.
pub fn find(file: Definitions, findings: [Leak?], days: [Day]) -> List<SourceLag?> {
  proved require findings.size == file.inputs.size
  proved require every finding in findings {
    if finding is some(leak) { days.has(leak.worst_day) }
  }

  claim result.size == file.inputs.size
  claim every at, input in file.inputs {
    is_right(result[at], file, input.step, findings[at], days)
  }

  // Each leak's derivation says which source to lag, and how far on its worst day.
  sources = file.sources()
  var on_worst_day = List<SourceLag?>(), starting_lags = Map<Suspect, Int>()
  for at, input in file.inputs {
    invariant on_worst_day.size == at and every done in 0..at {
      is_started(on_worst_day[done], starting_lags, file, file.inputs[done], findings[done])
    }

    invariant every suspect, lag in starting_lags {
      lag_search.can_start_from(file.steps, suspect, lag, file.horizon, days)
    }

    one_day = if findings[at] is some(leak) {
      for_one_day(file, sources, input, leak.worst_day)
    } else {
      none
    }

    if one_day is some(SourceLag { source, lag }) { starting_lags[suspect_of(input, source)] = lag }
    on_worst_day.push(one_day)
  }

  // Other days can have other causes, or need a longer lag.
  lags = lag_search.smallest_lags(file.steps, starting_lags, file.horizon, days)
  var found = List<SourceLag?>()
  for at, input in file.inputs {
    invariant found.size == at and every done in 0..at {
      is_right(found[done], file, file.inputs[done].step, findings[done], days)
    }

    found.push(match on_worst_day[at] {
      some(SourceLag { source, .. }) =>
        lags[suspect_of(input, source)].map(lag => SourceLag { source, lag })
      none => none
    })
  }

  found
}

fn suspect_of(input: Column, source: Column) -> Suspect {
  Suspect { input: input.step, source: source.step }
}

// The lag that one forecast day needs, if just one of the input's several sources is late that day.
fn for_one_day(file: Definitions, sources: [Column], input: Column, today: Day) -> SourceLag? {
  proved require are_all_sources(sources, file)
  claim is_right_for_day(result, file, input.step, today)

  drawn_on = sources_of(file, sources, input)
  if drawn_on.all(source => source.step == drawn_on[0].step) { return none }

  trace = file.trace(input, today)
  proof named_are_late(file, trace, drawn_on, today)
  source = try only_late(trace, drawn_on, today)
  SourceLag { source, lag: lag_on(trace, source.step, today) }
}

// Those of the file's sources that go into an input.
fn sources_of(file: Definitions, sources: [Column], input: Column) -> List<Column> {
  proved require are_all_sources(sources, file)
  claim are_drawn_on(result, file, input.step)

  is_used = used_by(file.steps, [input.step])
  sources.filter(source => is_used[source.step])
}

fn only_late(trace: Trace, sources: [Column], today: Day) -> Column? {
  claim match result {
    some(source) => sources.has(source) and is_late_alone(trace, sources, source.step, today)
    none => every source in sources { not is_late_alone(trace, sources, source.step, today) }
  }

  late = sources.filter(source => trace.is_waiting(source.step, today))
  source = try late.first()
  if late.all(other => other.step == source.step) { source } else { none }
}

// The lag that a source needs on this one day.
fn lag_on(trace: Trace, source: StepId, today: Day) -> Int {
  claim result > 0 or trace.has_waited(source, today)
  claim not exists_if_lagged(trace.steps, source, result - 1, trace.id, trace.day, today)

  newest = trace.newest(source) else panic("a late source is drawn on")
  published = timing.last_published(trace.steps[source], today)
  lag = newest - published
  proof lagged_figures_exist(trace.steps, source, lag - 1, trace.id, trace.day, newest, today)
  prove every used: Day {
    if used <= published { own_wait_is_over(trace.steps[source], used, today) }
  } by {
    older_needs_less(trace.steps[source], used, published, today)
  }

  lag
}
