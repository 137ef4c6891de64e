// Finds the leaks that can be removed by lagging just one of an input's sources.
part proofs/source_lags

import ./blame { Suspect, exists_without }
import ./calendar { Day }
import ./definitions { Column, Definitions }
import ./ingredients { Trace, draws_on }
import ./lagged { exists_if_lagged }
import ./leaks { Leak }
import ./outline
import ./route
import ./step {
  Step, StepId, are_sound, depends_on, first_read, last_read, older_needs_less, own_wait_is_over,
  used_by,
}
import ./timing { exists }

pub data SourceLag { source: Column, lag: Int }

spec fn mends(file: Definitions, input: Int, source: Int, lag: Int, days: [Day]) -> Bool {
  every today in days {
    exists_if_lagged(file.steps, source, lag, input, today + file.horizon, today)
  }
}

spec fn is_source(file: Definitions, id: Int) -> Bool { file.steps.get(id) is some(:source(_)) }

// Whether this is a source that an input's derivation for `today` names.
spec fn is_named(file: Definitions, input: Int, source: Int, today: Int) -> Bool {
  is_source(file, source) and any used: Day {
    draws_on(file.steps, input, today + file.horizon, source, used)
      and not exists(file.steps, source, used, today)
  }
}

// Whether the derivation names just this source, and the input draws on others too.
spec fn is_named_alone(file: Definitions, input: Int, source: Int, today: Int) -> Bool {
  is_named(file, input, source, today)
    and every other in file.columns {
      if is_named(file, input, other.step, today) { other.step == source }
    }
    and any other in file.columns {
      other.step != source
        and is_source(file, other.step)
        and depends_on(file.steps, input, other.step)
    }
}

pub spec fn is_right(
  found: SourceLag?,
  file: Definitions,
  input: Int,
  finding: Leak?,
  days: [Day],
) -> Bool {
  opaque

  leak = finding else return found is none
  match found {
    some(SourceLag { source, lag }) => file.columns.has(source)
      and is_named_alone(file, input, source.step, leak.worst_day)
      and lag > 0
      and mends(file, input, source.step, lag, days)
      and not mends(file, input, source.step, lag - 1, days)
    none => every source in file.columns {
      if is_named_alone(file, input, source.step, leak.worst_day) {
        every lag: Int { not mends(file, input, source.step, lag, days) }
      }
    }
  }
}

// A suggestion never names a source that's known in advance, or one that the input doesn't draw on.
pub proof fn no_wrong_source(
  found: SourceLag,
  file: Definitions,
  input: Int,
  finding: Leak?,
  days: [Day],
) {
  require is_right(found, file, input, finding, days)
  claim file.steps[found.source.step] is :source(publication) and publication is not :in_advance
  claim depends_on(file.steps, input, found.source.step)

  if finding is some(leak) {
    named_is_drawn_on(file, input, found.source.step, leak.worst_day)
  }
}

// For each input, the smallest lag of its one late source that removes its leak on all of the
// forecast days, or none if there's no such lag to suggest.
pub fn find(file: Definitions, findings: [Leak?], days: [Day]) -> List<SourceLag?> {
  proved require findings.size == file.inputs.size
  proved require every finding in findings {
    if finding is some(leak) { days.has(leak.worst_day) }
  }

  claim result.size == file.inputs.size
  claim every at, input in file.inputs {
    is_right(result[at], file, input.step, findings[at], days)
  }

  // A derivation is for one day. Other days can have other causes, or need a longer lag.
  candidates = candidates_in(file, findings)
  (steps, suspects) = outlined(file.steps, candidates.map(candidate => candidate.suspect))
  lags = smallest_lags(steps, suspects, file.horizon, days)

  var found = List<SourceLag?>.filled(file.inputs.size, none)
  for done, candidate in candidates {
    invariant found.size == file.inputs.size and every at, input in file.inputs {
      is_right(found[at], file, input.step, findings[at], days)
        or any later in done..candidates.size { candidates[later].at == at }
    }

    proof answer_is_right(
      lags[done],
      steps,
      suspects[done],
      file,
      candidate,
      findings[candidate.at],
      days,
    )
    found[candidate.at] = lags[done].map(lag => SourceLag { source: candidate.source, lag })
  }

  found
}

// An input whose derivation names just one of its several sources. `at` is its position among the
// file's inputs.
data Candidate { at: Int, source: Column, suspect: Suspect }

fn candidates_in(file: Definitions, findings: [Leak?]) -> List<Candidate> {
  proved require findings.size == file.inputs.size
  claim every candidate in result {
    candidate.is_within(file)
      and findings[candidate.at] is some(leak)
      and candidate.is_shown(file, leak.worst_day)
  }

  claim every at, input in file.inputs {
    has_no_candidate(file, input.step, findings[at])
      or any candidate in result { candidate.at == at }
  }

  sources = file.sources()
  var candidates = List<Candidate>()
  for at, finding in findings {
    invariant every done in 0..at {
      has_no_candidate(file, file.inputs[done].step, findings[done])
        or any candidate in candidates { candidate.at == done }
    }

    leak = finding else continue
    candidates.push(candidate_for(file, sources, at, leak.worst_day) else continue)
  }

  candidates
}

fn candidate_for(file: Definitions, sources: [Column], at: Int, today: Day) -> Candidate? {
  proved require every source in sources {
    file.columns.has(source) and is_source(file, source.step)
  }

  proved require every column in file.columns {
    if is_source(file, column.step) { sources.has(column) }
  }

  claim if result is some(candidate) {
    candidate.at == at and candidate.is_within(file) and candidate.is_shown(file, today)
  }

  claim if result is none {
    every column in file.columns {
      not is_named_alone(file, file.inputs[at].step, column.step, today)
    }
  }

  input = file.inputs[at]
  is_used = used_by(file.steps, [input.step])
  drawn_on = sources.filter(source => is_used[source.step])
  prove every column in file.columns {
    if is_named(file, input.step, column.step, today) { drawn_on.has(column) }
  } by {
    named_is_drawn_on(file, input.step, column.step, today)
  }

  prove every source in drawn_on {
    file.columns.has(source)
      and is_source(file, source.step)
      and depends_on(file.steps, input.step, source.step)
  }

  if drawn_on.all(source => source.step == drawn_on[0].step) { return none }

  trace = file.trace(input, today)
  prove every source in drawn_on {
    is_named(file, input.step, source.step, today) != trace.has_waited(source.step, today)
  }

  prove every column in file.columns {
    if is_named_alone(file, input.step, column.step, today) {
      drawn_on.has(column) and is_late_alone(trace, drawn_on, column.step, today)
    }
  }

  source = try only_late(trace, drawn_on, today)
  prove any other in drawn_on { other.step != source.step }
  lag = lag_on(trace, source.step, today)
  Candidate { at, source, suspect: Suspect { input: input.step, source: source.step, lag } }
}

fn only_late(trace: Trace, sources: [Column], today: Day) -> Column? {
  claim match result {
    some(source) => sources.has(source) and is_late_alone(trace, sources, source.step, today)
    none => every source in sources { not is_late_alone(trace, sources, source.step, today) }
  }

  late = sources.filter(source => trace.is_waiting(source.step, today))
  source = try late.first()
  if late.all(other => other.step == source.step) { source } else { none }
}

// The lag that a source needs on this one day.
fn lag_on(trace: Trace, source: StepId, today: Day) -> Int {
  claim result > 0 or trace.has_waited(source, today)
  claim not exists_if_lagged(trace.steps, source, result - 1, trace.id, trace.day, today)

  newest = trace.newest(source) else panic("a late source is drawn on")
  published = timing.last_published(trace.steps[source], today)
  lag = newest - published
  proof lagged_figures_exist(trace.steps, source, lag - 1, trace.id, trace.day, newest, today)
  prove every used: Day {
    if used <= published { own_wait_is_over(trace.steps[source], used, today) }
  } by {
    older_needs_less(trace.steps[source], used, published, today)
  }

  lag
}

// An outline of the steps that the suspects need, and the suspects as they stand in it.
fn outlined(steps: [Step], suspects: [Suspect]) -> (List<Step>, List<Suspect>) {
  proved require can_search(steps, suspects)
  claim can_search(result.0, result.1) and result.1.size == suspects.size
  claim every at, suspect in suspects { stands_for(result.0, result.1[at], steps, suspect) }

  wanted = suspects.map(suspect => suspect.input) + suspects.map(suspect => suspect.source)
  short = outline.of(steps, wanted)
  var moved = List<Suspect>()
  for at, suspect in suspects {
    invariant moved.size == at
      and every done in 0..at { stands_for(short.steps, moved[done], steps, suspects[done]) }

    (input, source) = (short.place_of(suspect.input), short.place_of(suspect.source))
    moved.push(Suspect { input, source, lag: suspect.lag })
  }

  (short.steps, moved)
}

// The smallest lag of each suspect's source that mends its input, or none if no lag does.
fn smallest_lags(steps: [Step], suspects: [Suspect], horizon: Size, days: [Day]) -> List<Int?> {
  proved require can_search(steps, suspects)
  claim result.size == suspects.size
  claim every at, suspect in suspects { is_answer(result[at], steps, suspect, horizon, days) }

  is_sole = blame.are_sole_causes(steps, suspects, horizon, days)
  var mendable = List<Int>()
  for at in 0..suspects.size {
    invariant every done in 0..at {
      if is_sole[done] { mendable.has(done) }
    }

    invariant every done in mendable { 0 <= done < at and is_sole[done] }

    if is_sole[at] { mendable.push(at) }
  }

  lags = route.smallest_lags(steps, mendable.map(at => suspects[at]), horizon, days)
  var found = List<Int?>.filled(suspects.size, none)
  for done, at in mendable {
    invariant found.size == suspects.size and every other, suspect in suspects {
      is_answer(found[other], steps, suspect, horizon, days)
        or any later in done..mendable.size { mendable[later] == other }
    }

    found[at] = lags[done]
  }

  found
}
