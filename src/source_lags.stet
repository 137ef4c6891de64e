// Finds the leaks that can be removed by lagging just one of an input's sources.
import ./blame { Suspect }
import ./calendar { Day }
import ./definitions { Column, Definitions }
import ./leaks { Leak }
import ./route { Need }
import ./timing { StepId }

pub data SourceLag { source: Column, lag: Int }

// An input whose derivation names one of its several sources, and the lag that this needs on the
// derivation's day. `at` is its position among the file's inputs.
data Candidate { at: Int, input: StepId, source: StepId, lag: Int }

// For each input, the smallest lag of its one late source that removes its leak on all of the
// forecast days, or none if there's no such lag to suggest.
pub fn find(file: Definitions, findings: [Leak?], days: [Day]) -> List<SourceLag?> {
  candidates = mendable(file, candidates_in(file, findings), days)
  var found = List<SourceLag?>.filled(file.inputs.size, none)
  for source in file.sources() {
    group = candidates.filter(candidate => candidate.source == source.step)
    if group.is_empty() { continue }
    needs = group.map(candidate => Need { input: candidate.input, lag: candidate.lag })
    lags = route.smallest_lags(file.steps, source.step, needs, file.horizon, days)
    for at, candidate in group { found[candidate.at] = SourceLag { source, lag: lags[at] } }
  }

  found
}

fn candidates_in(file: Definitions, findings: [Leak?]) -> List<Candidate> {
  sources = file.sources()
  var candidates = List<Candidate>()
  if sources.size < 2 { return candidates }
  for at, finding in findings {
    leak = finding else continue
    candidates.push(candidate_for(file, sources, at, leak.worst_day) else continue)
  }

  candidates
}

fn candidate_for(file: Definitions, sources: [Column], at: Int, today: Day) -> Candidate? {
  trace = file.trace(file.inputs[at], today)
  drawn_on = sources.filter_map(
    source => if source.step <= trace.id and trace.newest(source.step) is not none {
      some(source.step)
    } else {
      none
    }
  )
  late = drawn_on.filter(source => trace.waits_for(source) is some(day) and day > today)
  [only] = late else return none
  if drawn_on.size == 1 { return none }

  newest = trace.newest(only) else panic("it's drawn on")
  lag = newest - route.last_published(file.steps[only], today)
  Candidate { at, input: trace.id, source: only, lag }
}

// A derivation is for one day, so it may not show all that makes its input late.
fn mendable(file: Definitions, candidates: [Candidate], days: [Day]) -> List<Candidate> {
  suspects =
    candidates.map(candidate => Suspect { input: candidate.input, source: candidate.source })
  is_sole = blame.are_sole_causes(file.steps, suspects, file.horizon, days)
  var kept = List<Candidate>()
  for at, candidate in candidates {
    if is_sole[at] { kept.push(candidate) }
  }

  kept
}
