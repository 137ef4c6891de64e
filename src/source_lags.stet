// Finds the leaks that can be removed by lagging just one of an input's sources.
import ./blame { Suspect }
import ./calendar { Day }
import ./definitions { Column, Definitions }
import ./leaks { Leak }
import ./route
import ./timing

pub data SourceLag { source: Column, lag: Int }

// For each input, the smallest lag of its one late source that removes its leak on all of the
// forecast days, or none if there's no such lag to suggest.
pub fn find(file: Definitions, findings: [Leak?], days: [Day]) -> List<SourceLag?> {
  // A derivation is for one day. Other days can have other causes, or need a longer lag.
  candidates = with_no_other_cause(file, candidates_in(file, findings), days)
  suspects = candidates.map(candidate => candidate.suspect)
  lags = route.smallest_lags(file.steps, suspects, file.horizon, days)

  var found = List<SourceLag?>.filled(file.inputs.size, none)
  for done, candidate in candidates {
    found[candidate.at] = SourceLag { source: candidate.source, lag: lags[done] }
  }

  found
}

// An input whose derivation names just one of its several sources. `at` is its position among the
// file's inputs.
data Candidate { at: Int, source: Column, suspect: Suspect }

fn candidates_in(file: Definitions, findings: [Leak?]) -> List<Candidate> {
  sources = file.sources()
  var candidates = List<Candidate>()
  for at, finding in findings {
    leak = finding else continue
    candidates.push(candidate_for(file, sources, at, leak.worst_day) else continue)
  }

  candidates
}

fn candidate_for(file: Definitions, sources: [Column], at: Int, today: Day) -> Candidate? {
  input = file.inputs[at]
  is_used = timing.used_by(file.steps, [input.step])
  drawn_on = sources.filter(source => is_used[source.step])
  if drawn_on.all(source => source.step == drawn_on[0].step) { return none }

  trace = file.trace(input, today)
  late = drawn_on.filter(source => trace.waits_for(source.step) is some(day) and day > today)
  source = try late.first()
  if late.any(other => other.step != source.step) { return none }

  newest = trace.newest(source.step) else panic("a late source is drawn on")
  lag = newest - route.last_published(file.steps[source.step], today)
  Candidate { at, source, suspect: Suspect { input: input.step, source: source.step, lag } }
}

fn with_no_other_cause(file: Definitions, candidates: [Candidate], days: [Day]) -> List<Candidate> {
  suspects = candidates.map(candidate => candidate.suspect)
  is_sole = blame.are_sole_causes(file.steps, suspects, file.horizon, days)
  var kept = List<Candidate>()
  for at, candidate in candidates {
    if is_sole[at] { kept.push(candidate) }
  }

  kept
}
