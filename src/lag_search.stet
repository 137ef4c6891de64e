// Searches all of the forecast days for the lag that a source needs. A lag mends an input if
// nothing else is ever late, which `blame` finds out, and if it's long enough. `route` works out
// how long that is.
part proofs/lag_search

import ./blame { Suspect, exists_without }
import ./calendar { Day }
import ./lagged { exists_if_lagged }
import ./outline { Outline }
import ./route
import ./step { Step, are_sound, depends_on, last_read }
import ./timing { exists }

pub spec fn is_mended(
  steps: [Step],
  suspect: Suspect,
  lag: Int,
  horizon: Int,
  days: [Day],
) -> Bool {
  lagged.mends(steps, suspect.source, lag, suspect.input, horizon, days)
}

// Whether `found` is the smallest lag that mends the input, or none because no lag does.
pub spec fn is_answer(
  found: Int?,
  steps: [Step],
  suspect: Suspect,
  horizon: Int,
  days: [Day],
) -> Bool {
  match found {
    some(lag) => lag > 0
      and is_mended(steps, suspect, lag, horizon, days)
      and not is_mended(steps, suspect, lag - 1, horizon, days)
    none => every lag: Int { not is_mended(steps, suspect, lag, horizon, days) }
  }
}

pub spec fn can_start_from(
  steps: [Step],
  suspect: Suspect,
  lag: Int,
  horizon: Int,
  days: [Day],
) -> Bool {
  suspect.is_within(steps)
    and depends_on(steps, suspect.input, suspect.source)
    and lag > 0
    and not is_mended(steps, suspect, lag - 1, horizon, days)
}

// The smallest lag of each suspect's source that mends its input, or none if no lag does. The
// search goes up a day at a time, so it starts from a lag that each suspect is already known to
// need.
pub fn smallest_lags(
  steps: [Step],
  starting_lags: Map<Suspect, Int>,
  horizon: Size,
  days: [Day],
) -> Map<Suspect, Int?> {
  proved require are_sound(steps)
  proved require every suspect, lag in starting_lags {
    can_start_from(steps, suspect, lag, horizon, days)
  }

  claim every suspect, _ in starting_lags {
    result.get(suspect) is some(found) and is_answer(found, steps, suspect, horizon, days)
  }

  suspects = starting_lags.keys()
  short = outline_for(steps, suspects)
  twins = suspects.map(suspect => twin_in(short, suspect))
  is_sole = blame.are_sole_causes(short.steps, twins, horizon, days)

  var lags = Map<Suspect, Int>()
  for at, suspect in suspects {
    invariant every twin, lag in lags { can_raise(short.steps, twin, lag, horizon, days) }
    invariant every done in 0..at {
      if is_sole[done] { lags.has(twins[done]) }
    }

    proof mends_by_parts(
      short.steps,
      twins[at],
      steps,
      suspect,
      starting_lags[suspect] - 1,
      horizon,
      days,
    )
    if is_sole[at] { lags[twins[at]] = starting_lags[suspect] }
  }

  route.raise_lags(short.steps, edit lags, horizon, days)
  prove every at, suspect in suspects {
    is_answer(lags.get(twins[at]), steps, suspect, horizon, days)
  } by {
    answer_is_right(lags.get(twins[at]), short.steps, twins[at], steps, suspect, horizon, days)
  }

  Map.of(suspects, suspect => (suspect, lags.get(twin_in(short, suspect))))
}

fn outline_for(steps: [Step], suspects: [Suspect]) -> Outline {
  proved require are_sound(steps) and every suspect in suspects { suspect.is_within(steps) }
  claim are_sound(result.steps)
  claim every suspect in suspects {
    result.places.has(suspect.input)
      and result.places.has(suspect.source)
      and is_twin(result.steps, twin_in(result, suspect), steps, suspect)
  }

  outline.of(
    steps,
    suspects.map(suspect => suspect.input) + suspects.map(suspect => suspect.source),
  )
}

// A suspect as it stands in an outline. Suspects with the same twin share one search.
fn twin_in(short: Outline, suspect: Suspect) -> Suspect {
  Suspect { input: short.place_of(suspect.input), source: short.place_of(suspect.source) }
}
