// Finds out whether one source is all that ever makes an input late. If it isn't, then no lag of
// that source can remove the leak.
part proofs/blame

import ./calendar { Day }
import ./step {
  Step, StepId, are_sound, is_made_before, is_made_from, last_read, older_needs_less,
  own_wait_is_over,
}
import ./timing { Known, includes }

// A source that may be what makes an input late.
pub data Suspect { input: StepId, source: StepId }

pub spec fn Suspect.is_within(self, steps: [Step]) -> Bool {
  0 <= @input < steps.size and 0 <= @source < steps.size and steps[@source] is :source(_)
}

// Whether a step's value for `day` would exist on `today` if `source` were known in advance.
pub spec fn exists_without(steps: [Step], source: Int, id: Int, day: Int, today: Int) -> Bool {
  decreases max(id, 0)

  if not 0 <= id < steps.size { return false }
  id == source
    or (own_wait_is_over(steps[id], day, today) and every of in 0..id {
      if is_made_from(steps[id], of) {
        exists_without(steps, source, of, last_read(steps[id], day), today)
      }
    })
}

pub spec fn Suspect.is_sole_cause(self, steps: [Step], horizon: Int, today: Int) -> Bool {
  exists_without(steps, @source, @input, today + horizon, today)
}

// Whether each input would be in time for all of the forecasts, if it weren't for its source. This
// goes over every step for each day, so give it an outline.
pub fn are_sole_causes(
  steps: [Step],
  suspects: [Suspect],
  horizon: Size,
  days: [Day],
) -> List<Bool> {
  proved require are_sound(steps) and every suspect in suspects { suspect.is_within(steps) }
  claim result.size == suspects.size
  claim every at, suspect in suspects {
    result[at] == every today in days { suspect.is_sole_cause(steps, horizon, today) }
  }

  var is_sole = List.filled(suspects.size, true)
  var done = 0
  while done < days.size {
    invariant 0 <= done <= days.size and holds_so_far(is_sole, steps, suspects, horizon, days, done)

    today = days[done]
    blame = blame_on(steps, today)
    var last_served = Int.max_value()
    for at, suspect in suspects {
      invariant every other in 0..at {
        every later in today..=last_served {
          if is_sole[other] { suspects[other].is_sole_cause(steps, horizon, later) }
        }
      }

      if not is_sole[at] { continue }
      proof blame_decides(blame, steps, suspect, horizon, today)
      :through(newest) = blame.known_without(suspect.input, suspect.source) else continue
      if newest - horizon < today {
        is_sole[at] = false
      } else {
        last_served = min(last_served, newest - horizon)
      }
    }

    // What's known today may already be enough for the next forecasts.
    while done < days.size and today <= days[done] <= last_served { done += 1 }
  }

  is_sole
}

// What holds each step back on one day. Only its slowest source can make a step later than it would
// otherwise be, so one pass over the steps answers for all of the sources.
type Blame { known: List<Known>, slowest: List<StepId>, without_slowest: List<Known> }

fn Blame.known_without(self, id: StepId, source: StepId) -> Known {
  if source == @slowest[id] { @without_slowest[id] } else { @known[id] }
}

fn blame_on(steps: [Step], today: Day) -> Blame {
  proved require are_sound(steps)
  claim result.is_done_before(steps.size, steps, today)

  var blame = Blame {
    known: List.filled(steps.size, :every_day),
    slowest: List.filled(steps.size, 0),
    without_slowest: List.filled(steps.size, :every_day),
  }

  for id, step in steps { blame.work_out(id, step, today) }
  blame
}

fn Blame.work_out(edit self, id: StepId, step: Step, today: Day) {
  proved require @has(id) and is_made_before(step, id)
  claim @is_worked_out(id, step, today) and @keeps(old self, id)

  known = timing.known_of(step, @known, today)
  (slowest, without_slowest) = match step {
    :constant | :source(_) => (id, Known.every_day)
    :window(of, _) | :months_ago(of, _) | :whole(of, _) | :to_date(of, _) => {
      is_same = @without_slowest[of] == @known[of]
      (@slowest[of], if is_same { known } else { timing.known_of(step, @without_slowest, today) })
    }
    :combine(left, right) => {
      source = @slowest[if is_behind(@known[left], @known[right]) { left } else { right }]
      (a, b) = (@known_without(left, source), @known_without(right, source))
      (source, if is_behind(a, b) { a } else { b })
    }
  }

  @known[id] = known
  @slowest[id] = slowest
  @without_slowest[id] = without_slowest
}

fn is_behind(known: Known, other: Known) -> Bool {
  :through(newest) = known else return false
  :through(other_newest) = other else return true
  newest < other_newest
}
