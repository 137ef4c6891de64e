// The steps that columns are built from: what each is made of, which days it reads and what it
// waits for. Only timing matters here, so an average and a sum over the same days are the same
// step.
part proofs/step

import ./calendar { Period, end_of, end_of_period, month_with, months_after, start_of_period }
import ./schedule { Schedule, falls_within }

// A position in a list of steps. A step only refers to steps that come before it.
pub type StepId = Int

// When a source's value for a day comes out. A periodic one is due `delay` days after its period's
// last day, or before it if that's negative, and comes out with the first release from then on.
pub type Publication =
  | periodic(Period, delay: Int, released: Schedule)
  | in_advance  // before any forecast is made

pub spec fn is_published(publication: Publication, day: Int, today: Int) -> Bool {
  match publication {
    :periodic(period, delay, released) =>
      falls_within(released, end_of_period(period, day) + delay, today)
    :in_advance => true
  }
}

// A run of days, including both ends.
pub data Span { first: Int, last: Int } where first <= last

pub type Step =
  | constant
  | source(Publication)
  | window(of: StepId, offsets: Span)  // The offsets are counted from the day of the value.
  | months_ago(of: StepId, months: Int)
  | whole(of: StepId, Period)
  | to_date(of: StepId, Period)
  | combine(left: StepId, right: StepId)

pub spec fn is_made_from(step: Step, ingredient: Int) -> Bool {
  match step {
    :constant | :source(_) => false
    :window(of, _) | :months_ago(of, _) | :whole(of, _) | :to_date(of, _) => ingredient == of
    :combine(left, right) => ingredient == left or ingredient == right
  }
}

pub spec fn is_made_before(step: Step, id: Int) -> Bool {
  match step {
    :constant | :source(_) => true
    :window(of, _) | :months_ago(of, _) | :whole(of, _) | :to_date(of, _) => 0 <= of < id
    :combine(left, right) => 0 <= left < id and 0 <= right < id
  }
}

// Whether each step refers only to steps that come before it, so that none is missing or circular.
pub spec fn are_sound(steps: [Step]) -> Bool {
  every id, step in steps { is_made_before(step, id) }
}

// The first and the last day of its ingredients that a step's value for `day` is worked out from.
pub spec fn first_read(step: Step, day: Int) -> Int {
  match step {
    :window(_, offsets) => day + offsets.first
    :months_ago(_, months) => months_after(day, -months)
    :whole(_, period) | :to_date(_, period) => start_of_period(period, day)
    :constant | :source(_) | :combine(_, _) => day
  }
}

pub spec fn last_read(step: Step, day: Int) -> Int {
  match step {
    :window(_, offsets) => day + offsets.last
    :months_ago(_, months) => months_after(day, -months)
    :whole(_, period) => end_of_period(period, day)
    :constant | :source(_) | :combine(_, _) | :to_date(_, _) => day
  }
}

// Whatever its ingredients do, a source waits to be published, and a monthly total for its month to
// close.
pub spec fn own_wait_is_over(step: Step, day: Int, today: Int) -> Bool {
  match step {
    :source(publication) => is_published(publication, day, today)
    :whole(_, :month) => end_of(month_with(day)) <= today
    else => true
  }
}

// Whether one step goes into another, through any number of steps between them.
pub spec fn depends_on(steps: [Step], id: Int, ingredient: Int) -> Bool {
  decreases max(id, 0)
  claim if result { 0 <= ingredient <= id < steps.size }

  if not 0 <= id < steps.size { return false }
  id == ingredient or any of in 0..id {
    is_made_from(steps[id], of) and depends_on(steps, of, ingredient)
  }
}

// Whether each step goes into any of the inputs.
pub fn used_by(steps: [Step], inputs: [StepId]) -> List<Bool> {
  proved require are_sound(steps)
  claim has_ingredients(result, steps, 0)
  claim every input in inputs { 0 <= input < steps.size and result[input] }
  claim every id in 0..steps.size {
    result[id] == any input in inputs { depends_on(steps, input, id) }
  } by {
    prove every input in inputs {
      if depends_on(steps, input, id) { result[id] }
    } by {
      has_deep_ingredients(result, steps, input, id)
    }
  }

  var is_used = List.filled(steps.size, false)
  for input in inputs { is_used[input] = true }
  for id, step in reverse steps {
    invariant every used in 0..steps.size {
      if is_used[used] {
        any input in inputs { depends_on(steps, input, used) }
      }
    }

    if not is_used[id] { continue }
    prove every input in inputs {
      every of in 0..id {
        if depends_on(steps, input, id) and is_made_from(step, of) { depends_on(steps, input, of) }
      }
    } by {
      depends_through(steps, input, id, of)
    }

    match step {
      :constant | :source(_) => {}
      :window(of, _) | :months_ago(of, _) | :whole(of, _) | :to_date(of, _) => is_used[of] = true
      :combine(left, right) => {
        is_used[left] = true
        is_used[right] = true
      }
    }
  }

  is_used
}
