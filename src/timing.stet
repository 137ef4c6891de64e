// When values exist. Every step has a value for each day.
part proofs/timing

import ./calendar { Day, Period, end_of, end_of_period, month_with, months_after, start_of_period }
import ./schedule
import ./step { Publication, Step, is_made_from, is_published }

// The spec's rules: whether a step's value for `day` exists on `today`. A derived value exists when
// every one of its ingredients does.
pub spec fn exists(steps: [Step], id: Int, day: Int, today: Int) -> Bool {
  decreases max(id, 0)

  if not 0 <= id < steps.size { return false }
  match steps[id] {
    :constant => true
    :source(publication) => is_published(publication, day, today)
    :window(of, offsets) => 0 <= of < id
      and every used in day + offsets.first..=day + offsets.last { exists(steps, of, used, today) }
    :months_ago(of, months) => 0 <= of < id and exists(steps, of, months_after(day, -months), today)
    // A month's total waits for the month to close, but a week's waits only for its ingredients.
    :whole(of, period) => 0 <= of < id
      and (period is not :month or end_of(month_with(day)) <= today)
      and every used in start_of_period(period, day)..=end_of_period(period, day) {
        exists(steps, of, used, today)
      }
    :to_date(of, period) => 0 <= of < id
      and every used in start_of_period(period, day)..=day { exists(steps, of, used, today) }
    :combine(left, right) => 0 <= left < id
      and 0 <= right < id
      and exists(steps, left, day, today)
      and exists(steps, right, day, today)
  }
}

// The days for which a step has a value. Older values never come out after newer ones, so one day
// describes them all.
pub type Known = through(Day) | every_day

pub spec fn includes(known: Known, day: Int) -> Bool {
  match known {
    :through(newest) => day <= newest
    :every_day => true
  }
}

// Works out what's known of each step on one day, in a single pass.
pub fn known_on(steps: [Step], today: Day) -> List<Known> {
  claim result.size == steps.size
  claim every id in 0..steps.size {
    every day: Day { includes(result[id], day) == exists(steps, id, day, today) }
  } by {
    edge_decides(result[id], steps, id, day, today)
  }

  var known = List<Known>()
  known.reserve(steps.size)
  for id, step in steps {
    // Each step's answer is built from the answers that are already right.
    invariant every done in 0..id { marks_edge(known[done], steps, done, today) }

    next = known_of(step, known, today)
    proof if next is :through(newest) {
      latest_ingredient_decides(steps, id, known, newest, today)
      latest_ingredient_decides(steps, id, known, newest + 1, today)
    }

    known.push(next)
  }

  known
}

// What's known of one step, given what's known of those before it. It's inline because it runs for
// every step on every forecast day.
pub inline fn known_of(step: Step, earlier: [Known], today: Day) -> Known {
  match step {
    :constant => :every_day
    :source(publication) => published_by(publication, today)
    :window(of, offsets) => {
      :through(newest) = earlier[of] else return :every_day
      :through(newest - offsets.last)
    }
    :months_ago(of, months) => {
      :through(newest) = earlier[of] else return :every_day
      :through(last_day_looking_back_to(newest, months))
    }
    :whole(of, :month) => {
      newest = if earlier[of] is :through(day) { min(day, today) } else { today }
      :through(latest_end(:month, newest))
    }
    :whole(of, period) => {
      :through(newest) = earlier[of] else return :every_day
      :through(latest_end(period, newest))
    }
    :to_date(of, _) => earlier[of]
    :combine(left, right) => match (earlier[left], earlier[right]) {
      (:through(a), :through(b)) => :through(min(a, b))
      (:every_day, other) | (other, :every_day) => other
    }
  }
}

// The days of a source that have come out by `today`.
inline fn published_by(publication: Publication, today: Day) -> Known {
  match publication {
    :in_advance => :every_day
    // This runs for every source on every forecast day, so most sources skip the search below.
    :periodic(:day, delay, :daily) => :through(today - delay)
    :periodic(:month, delay, :daily) => :through(latest_end(:month, today - delay))
    :periodic(period, delay, released) =>
      :through(latest_end(period, released.last_through(today) - delay))
  }
}

// The newest day that's been published by `today`, of a source that can be late.
pub fn last_published(source: Step, today: Day) -> Day {
  claim source is :source(publication)
    and is_published(publication, result, today)
    and not is_published(publication, result + 1, today)

  :source(publication) = source else panic("only a source is published")
  :through(newest) = published_by(publication, today) else panic("a plan is never late")
  newest
}

// The latest day, up to and including this one, that ends a period.
pub fn latest_end(period: Period, day: Day) -> Day {
  claim end_of_period(period, result) == result <= day < end_of_period(period, result + 1) by {
    calendar.compare_with_month(result, month_with(day + 1) - 1)
  }

  period.first_day(day + 1) - 1
}

// The last day that lands on or before `newest` when it's moved back by some months. Several days
// can land on the end of a short month.
pub fn last_day_looking_back_to(newest: Day, months: Int) -> Day {
  claim months_after(result, -months) <= newest < months_after(result + 1, -months) by {
    calendar.compare_with_month(result, month_with(newest) + months)
  }

  month = calendar.month_of(newest)
  if newest == calendar.last_day(month) { return calendar.last_day(month + months) }
  calendar.add_months(newest, months)
}

// Whether a source goes into a step without being moved to an earlier day on the way. Arithmetic,
// renaming, windows and totals all keep it in place.
pub spec fn uses_unlagged(steps: [Step], id: Int, source: Int) -> Bool {
  decreases max(id, 0)

  if not 0 <= id < steps.size { return false }
  if id == source { return true }
  is_lag = match steps[id] {
    :window(_, offsets) => offsets.last < 0
    :months_ago(_, months) => months > 0
    else => false
  }

  not is_lag and any of in 0..id {
    is_made_from(steps[id], of) and uses_unlagged(steps, of, source)
  }
}

// Whatever it totals, a month's total isn't known before the month closes. It also waits for the
// delay and the release of each source in it. For one that's been lagged, see
// `ingredients.nothing_comes_early`.
pub proof fn no_total_comes_early(steps: [Step], id: Int, source: Int, day: Int, today: Int) {
  require exists(steps, id, day, today)
  claim if steps[id] is :whole(of, :month) {
    end_of(month_with(day)) <= today
      and if uses_unlagged(steps, of, source) and steps[source] is :source(:periodic(_, delay, _)) {
        end_of(month_with(day)) + delay <= today
      }
  }

  claim if steps[id] is :whole(of, :month)
      and uses_unlagged(steps, of, source)
      and steps[source] is :source(publication) {
    is_published(publication, end_of(month_with(day)), today)
  }

  if steps[id] is :whole(of, :month) and uses_unlagged(steps, of, source) {
    unlagged_exists(steps, of, source, end_of(month_with(day)), today)
  }
}

// A source that's released every day waits for its period and its delay, and nothing else.
pub proof fn daily_release_changes_nothing(period: Period, delay: Int, day: Int, today: Int) {
  claim is_published(:periodic(period, delay, :daily), day, today)
    == (end_of_period(period, day) + delay <= today)
}

// Whether two lists of steps are the same, except that some sources have been given release days.
pub spec fn adds_releases(before: [Step], after: [Step]) -> Bool {
  before.size == after.size and every id in 0..before.size {
    before[id] == after[id]
      or (after[id] is :source(:periodic(period, delay, _))
        and before[id] == :source(:periodic(period, delay, :daily)))
  }
}

// Adding `released` to any of the sources never makes a value available sooner.
pub proof fn releases_only_delay(before: [Step], after: [Step], id: Int, day: Int, today: Int) {
  require adds_releases(before, after) and exists(after, id, day, today)
  claim exists(before, id, day, today)

  exists_without_releases(before, after, id, day, today)
}
