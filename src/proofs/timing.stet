part of timing

// Whether a step is built only from constants and from sources that are known in advance.
pub spec fn is_timeless(steps: [Step], id: Int) -> Bool {
  decreases max(id, 0)

  if not 0 <= id < steps.size { return false }
  match steps[id] {
    :constant | :source(:in_advance) => true
    :source(_) | :whole(_, :month) => false
    :window(of, _) | :months_ago(of, _) | :whole(of, _) | :to_date(of, _) =>
      0 <= of < id and is_timeless(steps, of)
    :combine(left, right) =>
      0 <= left < id and 0 <= right < id and is_timeless(steps, left) and is_timeless(steps, right)
  }
}

// What `known_on` keeps true of each step. It names only the edge of what's known, since a claim
// about every Int wouldn't cover the days that a shift carries out of an Int's range.
spec fn marks_edge(known: Known, steps: [Step], id: Int, today: Int) -> Bool {
  match known {
    :through(newest) =>
      exists(steps, id, newest, today) and not exists(steps, id, newest + 1, today)
    :every_day => is_timeless(steps, id)
  }
}

proof fn timeless_exists(steps: [Step], id: Int, day: Int, today: Int) {
  require is_timeless(steps, id)
  decreases max(id, 0)
  claim exists(steps, id, day, today)

  match steps[id] {
    :window(of, offsets) => {
      prove every used in day + offsets.first..=day + offsets.last {
        exists(steps, of, used, today)
      } by {
        timeless_exists(steps, of, used, today)
      }
    }
    :months_ago(of, months) => timeless_exists(steps, of, months_after(day, -months), today)
    :whole(of, period) | :to_date(of, period) => {
      prove every used in start_of_period(period, day)..=end_of_period(period, day) {
        exists(steps, of, used, today)
      } by {
        timeless_exists(steps, of, used, today)
      }
    }
    :combine(left, right) => {
      timeless_exists(steps, left, day, today)
      timeless_exists(steps, right, day, today)
    }
    else => {}
  }
}

// An older value never comes out after a newer one.
pub proof fn older_exists(steps: [Step], id: Int, older: Int, newer: Int, today: Int) {
  decreases max(id, 0)
  claim if older <= newer and exists(steps, id, newer, today) { exists(steps, id, older, today) }

  if not (older <= newer and exists(steps, id, newer, today)) { return }
  calendar.months_are_in_order(month_with(newer), month_with(older))
  calendar.months_are_in_order(month_with(older), month_with(newer))
  match steps[id] {
    :window(of, offsets) => {
      prove every used in older + offsets.first..=older + offsets.last {
        exists(steps, of, used, today)
      } by {
        older_exists(steps, of, used, newer + offsets.last, today)
      }
    }
    :months_ago(of, months) => {
      calendar.months_are_in_order(month_with(older) - months, month_with(newer) - months)
      older_exists(steps, of, months_after(older, -months), months_after(newer, -months), today)
    }
    :whole(of, period) => {
      prove every used in start_of_period(period, older)..=end_of_period(period, older) {
        exists(steps, of, used, today)
      } by {
        older_exists(steps, of, used, end_of_period(period, newer), today)
      }
    }
    :to_date(of, period) => {
      prove every used in start_of_period(period, older)..=older {
        exists(steps, of, used, today)
      } by {
        older_exists(steps, of, used, newer, today)
      }
    }
    :combine(left, right) => {
      older_exists(steps, left, older, newer, today)
      older_exists(steps, right, older, newer, today)
    }
    else => {}
  }
}

proof fn edge_decides(known: Known, steps: [Step], id: Int, day: Int, today: Int) {
  require marks_edge(known, steps, id, today)
  claim includes(known, day) == exists(steps, id, day, today)

  match known {
    :through(newest) => older_exists(steps, id, day, newest, today)
    :every_day => timeless_exists(steps, id, day, today)
  }
}

// A derived value exists when its latest ingredient does.
proof fn latest_ingredient_decides(steps: [Step], id: Int, earlier: [Known], day: Int, today: Int) {
  require 0 <= id < steps.size and earlier.size == id
  require every done in 0..id { marks_edge(earlier[done], steps, done, today) }
  claim match steps[id] {
    :window(of, offsets) => if 0 <= of < id {
      exists(steps, id, day, today) == includes(earlier[of], day + offsets.last)
    }
    :months_ago(of, months) => if 0 <= of < id {
      exists(steps, id, day, today) == includes(earlier[of], months_after(day, -months))
    }
    :whole(of, period) => if 0 <= of < id {
      is_closed = period is not :month or end_of(month_with(day)) <= today
      exists(steps, id, day, today)
        == (is_closed and includes(earlier[of], end_of_period(period, day)))
    }
    :to_date(of, _) => if 0 <= of < id {
      exists(steps, id, day, today) == includes(earlier[of], day)
    }
    :combine(left, right) => if 0 <= left < id and 0 <= right < id {
      exists(steps, id, day, today)
        == (includes(earlier[left], day) and includes(earlier[right], day))
    }
    else => true
  }

  match steps[id] {
    :months_ago(of, months) if 0 <= of < id =>
      edge_decides(earlier[of], steps, of, months_after(day, -months), today)
    else => {}
  }
}

// Moving both days by whole cycles of the calendar changes nothing.
pub proof fn timing_repeats(steps: [Step], id: Int, day: Int, today: Int, cycles: Int) {
  require exists(steps, id, day, today)
  decreases max(id, 0)

  spec moved = cycles * calendar.cycle_days
  claim exists(steps, id, day + moved, today + moved)

  calendar.days_repeat(day, cycles)
  match steps[id] {
    :source(:periodic(period, delay, released)) =>
      schedule.schedule_repeats(released, end_of_period(period, day) + delay, today, cycles)
    :window(of, offsets) => {
      prove every used in day + moved + offsets.first..=day + moved + offsets.last {
        exists(steps, of, used, today + moved)
      } by {
        timing_repeats(steps, of, used - moved, today, cycles)
      }
    }
    :months_ago(of, months) => {
      calendar.months_repeat(month_with(day) - months, cycles)
      calendar.months_repeat(month_with(day) - months + 1, cycles)
      timing_repeats(steps, of, months_after(day, -months), today, cycles)
    }
    :whole(of, period) => {
      last = end_of_period(period, day + moved)
      prove every used in start_of_period(period, day + moved)..=last {
        exists(steps, of, used, today + moved)
      } by {
        timing_repeats(steps, of, used - moved, today, cycles)
      }
    }
    :to_date(of, period) => {
      prove every used in start_of_period(period, day + moved)..=day + moved {
        exists(steps, of, used, today + moved)
      } by {
        timing_repeats(steps, of, used - moved, today, cycles)
      }
    }
    :combine(left, right) => {
      timing_repeats(steps, left, day, today, cycles)
      timing_repeats(steps, right, day, today, cycles)
    }
    else => {}
  }
}

// A value for some day waits for that day of each source that it uses unlagged.
proof fn unlagged_exists(steps: [Step], id: Int, source: Int, day: Int, today: Int) {
  require uses_unlagged(steps, id, source) and exists(steps, id, day, today)
  decreases id
  claim exists(steps, source, day, today)

  if id == source { return }
  prove every of in 0..id {
    if is_made_from(steps[id], of) and uses_unlagged(steps, of, source) {
      exists(steps, source, day, today)
    }
  } by {
    newest = match steps[id] {
      :window(_, offsets) => day + offsets.last
      :months_ago(_, months) => months_after(day, -months)
      else => day
    }

    if steps[id] is :months_ago(_, months) {
      calendar.months_are_in_order(month_with(day), month_with(day) - months)
    }

    older_exists(steps, of, day, newest, today)
    unlagged_exists(steps, of, source, day, today)
  }
}

proof fn exists_without_releases(before: [Step], after: [Step], id: Int, day: Int, today: Int) {
  require adds_releases(before, after)
  decreases max(id, 0)
  claim if exists(after, id, day, today) { exists(before, id, day, today) }

  if not exists(after, id, day, today) { return }
  match after[id] {
    :constant | :source(:in_advance) => {}
    :source(:periodic(period, delay, _)) => daily_release_changes_nothing(period, delay, day, today)
    :window(of, offsets) => {
      prove every used in day + offsets.first..=day + offsets.last {
        exists(before, of, used, today)
      } by {
        exists_without_releases(before, after, of, used, today)
      }
    }
    :months_ago(of, months) =>
      exists_without_releases(before, after, of, months_after(day, -months), today)
    :whole(of, period) | :to_date(of, period) => {
      prove every used in start_of_period(period, day)..=end_of_period(period, day) {
        if exists(after, of, used, today) { exists(before, of, used, today) }
      } by {
        exists_without_releases(before, after, of, used, today)
      }
    }
    :combine(left, right) => {
      exists_without_releases(before, after, left, day, today)
      exists_without_releases(before, after, right, day, today)
    }
  }
}
