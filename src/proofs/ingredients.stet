part of ingredients

spec fn reads(step: Step, day: Int, used: Int) -> Bool {
  first_read(step, day) <= used <= last_read(step, day)
}

spec fn has_reads_of_day(spans: [Span], step: Step, day: Int) -> Bool {
  every used in first_read(step, day)..=last_read(step, day) { covers(spans, used) }
}

spec fn is_read_for(step: Step, first: Int, last: Int, used: Int) -> Bool {
  any day in first..=last { reads(step, day, used) }
}

// Whether `spans` are just the days that a step reads for its values from `first` to `last`.
spec fn are_reads_of(spans: [Span], step: Step, first: Int, last: Int) -> Bool {
  every day in first..=last { has_reads_of_day(spans, step, day) } and every used: Day {
    if covers(spans, used) { is_read_for(step, first, last, used) }
  }
}

spec fn has_all_reads(spans: [Span], step: Step, dates: [Span]) -> Bool {
  every day: Day {
    if covers(dates, day) { has_reads_of_day(spans, step, day) }
  }
}

spec fn has_only_reads(spans: [Span], step: Step, dates: [Span]) -> Bool {
  every used: Day {
    if covers(spans, used) {
      any span in dates { is_read_for(step, span.first, span.last, used) }
    }
  }
}

// Only a shift by months can leave a gap in what a run of days reads.
proof fn reads_one_span(spans: [Span], step: Step, span: Span) {
  require step is not :months_ago(_, _) and spans.size == 1
  require spans[0].first == first_read(step, span.first)
  require spans[0].last == last_read(step, span.last)
  claim are_reads_of(spans, step, span.first, span.last)

  prove every day in span.first..=span.last { has_reads_of_day(spans, step, day) } by {
    calendar.edges_are_in_order(day, span.last)
  }

  prove every used in spans[0].first..=spans[0].last {
    is_read_for(step, span.first, span.last, used)
  } by {
    nearest = if step is :window(_, offsets) { used - offsets.last } else { used }
    day = min(max(nearest, span.first), span.last)
    prove reads(step, day, used)
  }
}

// Within one month, a shift by months keeps days together.
proof fn one_more_month(spans: [Span], moved: Span, span: Span, month: Int, step: Step) {
  spec first = max(span.first, start_of(month))
  spec last = min(span.last, end_of(month))

  require step is :months_ago(_, _)
  require month_with(span.first) <= month <= month_with(span.last)
  require moved.first == first_read(step, first) and moved.last == last_read(step, last)
  require are_reads_of(spans, step, span.first, min(span.last, start_of(month) - 1))

  claim are_reads_of(spans + [moved], step, span.first, last)

  calendar.compare_with_month(span.first, month)
  calendar.compare_with_month(span.last, month)
  prove every day in first..=last { month_with(day) == month } by {
    calendar.compare_with_month(day, month)
  }

  prove every used in moved.first..=moved.last { is_read_for(step, span.first, last, used) } by {
    prove reads(step, first + used - moved.first, used)
  }
}

proof fn whole_periods_are_read(
  spans: [Span],
  step: Step,
  period: Period,
  dates: [Span],
  day: Int,
) {
  require step is :whole(_, read_period) and read_period == period
  require has_all_reads(spans, step, dates) and has_only_reads(spans, step, dates)
  claim covers(spans, day)
    == any used in start_of_period(period, day)..=end_of_period(period, day) { covers(dates, used) }

  prove every used: Day { reads(step, used, day) == reads(step, day, used) } by {
    calendar.compare_with_month(used, month_with(day))
    calendar.compare_with_month(day, month_with(used))
  }
}

// Whether all that a step reads for its needed dates is among its ingredients' needed dates.
spec fn is_followed(needed: [Dates], step: Step, at: Int) -> Bool {
  0 <= at < needed.size and are_apart(needed[at]) and every of in 0..needed.size {
    if is_made_from(step, of) { has_all_reads(needed[of], step, needed[at]) }
  }
}

// What `trace` keeps true: it starts from the right day, has no date that isn't drawn on, and has
// followed the steps from `first_done` on.
spec fn is_traced(needed: [Dates], steps: [Step], id: Int, day: Int, first_done: Int) -> Bool {
  0 <= id < min(needed.size, steps.size)
    and covers(needed[id], day)
    and every at in 0..=id {
      every used: Day {
        if covers(needed[at], used) { draws_on(steps, id, day, at, used) }
      }
    }
    and every at in max(first_done, 0)..=id { is_followed(needed, steps[at], at) }
}

spec fn follows_step(before: [Dates], after: [Dates], step: Step, at: Int) -> Bool {
  before.size == after.size
    and is_followed(after, step, at)
    and every of in 0..after.size {
      if of != at and not is_made_from(step, of) { after[of] == before[of] }
    }
    and every of in 0..after.size {
      every used: Day {
        if covers(before[of], used) {
          covers(after[of], used)
        } else if covers(after[of], used) {
          is_made_from(step, of)
            and any span in after[at] { is_read_for(step, span.first, span.last, used) }
        }
      }
    }
}

proof fn one_more_step(before: [Dates], after: [Dates], steps: [Step], id: Int, day: Int, at: Int) {
  require are_sound(steps) and 0 <= at <= id and before.size == id + 1
  require is_traced(before, steps, id, day, at + 1) and follows_step(before, after, steps[at], at)
  claim is_traced(after, steps, id, day, at)

  prove every of in 0..=id {
    every used: Day {
      if covers(after[of], used) { draws_on(steps, id, day, of, used) }
    }
  } by {
    prove every between: Day {
      if covers(after[at], between)
          and is_made_from(steps[at], of)
          and reads(steps[at], between, used) {
        draws_on(steps, id, day, of, used)
      }
    } by {
      draws_through(steps, id, day, at, between, of, used)
    }
  }
}

// A value draws on all that its ingredients draw on.
proof fn draws_through(
  steps: [Step],
  id: Int,
  day: Int,
  middle: Int,
  between: Int,
  ingredient: Int,
  used: Int,
) {
  require draws_on(steps, id, day, middle, between)
  require draws_on(steps, middle, between, ingredient, used)
  decreases max(id, 0)
  claim draws_on(steps, id, day, ingredient, used)

  prove every of in 0..id {
    every next in first_read(steps[id], day)..=last_read(steps[id], day) {
      if draws_on(steps, of, next, middle, between) { draws_on(steps, of, next, ingredient, used) }
    }
  } by {
    draws_through(steps, of, next, middle, between, ingredient, used)
  }
}

// A finished trace has all that its own dates draw on.
proof fn nothing_is_missed(found: Trace, id: Int, day: Int, ingredient: Int, used: Int) {
  spec steps = found.steps

  require 0 <= id <= found.id and covers(found.needed[id], day)
  require draws_on(steps, id, day, ingredient, used)
  decreases id

  claim covers(found.needed[ingredient], used)

  prove every of in 0..id {
    every next in first_read(steps[id], day)..=last_read(steps[id], day) {
      if is_made_from(steps[id], of) and draws_on(steps, of, next, ingredient, used) {
        covers(found.needed[ingredient], used)
      }
    }
  } by {
    nothing_is_missed(found, of, next, ingredient, used)
  }
}

proof fn is_exact(found: Trace, id: Int) {
  claim if 0 <= id <= found.id {
    every used: Day { covers(found.needed[id], used) == found.needs(id, used) }
  }

  prove every used: Day {
    if found.needs(id, used) { covers(found.needed[id], used) }
  } by {
    nothing_is_missed(found, found.id, found.day, id, used)
  }
}

pub spec fn Trace.has_waited(self, id: Int, today: Int) -> Bool {
  every used: Day {
    if @needs(id, used) { own_wait_is_over(@steps[id], used, today) }
  }
}

proof fn newest_waits_longest(found: Trace, id: Int, newest: Day) {
  require Int.min_value() <= newest <= Int.max_value()
  require found.needs(id, newest) and every used: Day {
    if found.needs(id, used) { used <= newest }
  }

  claim every today: Day {
    found.has_waited(id, today) == own_wait_is_over(found.steps[id], newest, today)
  }

  prove every used: Day {
    if used <= newest { end_of(month_with(used)) <= end_of(month_with(newest)) }
  } by {
    calendar.edges_are_in_order(used, newest)
  }
}

proof fn ingredients_exist(
  steps: [Step],
  id: Int,
  day: Int,
  ingredient: Int,
  used: Int,
  today: Int,
) {
  require are_sound(steps) and exists(steps, id, day, today)
  require draws_on(steps, id, day, ingredient, used)
  decreases id
  claim exists(steps, ingredient, used, today)

  prove every of in 0..id {
    every next in first_read(steps[id], day)..=last_read(steps[id], day) {
      if is_made_from(steps[id], of) and draws_on(steps, of, next, ingredient, used) {
        exists(steps, ingredient, used, today)
      }
    }
  } by {
    ingredients_exist(steps, of, next, ingredient, used, today)
  }
}

proof fn exists_after_waits(found: Trace, id: Int, day: Int, today: Int) {
  spec steps = found.steps

  require 0 <= id <= found.id and covers(found.needed[id], day)
  require every at in 0..=found.id { found.has_waited(at, today) }
  decreases id

  claim exists(steps, id, day, today)

  prove every of in 0..id {
    every used in first_read(steps[id], day)..=last_read(steps[id], day) {
      if is_made_from(steps[id], of) { exists(steps, of, used, today) }
    }
  } by {
    exists_after_waits(found, of, used, today)
  }
}

proof fn waits_decide(found: Trace, today: Int) {
  spec is_there = exists(found.steps, found.id, found.day, today)
  claim is_there == every at in 0..=found.id { found.has_waited(at, today) }

  if is_there {
    prove every at in 0..=found.id {
      every used: Day {
        if found.needs(at, used) { own_wait_is_over(found.steps[at], used, today) }
      }
    } by {
      ingredients_exist(found.steps, found.id, found.day, at, used, today)
    }
  } else if every at in 0..=found.id { found.has_waited(at, today) } {
    exists_after_waits(found, found.id, found.day, today)
  }
}
