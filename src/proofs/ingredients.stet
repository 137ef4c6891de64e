part of ingredients

spec fn reads(step: Step, day: Int, used: Int) -> Bool {
  first_read(step, day) <= used <= last_read(step, day)
}

spec fn has_reads_of_day(spans: [Span], step: Step, day: Int) -> Bool {
  every used in first_read(step, day)..=last_read(step, day) { covers(spans, used) }
}

spec fn is_read_for(step: Step, first: Int, last: Int, used: Int) -> Bool {
  any day in first..=last { reads(step, day, used) }
}

// Whether `spans` are just the days that a step reads for its values from `first` to `last`.
spec fn are_reads_of(spans: [Span], step: Step, first: Int, last: Int) -> Bool {
  every day in first..=last { has_reads_of_day(spans, step, day) } and every used: Day {
    if covers(spans, used) { is_read_for(step, first, last, used) }
  }
}

spec fn has_all_reads(spans: [Span], step: Step, dates: [Span]) -> Bool {
  every day: Day {
    if covers(dates, day) { has_reads_of_day(spans, step, day) }
  }
}

spec fn has_only_reads(spans: [Span], step: Step, dates: [Span]) -> Bool {
  every used: Day {
    if covers(spans, used) {
      any span in dates { is_read_for(step, span.first, span.last, used) }
    }
  }
}

// Only a shift by months can leave a gap in what a run of days reads.
proof fn reads_one_span(spans: [Span], step: Step, span: Span) {
  require step is not :months_ago(_, _) and spans.size == 1
  require spans[0].first == first_read(step, span.first)
  require spans[0].last == last_read(step, span.last)
  claim are_reads_of(spans, step, span.first, span.last)

  prove every day in span.first..=span.last { has_reads_of_day(spans, step, day) } by {
    calendar.edges_are_in_order(span.first, day)
    calendar.edges_are_in_order(day, span.last)
  }

  prove every used in spans[0].first..=spans[0].last {
    is_read_for(step, span.first, span.last, used)
  } by {
    nearest = if step is :window(_, offsets) { used - offsets.last } else { used }
    day = min(max(nearest, span.first), span.last)
    prove reads(step, day, used)
  }
}

// Within one month, a shift by months keeps days together.
proof fn one_more_month(spans: [Span], moved: Span, span: Span, month: Int, step: Step) {
  spec first = max(span.first, start_of(month))
  spec last = min(span.last, end_of(month))

  require step is :months_ago(_, _)
  require month_with(span.first) <= month <= month_with(span.last)
  require moved.first == first_read(step, first) and moved.last == last_read(step, last)
  require are_reads_of(spans, step, span.first, min(span.last, start_of(month) - 1))

  claim are_reads_of(spans + [moved], step, span.first, last)

  calendar.compare_with_month(span.first, month)
  calendar.compare_with_month(span.last, month)
  prove every day in first..=last { month_with(day) == month } by {
    calendar.compare_with_month(day, month)
  }

  prove every day in first..=last { has_reads_of_day(spans + [moved], step, day) }
  prove every used in moved.first..=moved.last { is_read_for(step, span.first, last, used) } by {
    prove reads(step, first + used - moved.first, used)
  }
}

proof fn one_more_span(spans: [Span], more: [Span], step: Step, dates: [Span], span: Span) {
  require has_all_reads(spans, step, dates) and has_only_reads(spans, step, dates)
  require are_reads_of(more, step, span.first, span.last)
  claim has_all_reads(spans + more, step, dates + [span])
  claim has_only_reads(spans + more, step, dates + [span])
}
