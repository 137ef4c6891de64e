// Follows one value back to the dates that it draws on.
part proofs/ingredients

import ./calendar { Day, end_of, first_day, last_day, month_of, month_with, months_after, start_of }
import ./timing { Span, Step, StepId }

// A set of days, as spans in order with gaps between them.
pub type Dates = List<Span>

pub spec fn covers(spans: [Span], day: Int) -> Bool {
  any span in spans { span.first <= day <= span.last }
}

pub spec fn are_apart(dates: [Span]) -> Bool {
  every later in 0..dates.size {
    every earlier in 0..later { dates[earlier].last + 1 < dates[later].first }
  }
}

// The first and the last day of its ingredients that a step's value for `day` is worked out from.
pub spec fn first_read(step: Step, day: Int) -> Int {
  match step {
    :window(_, offsets) => day + offsets.first
    :months_ago(_, months) => months_after(day, -months)
    :whole_month(_) | :month_to_date(_) => start_of(month_with(day))
    :constant | :source(_) | :combine(_, _) => day
  }
}

pub spec fn last_read(step: Step, day: Int) -> Int {
  match step {
    :window(_, offsets) => day + offsets.last
    :months_ago(_, months) => months_after(day, -months)
    :whole_month(_) => end_of(month_with(day))
    :constant | :source(_) | :combine(_, _) | :month_to_date(_) => day
  }
}

// For each step up to the one that was traced, the days whose values it needs.
pub type Trace { needed: List<Dates> }

pub fn trace(steps: [Step], id: StepId, day: Day) -> Trace {
  var needed = List<Dates>.filled(id + 1, [])
  needed[id].push(Span { first: day, last: day })

  // Going backward reaches a step after all that use it, so a shared one is only followed once.
  for at in reverse 0..=id {
    if needed[at].is_empty() { continue }
    dates = merged(replace(edit needed[at], []))
    match steps[at] {
      :constant | :source(_) => {}
      :window(of, _) | :months_ago(of, _) | :whole_month(of) | :month_to_date(of) =>
        needed[of].append(days_read(steps[at], dates))
      :combine(left, right) => {
        needed[left].extend(dates)
        needed[right].extend(dates)
      }
    }

    // A monthly source has one figure, which covers the whole month.
    needed[at] = if steps[at] is :source(:monthly(_)) {
      merged(dates.map(whole_months))
    } else {
      dates
    }
  }

  Trace { needed }
}

pub fn Trace.dates(self, id: StepId) -> [Span] { @needed[id] }

pub fn Trace.newest(self, id: StepId) -> Day? { @needed[id].last()?.last }

// The day that a step itself waits for, whatever its ingredients do: a source's publication or a
// month's close.
pub fn Trace.waits_for(self, steps: [Step], id: StepId) -> Day? {
  newest = try @newest(id)
  match steps[id] {
    :source(:daily(delay)) => newest + delay
    :source(:monthly(delay)) => newest + delay
    :whole_month(_) => last_day(month_of(newest))
    :source(:in_advance) | :constant => none
    :window(_, _) | :months_ago(_, _) | :month_to_date(_) | :combine(_, _) => none
  }
}

// The day on which the traced value comes to exist, or none if it's known in advance.
pub fn Trace.available_on(self, steps: [Step]) -> Day? {
  var latest: Day? = none
  for id in 0..@needed.size {
    day = @waits_for(steps, id) else continue
    latest = max(latest else day, day)
  }

  latest
}

// The days of its ingredients that a step reads, to give its values for `dates`.
fn days_read(step: Step, dates: [Span]) -> List<Span> {
  claim has_all_reads(result, step, dates) and has_only_reads(result, step, dates)

  var spans = List<Span>()
  for done, span in dates {
    invariant has_all_reads(spans, step, dates[..done])
    invariant has_only_reads(spans, step, dates[..done])

    spec before = spans
    match step {
      :window(_, offsets) => spans.push(widened(span, offsets))
      :months_ago(_, months) => spans.append(months_earlier(span, months))
      :whole_month(_) => spans.push(whole_months(span))
      :month_to_date(_) => spans.push(from_month_start(span))
      :constant | :source(_) | :combine(_, _) => spans.push(span)
    }

    proof if step is not :months_ago(_, _) { reads_one_span(spans[before.size..], step, span) }
    proof one_more_span(before, spans[before.size..], step, dates[..done], span)
    prove spans == before + spans[before.size..] and dates[..done + 1] == dates[..done] + [span]
  }

  spans
}

fn merged(take spans: List<Span>) -> Dates {
  claim every day: Day { covers(result, day) == covers(old spans, day) }
  claim are_apart(result)

  spans.sort_by(span => span.first)
  var dates = List<Span>()
  for done, span in spans {
    invariant every day: Day { covers(dates, day) == covers(spans[..done], day) }
    invariant are_apart(dates)
    invariant every later in done..spans.size {
      every joined in dates { joined.first <= spans[later].first }
    }

    if edit dates.last() is some(previous) and span.first <= previous.last + 1 {
      previous.last = max(previous.last, span.last)
    } else {
      dates.push(span)
    }
  }

  dates
}

fn widened(span: Span, offsets: Span) -> Span {
  Span { first: span.first + offsets.first, last: span.last + offsets.last }
}

fn from_month_start(span: Span) -> Span { Span { ..span, first: first_day(month_of(span.first)) } }

fn whole_months(span: Span) -> Span {
  Span { ..from_month_start(span), last: last_day(month_of(span.last)) }
}

// Each month moves by itself, since a short one doesn't reach the end of a longer one.
fn months_earlier(span: Span, months: Int) -> List<Span> {
  spec step = Step.months_ago(0, months)  // Which step it shifts makes no difference.
  claim are_reads_of(result, step, span.first, span.last)

  var spans = List<Span>()
  for month in month_of(span.first)..month_of(span.last) + 1 {
    invariant are_reads_of(spans, step, span.first, min(span.last, start_of(month) - 1))

    first = calendar.add_months(max(span.first, first_day(month)), -months)
    last = calendar.add_months(min(span.last, last_day(month)), -months)
    moved = Span { first, last }
    proof one_more_month(spans, moved, span, month, step)
    spans.push(moved)
  }

  proof calendar.compare_with_month(span.first, month_with(span.last))
  spans
}

// Writes dates as "2027-01-01, 2027-01-08 to 2027-01-14".
pub fn format(dates: [Span]) -> Text {
  dates
    .map(span => {
      first = calendar.format(span.first)
      if span.first == span.last { first } else { "{first} to {calendar.format(span.last)}" }
    })
    .join(", ")
}
