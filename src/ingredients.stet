// Follows one value back to the dates that it draws on.
import ./calendar { Day, first_day, last_day, month_of }
import ./timing { Span, Step, StepId }

// A set of days, as spans in order with gaps between them.
pub type Dates = List<Span>

// For each step up to the one that was traced, the days whose values it needs.
pub type Trace { needed: List<Dates> }

pub fn trace(steps: [Step], id: StepId, day: Day) -> Trace {
  var needed = List<Dates>.filled(id + 1, [])
  needed[id].push(Span { first: day, last: day })

  // Going backward reaches a step after all that use it, so a shared one is only followed once.
  for at in reverse 0..=id {
    if needed[at].is_empty() { continue }
    dates = merged(replace(edit needed[at], []))
    match steps[at] {
      :constant | :source(_) => {}
      :window(of, offsets) => needed[of].append(dates.map(span => widened(span, offsets)))
      :months_ago(of, months) => for span in dates {
        needed[of].append(months_earlier(span, months))
      }
      :whole_month(of) => needed[of].append(dates.map(whole_months))
      :month_to_date(of) => needed[of].append(dates.map(from_month_start))
      :combine(left, right) => {
        needed[left].extend(dates)
        needed[right].extend(dates)
      }
    }

    // A monthly source has one figure, which covers the whole month.
    needed[at] = if steps[at] is :source(:monthly(_)) {
      merged(dates.map(whole_months))
    } else {
      dates
    }
  }

  Trace { needed }
}

pub fn Trace.dates(self, id: StepId) -> [Span] { @needed[id] }

pub fn Trace.newest(self, id: StepId) -> Day? { @needed[id].last()?.last }

// The day that a step itself waits for, whatever its ingredients do: a source's publication or a
// month's close.
pub fn Trace.waits_for(self, steps: [Step], id: StepId) -> Day? {
  newest = try @newest(id)
  match steps[id] {
    :source(:daily(delay)) => newest + delay
    :source(:monthly(delay)) => newest + delay
    :whole_month(_) => last_day(month_of(newest))
    :source(:in_advance) | :constant => none
    :window(_, _) | :months_ago(_, _) | :month_to_date(_) | :combine(_, _) => none
  }
}

// The day on which the traced value comes to exist, or none if it's known in advance.
pub fn Trace.available_on(self, steps: [Step]) -> Day? {
  var latest: Day? = none
  for id in 0..@needed.size {
    day = @waits_for(steps, id) else continue
    latest = max(latest else day, day)
  }

  latest
}

fn merged(take spans: List<Span>) -> Dates {
  spans.sort_by(span => span.first)
  var dates = List<Span>()
  for span in spans {
    if edit dates.last() is some(previous) and span.first <= previous.last + 1 {
      previous.last = max(previous.last, span.last)
    } else {
      dates.push(span)
    }
  }

  dates
}

fn widened(span: Span, offsets: Span) -> Span {
  Span { first: span.first + offsets.first, last: span.last + offsets.last }
}

fn from_month_start(span: Span) -> Span { Span { ..span, first: first_day(month_of(span.first)) } }

fn whole_months(span: Span) -> Span {
  Span { ..from_month_start(span), last: last_day(month_of(span.last)) }
}

// Each month moves by itself, since a short one doesn't reach the end of a longer one.
fn months_earlier(span: Span, months: Int) -> List<Span> {
  var spans = List<Span>()
  for month in month_of(span.first)..=month_of(span.last) {
    first = calendar.add_months(max(span.first, first_day(month)), -months)
    last = calendar.add_months(min(span.last, last_day(month)), -months)
    spans.push(Span { first, last })
  }

  spans
}

// Writes dates as "2027-01-01, 2027-01-08 to 2027-01-14".
pub fn format(dates: [Span]) -> Text {
  dates
    .map(span => {
      first = calendar.format(span.first)
      if span.first == span.last { first } else { "{first} to {calendar.format(span.last)}" }
    })
    .join(", ")
}
