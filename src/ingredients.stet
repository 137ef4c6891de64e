// Follows one value back to the dates that it draws on.
part proofs/ingredients

import ./calendar {
  Day, Period, end_of, end_of_period, first_day, last_day, month_of, month_with, months_after,
  start_of, start_of_period,
}
import ./schedule { is_scheduled }
import ./step {
  Span, Step, StepId, are_sound, first_read, is_made_from, last_read, own_wait_is_over,
}
import ./timing { exists }

// A set of days, as spans in order with gaps between them.
pub type Dates = List<Span>

pub spec fn covers(spans: [Span], day: Int) -> Bool {
  any span in spans { span.first <= day <= span.last }
}

pub spec fn are_apart(dates: [Span]) -> Bool {
  every later in 0..dates.size {
    every earlier in 0..later { dates[earlier].last + 1 < dates[later].first }
  }
}

// Whether step `id`'s value for `day` is, or is worked out from, `ingredient`'s value for `used`.
pub spec fn draws_on(steps: [Step], id: Int, day: Int, ingredient: Int, used: Int) -> Bool {
  decreases max(id, 0)
  claim if result { 0 <= ingredient <= id < steps.size }

  if not 0 <= id < steps.size { return false }
  (id == ingredient and day == used) or any of in 0..id {
    is_made_from(steps[id], of)
      and any between in first_read(steps[id], day)..=last_read(steps[id], day) {
        draws_on(steps, of, between, ingredient, used)
      }
  }
}

// What step `id`'s value for `day` draws on.
pub type Trace {
  pub readonly steps: [Step],
  pub readonly id: StepId,
  pub readonly day: Day,
  needed: List<Dates>,  // For each step up to that one, the days whose values it needs.
}
  claim are_sound(@steps) and 0 <= @id < @steps.size and @needed.size == @id + 1
  claim is_traced(@needed, @steps, @id, @day, 0)

pub spec fn Trace.needs(self, id: Int, used: Int) -> Bool { draws_on(@steps, @id, @day, id, used) }

pub fn trace(steps: [Step], id: StepId, day: Day) -> Trace {
  proved require are_sound(steps) and 0 <= id < steps.size
  claim result.steps == steps and result.id == id and result.day == day

  var needed = List<Dates>.filled(id + 1, [])
  needed[id].push(Span { first: day, last: day })

  // Going backward reaches a step after all that use it, so a shared one is only followed once.
  for at in reverse 0..id + 1 {
    // The steps from `at` on are finished, and no step has a date that isn't drawn on.
    invariant needed.size == id + 1 and is_traced(needed, steps, id, day, at)

    spec before = needed
    follow(steps[at], at, edit needed)
    proof one_more_step(before, needed, steps, id, day, at)
  }

  Trace { steps, id, day, needed }
}

// Merges the dates that the step at `at` is needed for, and adds what it reads to its ingredients'.
fn follow(step: Step, at: StepId, edit needed: List<Dates>) {
  proved require not is_made_from(step, at)
  claim follows_step(old needed, needed, step, at)

  if needed[at].is_empty() { return }
  needed[at] = merged(replace(edit needed[at], []))
  match step {
    :constant | :source(_) => {}
    :window(of, _) | :months_ago(of, _) | :whole(of, _) | :to_date(of, _) => {
      used = days_read(step, needed[at])
      needed[of].append(used)
    }
    :combine(left, right) => {
      used = days_read(step, needed[at])
      needed[left].extend(used)
      needed[right].append(used)
    }
  }
}

// The dates to show for a step. A source's figure covers its whole period.
pub spec fn Trace.shows(self, id: Int, day: Int) -> Bool {
  some(:source(:periodic(period, _, _))) = @steps.get(id) else return @needs(id, day)
  any used in start_of_period(period, day)..=end_of_period(period, day) { @needs(id, used) }
}

pub fn Trace.dates(self, id: StepId) -> Dates {
  claim every day: Day { covers(result, day) == @shows(id, day) }
  claim are_apart(result)

  proof is_exact(self, id)
  :source(:periodic(period, _, _)) = @steps[id] else return @needed[id]
  if period is :day { return @needed[id] }
  periods = days_read(:whole(id, period), @needed[id])
  prove every day: Day { covers(periods, day) == @shows(id, day) } by {
    whole_periods_are_read(periods, :whole(id, period), period, @needed[id], day)
  }

  merged(periods)
}

pub fn Trace.newest(self, id: StepId) -> Day? {
  claim if result is some(newest) { @needs(id, newest) }
  claim every used: Day {
    if @needs(id, used) { result is some(newest) and used <= newest }
  }

  proof is_exact(self, id)
  @needed[id].last()?.last
}

// Whether a wait is over. A `day` of none means that there's nothing to wait for.
pub spec fn has_come(day: Day?, today: Int) -> Bool {
  if day is some(due) { due <= today } else { true }
}

// The day that a step itself waits for, whatever its ingredients do: a source's publication or a
// month's close.
pub fn Trace.waits_for(self, id: StepId) -> Day? {
  claim every today: Day { has_come(result, today) == @has_waited(id, today) }

  newest = try @newest(id)
  proof newest_waits_longest(self, id, newest)
  match @steps[id] {
    :source(:periodic(period, delay, released)) =>
      released.first_from(period.last_day(newest) + delay)
    :whole(_, :month) => last_day(month_of(newest))
    :source(:in_advance) | :constant | :whole(_, :day | :week(_)) => none
    :window(_, _) | :months_ago(_, _) | :to_date(_, _) | :combine(_, _) => none
  }
}

pub fn Trace.is_waiting(self, id: StepId, today: Day) -> Bool {
  claim result == not @has_waited(id, today)

  @waits_for(id) is some(day) and day > today
}

// The day on which the traced value comes to exist, or none if it's known in advance.
pub fn Trace.available_on(self) -> Day? {
  // `check` gets its verdicts from `exists` too, so the two can't disagree.
  claim every today: Day { has_come(result, today) == exists(@steps, @id, @day, today) } by {
    waits_decide(self, today)
  }

  var latest: Day? = none
  for id in 0..@needed.size {
    invariant every today: Day {
      has_come(latest, today) == every done in 0..id { @has_waited(done, today) }
    }

    day = @waits_for(id) else continue
    latest = max(latest else day, day)
  }

  latest
}

// Once a value exists, each figure that it draws on has had its period end, its delay pass and then
// a release, and each month that it takes a total of has closed, however deep those lie.
pub proof fn nothing_comes_early(
  steps: [Step],
  id: Int,
  day: Int,
  ingredient: Int,
  used: Int,
  today: Int,
) {
  require are_sound(steps) and exists(steps, id, day, today)
  require draws_on(steps, id, day, ingredient, used)
  claim match steps[ingredient] {
    :source(:periodic(period, delay, released)) => {
      due = end_of_period(period, used) + delay
      any release in due..=today { is_scheduled(released, release) }
    }
    :whole(_, :month) => end_of(month_with(used)) <= today
    else => true
  }

  // The same for a week, without relying on where `end_of_period` puts its end.
  claim if steps[ingredient] is :source(:periodic(:week(ending), delay, _)) {
    any last in used..=today - delay { calendar.days_since_monday(last) == Int(ending) }
  }

  ingredients_exist(steps, id, day, ingredient, used, today)
}

// The days of its ingredients that a step reads, to give its values for `dates`.
fn days_read(step: Step, dates: [Span]) -> List<Span> {
  claim has_all_reads(result, step, dates) and has_only_reads(result, step, dates)

  var spans = List<Span>()
  for done, span in dates {
    invariant has_only_reads(spans, step, dates[..done])

    spec before = spans
    match step {
      :window(_, offsets) => spans.push(widened(span, offsets))
      :months_ago(_, months) => spans.append(months_earlier(span, months))
      :whole(_, period) => spans.push(whole_periods(span, period))
      :to_date(_, period) => spans.push(from_period_start(span, period))
      :constant | :source(_) | :combine(_, _) => spans.push(span)
    }

    proof if step is not :months_ago(_, _) { reads_one_span(spans[before.size..], step, span) }
  }

  spans
}

fn merged(take spans: List<Span>) -> Dates {
  claim every day: Day { covers(result, day) == covers(old spans, day) }
  claim are_apart(result)

  spans.sort_by(span => span.first)
  var dates = List<Span>()
  for done, span in spans {
    invariant every day: Day { covers(dates, day) == covers(spans[..done], day) }
    invariant every later in done..spans.size {
      every joined in dates { joined.first <= spans[later].first }
    }

    if edit dates.last() is some(previous) and span.first <= previous.last + 1 {
      previous.last = max(previous.last, span.last)
    } else {
      dates.push(span)
    }
  }

  dates
}

fn widened(span: Span, offsets: Span) -> Span {
  Span { first: span.first + offsets.first, last: span.last + offsets.last }
}

fn from_period_start(span: Span, period: Period) -> Span {
  Span { ..span, first: period.first_day(span.first) }
}

fn whole_periods(span: Span, period: Period) -> Span {
  Span { ..from_period_start(span, period), last: period.last_day(span.last) }
}

// Each month moves by itself, since a short one doesn't reach the end of a longer one.
fn months_earlier(span: Span, months: Int) -> List<Span> {
  spec step = Step.months_ago(0, months)  // Which step it shifts makes no difference.
  claim are_reads_of(result, step, span.first, span.last)

  var spans = List<Span>()
  for month in month_of(span.first)..month_of(span.last) + 1 {
    // The days before this month have been moved.
    invariant are_reads_of(spans, step, span.first, min(span.last, start_of(month) - 1))

    first = calendar.add_months(max(span.first, first_day(month)), -months)
    last = calendar.add_months(min(span.last, last_day(month)), -months)
    moved = Span { first, last }
    proof one_more_month(spans, moved, span, month, step)
    spans.push(moved)
  }

  proof calendar.compare_with_month(span.first, month_with(span.last))
  spans
}

// Writes dates as "2027-01-01, 2027-01-08 to 2027-01-14".
pub fn format(dates: [Span]) -> Text {
  dates
    .map(span => {
      first = calendar.format(span.first)
      if span.first == span.last { first } else { "{first} to {calendar.format(span.last)}" }
    })
    .join(", ")
}
