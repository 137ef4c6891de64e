// The slow model, which works out both reports by following every single date. It's written from
// the spec, and shares no code with the checker.
import time { Date }
import ./dates { month_end, month_start, plus, week_end, week_start }
import ./world { Back, Formula, Source, World, is_source, source_count }

fn Formula.arguments(self) -> List<Back> {
  match self {
    :shift(of, _) | :shift_months(of, _) | :rolling(of, _, _) | :centered(of, _, _) => [of]
    :monthly(of, _) | :month_to_date(of, _) | :other(:renamed(of) | :unary(of, _)) => [of]
    :weekly(of, _, _) | :week_to_date(of, _, _) => [of]
    :ratio(a, b) | :other(:arithmetic(a, b, _) | :extreme(a, b, none, _)) => [a, b]
    :other(:extreme(a, b, some(c), _)) => [a, b, c]
  }
}

// The dates of its arguments that a formula's value for one date uses.
fn Formula.dates_used(self, date: Date) -> List<Date> {
  match self {
    :shift(_, days) => [plus(date, -days)]
    :shift_months(_, months) => [date.plus_months(-months) else panic("that's near 2027")]
    :rolling(_, extra, _) => plus(date, -extra).through(date)
    :centered(_, side, _) => plus(date, -side).through(plus(date, side))
    :monthly(_, _) => month_start(date).through(month_end(date))
    :month_to_date(_, _) => month_start(date).through(date)
    :weekly(_, ending, _) => week_start(date, ending).through(week_end(date, ending))
    :week_to_date(_, ending, _) => week_start(date, ending).through(date)
    :ratio(_, _) | :other(_) => [date]
  }
}

// When a figure would come out if the source had no release days.
fn Source.due(self, date: Date) -> Date? {
  match self {
    :daily(days) => plus(date, days)
    :ahead(days) => plus(date, -days)
    :weekly(ending, days) => plus(week_end(date, ending), days)
    :monthly(days) => plus(month_end(date), days)
    :in_advance => none
  }
}

// A day that something in a column's own line has to wait for.
type Wait { column: Int, day: Date }

// The dates of each column that some values use, and the days that they have to wait for.
type Facts { used: List<Set<Date>>, waits: List<Wait> = [] }

fn Facts.available(self) -> Date? { @waits.map(wait => wait.day).max() }
fn Facts.is_waiting(self, today: Date) -> Bool { @waits.any(wait => wait.day > today) }

// How many days every use of each source is moved back by.
type SourceLags = [Int; source_count]

// `column` is the one whose line has this formula, which isn't `at` if the formula is nested.
fn World.gather(self, at: Int, column: Int, asked: [Date], lags: SourceLags, edit facts: Facts) {
  dates = asked.map(date => if is_source(at) { plus(date, -lags[at]) } else { date })
  if at == column { facts.used[at].extend(dates) }
  if is_source(at) {
    source = @sources[at]
    if source is :monthly(_) {
      for date in dates {
        facts.used[at].extend(month_start(date).through(month_end(date)))
      }
    }

    if source is :weekly(ending, _) {
      for date in dates {
        facts.used[at].extend(week_start(date, ending).through(week_end(date, ending)))
      }
    }

    if dates.filter_map(date => source.due(date)).max() is some(due) {
      day = if @releases[at] is some(released) { released.next(due) } else { due }
      facts.waits.push(Wait { column, day })
    }

    return
  }

  formula = @derived(at).formula
  used = Set.of(dates.flat_map(date => formula.dates_used(date))).keys()
  for back in formula.arguments() {
    @gather(
      at - back,
      if @is_nested(at - back) { column } else { at - back },
      used,
      lags,
      edit facts,
    )
  }

  if formula is :monthly(_, _) and dates.map(month_end).max() is some(day) {
    facts.waits.push(Wait { column, day })
  }
}

fn World.facts(self, at: Int, dates: [Date], lags: SourceLags = [0; source_count]) -> Facts {
  var facts = Facts { used: List.filled(@last() + 1, Set()) }
  @gather(at, at, dates, lags, edit facts)
  facts
}

// Whether an input, with some extra lag, is late for the forecast that's made on `today`.
pub fn is_late(world: World, input: Int, today: Date, lag: Int) -> Bool {
  world.facts(input, [plus(today, world.horizon - lag)]).is_waiting(today)
}

fn World.derivation(self, input: Int, today: Date) -> Text {
  target = plus(today, @horizon)
  facts = @facts(input, [target])
  available = facts.available() else panic("it's late")
  var text = "      The forecast made on {today} for {target} can't have it until {available}:\n"
  for at, used in reverse facts.used {
    below = @facts(at, used.keys())
    if not below.is_waiting(today) { continue }
    text.add("        line {at + 2}: {@text().lines()[at + 1]}\n")
    text.add("          needed for {written_as_runs(used)}\n")
    event = if is_source(at) { "that isn't all published" } else { "its month doesn't close" }
    own_waits = below.waits.filter(wait => wait.column == at and wait.day > today)
    for day in Set.of(own_waits.map(wait => wait.day)) {
      text.add("          but {event} until {day}\n")
    }
  }

  text
}

// The line that suggests lagging one source, or none if there's no such suggestion to make.
fn World.source_lag(self, input: Int, worst_day: Date, days: [Date]) -> Text? {
  facts = @facts(input, [plus(worst_day, @horizon)])
  drawn_on = List.filled_by(source_count, at => at).filter(at => not facts.used[at].is_empty())
  named = drawn_on.filter(at => @derivation(input, worst_day).contains(": source c{at} "))
  if named.size != 1 or drawn_on.size == 1 { return none }

  source = named[0]
  var lags: SourceLags = [0; source_count]
  for day in days {
    loop {
      late = @facts(input, [plus(day, @horizon)], lags).waits.filter(wait => wait.day > day)
      if late.is_empty() { break }
      if late.all(wait => wait.column != source) { return none }
      lags[source] += 1
    }
  }

  "      Or lag one source: put shift(c{source}, {lags[source]}) in place of c{source}\n"
}

// What `check` says of an input that leaks, or none if it doesn't.
fn World.leak(self, input: Int, days: [Date]) -> Text? {
  late_days = days.filter(day => is_late(self, input, day, 0))
  var lag = 0, worst_day = try late_days.first()
  for day in late_days {
    while is_late(self, input, day, lag) { (lag, worst_day) = (lag + 1, day) }
  }

  when = match 100 * late_days.size / days.size {
    100 if days.size == 1 => "{worst_day}"
    100 => "every forecast day"
    0 => "under 1% of forecast days"
    percent => "{percent}% of forecast days"
  }

  "LEAK  c{input}, on {when}\n{@derivation(input, worst_day)}"
    + "      Smallest extra lag: {lag.with_noun("day", "days")}, as in shift(c{input}, {lag})\n"
    + (@source_lag(input, worst_day, late_days) else "")
}

// All that `check` prints. `scope` is the end of its last line.
pub fn report(world: World, inputs: [Int], days: [Date], scope: Str = "") -> Text {
  var passes = "", leaks = List<Text>()
  for input in inputs {
    if world.leak(input, days) is some(leak) {
      leaks.push(leak)
    } else {
      passes.add("ok    c{input}\n")
    }
  }

  var paragraphs = copy leaks
  if not passes.is_empty() { paragraphs.insert(0, passes) }
  unused = List
    .filled_by(world.last() + 1, at => at)
    .filter(at => inputs.all(input => world.facts(input, days[..1]).used[at].is_empty()))
    .map(at => "c{at}")
  if not unused.is_empty() {
    paragraphs.push("Not checked, since no input uses them: {unused.join(", ")}\n")
  }

  count = "{leaks.size.with_noun("leak", "leaks")} in {inputs.size.with_noun("input", "inputs")}"
  paragraphs.push("{count}{scope}.\n")
  paragraphs.join("\n")
}

// All that `dates` prints.
pub fn listing(world: World, today: Date) -> Text {
  target = plus(today, world.horizon)
  var text = "The forecast made on {today} is for {target}.\n"
  for at in 0..=world.last() {
    facts = world.facts(at, [target])
    status = match facts.available() {
      none => "known in advance"
      some(day) if day <= today => "available on {day}, in time"
      some(day) =>
        "available on {day}, {time.days_between(today, day).with_noun("day", "days")} too late"
    }

    text.add("\nc{at}: {status}\n")
    for source, used in facts.used[..source_count] {
      if not used.is_empty() { text.add("  c{source} for {written_as_runs(used)}\n") }
    }
  }

  text
}

fn written_as_runs(dates: Set<Date>) -> Text {
  var runs = List<Text>()
  for first in dates.keys().sorted() {
    if dates.has(plus(first, -1)) { continue }
    var last = first
    while dates.has(plus(last, 1)) { last = plus(last, 1) }
    runs.push(if last == first { "{first}" } else { "{first} to {last}" })
  }

  runs.join(", ")
}
