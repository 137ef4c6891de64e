// Compares the reports with a slow model, which follows every single date with the standard
// library's calendar. It's written from the spec, and shares no code with the checker.
import time { Date }
import ./definitions
import ./listing
import ./verdicts

const source_count = 3

type Days = Int where 0 <= it <= 40
type Offset = Int where -40 <= it <= 40
type Months = Int where -3 <= it <= 13
type Today = Int where 0 <= it <= 800
type Nth = Int where 1 <= it <= 31

// How many columns above this one an ingredient is. The first formula has only the sources above
// it.
type Back = Int where 1 <= it <= source_count

// The numbers are those of Date.weekday.
table Weekday | number: Int {
  monday      | 1
  tuesday     | 2
  wednesday   | 3
  thursday    | 4
  friday      | 5
  saturday    | 6
  sunday      | 7
}

type MoreWeekdays = List<Weekday> where it.size <= 3
type Schedule = every_day | weekdays(Weekday, MoreWeekdays) | day_of_month(Nth)

fn Schedule.written(self) -> Text {
  match self {
    :every_day => "every day"
    :weekdays(first, more) => "every {first.name}{more.map(next => ", {next.name}").join("")}"
    :day_of_month(nth) => "on day {nth} of each month"
  }
}

fn Schedule.has(self, date: Date) -> Bool {
  match self {
    :every_day => true
    :weekdays(first, more) =>
      first.number == date.weekday() or more.any(next => next.number == date.weekday())
    :day_of_month(nth) => date == date.with_day(nth)
  }
}

// The first scheduled day on or after this one.
fn Schedule.next(self, date: Date) -> Date {
  var day = date
  while not @has(day) { day = plus(day, 1) }
  day
}

// Every scheduled day in the 400 years from 2027.
fn Schedule.days(self) -> List<Date> {
  first = Date.of(2027, 1, 1) else panic("that's a date")
  last = Date.of(2426, 12, 31) else panic("that's a date")
  first.through(last).filter(date => @has(date))
}

type Source = daily(Days) | weekly(Weekday, Days) | monthly(Days) | ahead(Days) | in_advance

type Statistic = total | sum | mean | average | median | min | max | std | count
type Unary = abs | log | exp | sqrt
type Extreme = min | max

table Operator | sign: Str {
  plus         | "+"
  minus        | "-"
  times        | "*"
  over         | "/"
}

type Formula =
  | shift(Back, Offset)
  | shift_months(Back, Months)
  | rolling(Back, Days, Statistic)
  | centered(Back, Days, Statistic)
  | monthly(Back, Statistic)
  | month_to_date(Back, Statistic)
  | weekly(Back, Weekday, Statistic)
  | week_to_date(Back, Weekday, Statistic)
  | ratio(Back, Back)
  | other(Pointwise)

// These only use the day itself. They're one case of Formula so that they don't crowd out the rest.
type Pointwise =
  | renamed(Back)
  | unary(Back, Unary)
  | arithmetic(Back, Back, Operator)
  | extreme(Back, Back, Back?, Extreme)

// If `is_nested`, the formulas that use this one spell it out in place of its column's name.
type Derived { formula: Formula, is_nested: Bool = false }

type Formulas = List<Derived> where it.size <= 6

// The columns are c0, c1 and so on, with the sources first. A source that's known in advance
// ignores its place in `releases`.
type World {
  sources: [Source; source_count],
  releases: [Schedule?; source_count] = [none; source_count],
  formulas: Formulas,
  horizon: Days,
}

fn World.last(self) -> Int { source_count + @formulas.size - 1 }

fn is_source(at: Int) -> Bool { at < source_count }

fn World.derived(self, at: Int) -> Derived { @formulas[at - source_count] }

fn World.is_nested(self, at: Int) -> Bool { not is_source(at) and @derived(at).is_nested }

// The whole file but its `input` line.
fn World.text(self, schedule: Schedule? = none) -> Text {
  var text = "forecast {@horizon} days ahead {schedule?.written() else ""}\n"
  for at, source in @sources {
    publication = match source {
      :daily(days) => "delay {days} days"
      :weekly(ending, days) => "weekly ending {ending.name} delay {days} days"
      :monthly(days) => "monthly delay {days} days"
      :ahead(days) => "known {days} days ahead"
      :in_advance => "known in advance"
    }

    text.add("source c{at} {publication}")
    if source is not :in_advance and @releases[at] is some(released) {
      text.add(" released {released.written()}")
    }

    text.add("\n")
  }

  for at in source_count..=@last() { text.add("c{at} = {@formula_text(at)}\n") }

  text
}

fn World.argument(self, at: Int) -> Text {
  if @is_nested(at) { @formula_text(at) } else { "c{at}" }
}

fn World.formula_text(self, at: Int) -> Text {
  match @derived(at).formula {
    :shift(of, days) => "shift({@argument(at - of)}, {days})"
    :shift_months(of, months) => "shift_months({@argument(at - of)}, {months})"
    :rolling(of, extra, kind) => "rolling_{kind.name}({@argument(at - of)}, {extra + 1})"
    :centered(of, side, kind) => "centered_{kind.name}({@argument(at - of)}, {2 * side + 1})"
    :monthly(of, kind) => "monthly_{kind.name}({@argument(at - of)})"
    :month_to_date(of, kind) => "month_to_date_{kind.name}({@argument(at - of)})"
    :weekly(of, ending, kind) => "weekly_{kind.name}({@argument(at - of)}, ending {ending.name})"
    :week_to_date(of, ending, kind) =>
      "week_to_date_{kind.name}({@argument(at - of)}, ending {ending.name})"
    :ratio(left, right) => "{@argument(at - left)} / (1 + {@argument(at - right)})"
    :other(:renamed(of)) => @argument(at - of)
    :other(:unary(of, function)) => "-{function.name}({@argument(at - of)})"
    :other(:arithmetic(left, right, operator)) =>
      "0.5*{@argument(at - left)}{operator.sign}{@argument(at - right)}"
    :other(:extreme(first, second, third, function)) => {
      more = if third is some(of) { ", {@argument(at - of)}" } else { "" }
      "{function.name}({@argument(at - first)}, {@argument(at - second)}{more})"
    }
  }
}

fn Formula.arguments(self) -> List<Back> {
  match self {
    :shift(of, _) | :shift_months(of, _) | :rolling(of, _, _) | :centered(of, _, _) => [of]
    :monthly(of, _) | :month_to_date(of, _) | :other(:renamed(of) | :unary(of, _)) => [of]
    :weekly(of, _, _) | :week_to_date(of, _, _) => [of]
    :ratio(a, b) | :other(:arithmetic(a, b, _) | :extreme(a, b, none, _)) => [a, b]
    :other(:extreme(a, b, some(c), _)) => [a, b, c]
  }
}

// The dates of its arguments that a formula's value for one date uses.
fn Formula.dates_used(self, date: Date) -> List<Date> {
  match self {
    :shift(_, days) => [plus(date, -days)]
    :shift_months(_, months) => [date.plus_months(-months) else panic("that's near 2027")]
    :rolling(_, extra, _) => plus(date, -extra).through(date)
    :centered(_, side, _) => plus(date, -side).through(plus(date, side))
    :monthly(_, _) => month_start(date).through(month_end(date))
    :month_to_date(_, _) => month_start(date).through(date)
    :weekly(_, ending, _) => week_start(date, ending).through(week_end(date, ending))
    :week_to_date(_, ending, _) => week_start(date, ending).through(date)
    :ratio(_, _) | :other(_) => [date]
  }
}

// A day that something in a column's own line has to wait for.
type Wait { column: Int, day: Date }

// The dates of each column that some values use, and the days that they have to wait for.
type Facts { used: List<Set<Date>>, waits: List<Wait> = [] }

// How many days every use of each source is moved back by.
type SourceLags = [Int; source_count]

fn Facts.available(self) -> Date? { @waits.map(wait => wait.day).max() }
fn Facts.is_late(self, today: Date) -> Bool { @waits.any(wait => wait.day > today) }

fn plus(date: Date, days: Int) -> Date { date.plus_days(days) else panic("that's near 2027") }
fn month_start(date: Date) -> Date { date.year_month().first_day() }
fn month_end(date: Date) -> Date { date.year_month().last_day() }
fn week_start(date: Date, ending: Weekday) -> Date { plus(week_end(date, ending), -6) }
fn week_end(date: Date, ending: Weekday) -> Date { Schedule.weekdays(ending, []).next(date) }

// When a figure would come out if the source had no release days.
fn Source.due(self, date: Date) -> Date? {
  match self {
    :daily(days) => plus(date, days)
    :ahead(days) => plus(date, -days)
    :weekly(ending, days) => plus(week_end(date, ending), days)
    :monthly(days) => plus(month_end(date), days)
    :in_advance => none
  }
}

// `column` is the one whose line has this formula, which isn't `at` if the formula is nested.
fn World.gather(self, at: Int, column: Int, asked: [Date], lags: SourceLags, edit facts: Facts) {
  dates = asked.map(date => if is_source(at) { plus(date, -lags[at]) } else { date })
  if at == column { facts.used[at].extend(dates) }
  if is_source(at) {
    source = @sources[at]
    if source is :monthly(_) {
      for date in dates {
        facts.used[at].extend(month_start(date).through(month_end(date)))
      }
    }

    if source is :weekly(ending, _) {
      for date in dates {
        facts.used[at].extend(week_start(date, ending).through(week_end(date, ending)))
      }
    }

    if dates.filter_map(date => source.due(date)).max() is some(due) {
      day = if @releases[at] is some(released) { released.next(due) } else { due }
      facts.waits.push(Wait { column, day })
    }

    return
  }

  formula = @derived(at).formula
  used = Set.of(dates.flat_map(date => formula.dates_used(date))).keys()
  for back in formula.arguments() {
    @gather(
      at - back,
      if @is_nested(at - back) { column } else { at - back },
      used,
      lags,
      edit facts,
    )
  }

  if formula is :monthly(_, _) and dates.map(month_end).max() is some(day) {
    facts.waits.push(Wait { column, day })
  }
}

fn World.facts(self, at: Int, dates: [Date], lags: SourceLags = [0; source_count]) -> Facts {
  var facts = Facts { used: List.filled(@last() + 1, Set()) }
  @gather(at, at, dates, lags, edit facts)
  facts
}

// Whether an input, with some extra lag, is late for the forecast that's made on `today`.
fn World.is_late(self, input: Int, today: Date, lag: Int) -> Bool {
  @facts(input, [plus(today, @horizon - lag)]).is_late(today)
}

fn World.derivation(self, input: Int, today: Date) -> Text {
  target = plus(today, @horizon)
  facts = @facts(input, [target])
  available = facts.available() else panic("it's late")
  var text = "      The forecast made on {today} for {target} can't have it until {available}:\n"
  for at, used in reverse facts.used {
    below = @facts(at, used.keys())
    if not below.is_late(today) { continue }
    text.add("        line {at + 2}: {@text().lines()[at + 1]}\n")
    text.add("          needed for {written_as_runs(used)}\n")
    event = if is_source(at) { "that isn't all published" } else { "its month doesn't close" }
    own_waits = below.waits.filter(wait => wait.column == at and wait.day > today)
    for day in Set.of(own_waits.map(wait => wait.day)) {
      text.add("          but {event} until {day}\n")
    }
  }

  text
}

// The line that suggests lagging one source, or none if there's no such suggestion to make.
fn World.source_lag(self, input: Int, worst_day: Date, days: [Date]) -> Text? {
  facts = @facts(input, [plus(worst_day, @horizon)])
  drawn_on = List.filled_by(source_count, at => at).filter(at => not facts.used[at].is_empty())
  named = drawn_on.filter(at => @derivation(input, worst_day).contains(": source c{at} "))
  if named.size != 1 or drawn_on.size == 1 { return none }

  source = named[0]
  var lags: SourceLags = [0; source_count]
  for day in days {
    loop {
      late = @facts(input, [plus(day, @horizon)], lags).waits.filter(wait => wait.day > day)
      if late.is_empty() { break }
      if late.all(wait => wait.column != source) { return none }
      lags[source] += 1
    }
  }

  "      Or lag one source: put shift(c{source}, {lags[source]}) in place of c{source}\n"
}

// What `check` says of an input that leaks, or none if it doesn't.
fn World.leak(self, input: Int, days: [Date]) -> Text? {
  late_days = days.filter(day => @is_late(input, day, 0))
  var lag = 0, worst_day = try late_days.first()
  for day in late_days {
    while @is_late(input, day, lag) { (lag, worst_day) = (lag + 1, day) }
  }

  when = match 100 * late_days.size / days.size {
    100 if days.size == 1 => "{worst_day}"
    100 => "every forecast day"
    0 => "under 1% of forecast days"
    percent => "{percent}% of forecast days"
  }

  "LEAK  c{input}, on {when}\n{@derivation(input, worst_day)}"
    + "      Smallest extra lag: {lag.with_noun("day", "days")}, as in shift(c{input}, {lag})\n"
    + (@source_lag(input, worst_day, late_days) else "")
}

// All that `check` prints. `scope` is the end of its last line.
fn World.report(self, inputs: [Int], days: [Date], scope: Str = "") -> Text {
  var passes = "", leaks = List<Text>()
  for input in inputs {
    if @leak(input, days) is some(leak) { leaks.push(leak) } else { passes.add("ok    c{input}\n") }
  }

  var paragraphs = copy leaks
  if not passes.is_empty() { paragraphs.insert(0, passes) }
  unused = List
    .filled_by(@last() + 1, at => at)
    .filter(at => inputs.all(input => @facts(input, days[..1]).used[at].is_empty()))
    .map(at => "c{at}")
  if not unused.is_empty() {
    paragraphs.push("Not checked, since no input uses them: {unused.join(", ")}\n")
  }

  count = "{leaks.size.with_noun("leak", "leaks")} in {inputs.size.with_noun("input", "inputs")}"
  paragraphs.push("{count}{scope}.\n")
  paragraphs.join("\n")
}

// Picks columns, in any order and perhaps more than once.
type Picks = List<u8> where it.size <= 4

// The last column is always an input, since it tends to be the deepest.
fn World.inputs(self, picks: Picks) -> List<Int> {
  picks.map(pick => Int(pick) % (@last() + 1)) + [@last()]
}

fn input_line(inputs: [Int]) -> Text { "input {inputs.map(at => "c{at}").join(", ")}" }

fn written_as_runs(dates: Set<Date>) -> Text {
  var runs = List<Text>()
  for first in dates.keys().sorted() {
    if dates.has(plus(first, -1)) { continue }
    var last = first
    while dates.has(plus(last, 1)) { last = plus(last, 1) }
    runs.push(if last == first { "{first}" } else { "{first} to {last}" })
  }

  runs.join(", ")
}

// These take in a leap day.
fn date_of(today: Today) -> Date { plus(Date.of(2027, 1, 1) else panic("that's a date"), today) }

// The lag that a report suggests, or 0 if it has no leak.
fn lag_in(report: verdicts.Report) -> Int {
  rest = report.text.cut_text("Smallest extra lag: ").1
  expect report.has_leaks == (rest is not none)
  (rest else return 0).cut(' ').0.to_int() else panic("a lag is a number")
}

test "every column's dates match the model" (world: World, offset: Today) {
  today = date_of(offset)
  target = plus(today, world.horizon)
  var expected = "The forecast made on {today} is for {target}.\n"
  for at in 0..=world.last() {
    facts = world.facts(at, [target])
    status = match facts.available() {
      none => "known in advance"
      some(day) if day <= today => "available on {day}, in time"
      some(day) =>
        "available on {day}, {time.days_between(today, day).with_noun("day", "days")} too late"
    }

    expected.add("\nc{at}: {status}\n")
    for source, used in facts.used[..source_count] {
      if not used.is_empty() { expected.add("  c{source} for {written_as_runs(used)}\n") }
    }
  }

  file = definitions.read("{world.text()}input c{world.last()}")
  expect listing.dates(file, today.day_number()) == expected
}

fn expect_same_day(world: World, inputs: [Int], today: Date) {
  report = verdicts.check(definitions.read(world.text() + input_line(inputs)), today.day_number())
  expect report.text
    == world.report(Set.of(inputs).keys(), [today], ", for the forecast made on {today}")
  expect report.has_leaks == inputs.any(input => world.is_late(input, today, 0))
}

test "one day's whole report matches the model" (world: World, picks: Picks, offset: Today) {
  expect_same_day(world, world.inputs(picks), date_of(offset))
}

test "release days never make a column available sooner" (world: World, offset: Today) {
  released = definitions.read("{world.text()}input c0")
  plain = definitions.read("{World { ..world, releases: [none; source_count] }.text()}input c0")
  today = date_of(offset).day_number()
  for column in plain.columns {
    sooner = plain.trace(column, today).available_on()
    later = released.trace(column, today).available_on()
    expect if sooner is some(day) {
      later is some(release) and day <= release
    } else {
      later is none
    }
  }
}

// Each takes the formula just above it.
const one_of_each: List<Formula> = [
  :shift(1, -2),
  :shift_months(1, 1),
  :rolling(1, 2, :median),
  :centered(1, 1, :std),
  :monthly(1, :count),
  :month_to_date(1, :min),
  :weekly(1, :monday, :sum),
  :week_to_date(1, :tuesday, :max),
  :ratio(3, 1),
  :other(:unary(1, :sqrt)),
  :other(:extreme(3, 1, none, :min)),
]

test "every way to nest three functions matches the model, around a leap day" {
  formulas = List.filled_by(3, _ => Derived { formula: each(one_of_each), is_nested: true })
  world = World { sources: [:monthly(1), :in_advance, :daily(1)], formulas, horizon: 0 }
  leap_day = Date.of(2028, 2, 29) else panic("that's a date")
  for days in -1..=1 { expect_same_day(world, [world.last()], plus(leap_day, days)) }
}

test "the suggested shift mends a leak, and a shorter one doesn't" (
  world: World,
  nth: Nth,
  weekday: Weekday,
  offset: Today,
) {
  set_time_limit(120s)
  schedule = each(Schedule.day_of_month(nth), :weekdays(weekday, []))
  text = world.text(schedule)
  lag = lag_after_shift(text, world.last(), 0)
  expect not world.is_late(world.last(), schedule.next(date_of(offset)), lag)
  expect lag_after_shift(text, world.last(), lag) == 0
  if lag > 0 { expect lag_after_shift(text, world.last(), lag - 1) == 1 }
}

fn lag_after_shift(text: Str, column: Int, days: Int) -> Int {
  lag_in(verdicts.check(definitions.read("{text}x = shift(c{column}, {days})\ninput x"), none))
}

fn expect_same_schedule(world: World, inputs: [Int], schedule: Schedule) {
  report = verdicts.check(definitions.read(world.text(schedule) + input_line(inputs)), none)
  expect report.text == world.report(inputs, schedule.days())
  expect report.has_leaks == report.text.contains("LEAK")
}

// The model is asked about each of 4,800 forecast days, so these worlds are small.
type SmallWorld = World where it.formulas.size <= 2

test "a whole monthly schedule's report matches the model" (world: SmallWorld, nth: Nth) {
  set_time_limit(120s)
  expect_same_schedule(world, [world.last(), 0], :day_of_month(nth))
}

// Generated inputs seldom leak on only some days. Here c1 is only safe on a month's last day, c4
// leaks as a month begins, and c6 only when it looks back across a February of 28 days.
test "inputs that leak on only some days match the model, on each kind of schedule" {
  set_time_limit(120s)
  world = World {
    sources: [:in_advance, :monthly(0), :daily(4)],
    formulas: [
      Derived { formula: :monthly(1, :total), is_nested: true },
      Derived { formula: :shift_months(1, 1) },
      Derived { formula: :shift(3, -25) },
      Derived { formula: :shift_months(1, 1) },
    ],
    horizon: 0,
  }

  schedule = each(
    Schedule.every_day,
    :weekdays(:wednesday, []),
    :weekdays(:sunday, [:tuesday]),
    :day_of_month(3),
    :day_of_month(29),
  )
  expect_same_schedule(world, [6, 0, 1, 4], schedule)
}

// Weeks, months and releases seldom line up, so these inputs leak on only some days.
test "a mix of weeks, months and releases matches the model, on whole schedules" {
  set_time_limit(120s)
  world = World {
    sources: [:monthly(2), :daily(1), :weekly(:saturday, 3)],
    releases: [:weekdays(:friday, [:monday]), :day_of_month(30), none],
    formulas: [
      Derived { formula: :shift_months(3, 1) },
      Derived { formula: :weekly(3, :sunday, :total), is_nested: true },
      Derived { formula: :monthly(3, :total), is_nested: true },
      Derived { formula: :shift(2, 30) },
      Derived { formula: :shift_months(2, 1) },
    ],
    horizon: 0,
  }

  schedule = each(Schedule.weekdays(:tuesday, [:sunday]), :day_of_month(4))
  expect_same_schedule(world, [3, 6, 7], schedule)
}

// Divides a shifted formula by c2 from 40 days before, which is likely to be in time.
fn World.with_one_late_source(self, formula: Formula, days: Offset) -> World {
  formulas = [formula, :shift(1, days), :shift(3, 40), :ratio(2, 1)]
  World { ..self, formulas: formulas.map(next => Derived { formula: next }) }
}

test "a source's lag matches the model, on a whole schedule" (
  world: World,
  formula: Formula,
  shift: Offset,
  nth: Nth,
) {
  set_time_limit(120s)
  expect_same_schedule(world.with_one_late_source(formula, shift), [6], :day_of_month(nth))
}

test "pasting in a source's shift mends a leak, and a shorter one doesn't" (
  world: World,
  nth: Nth,
  weekday: Weekday,
) {
  set_time_limit(120s)
  schedule = each(Schedule.day_of_month(nth), :weekdays(weekday, []))
  text = world.text(schedule) + "source plan known in advance\nx = c{world.last()} * plan\ninput x"
  report = verdicts.check(definitions.read(text), none).text
  arguments = (report.cut_text("put shift(").1 else return).cut(')').0
  (source, some(number)) = arguments.cut_text(", ") else panic("a shift has two arguments")
  lag = number.to_int() else panic("a lag is a number")
  expect not leaks_after_pasting(text, source, lag)
  expect leaks_after_pasting(text, source, lag - 1)
}

fn leaks_after_pasting(text: Str, source: Str, lag: Int) -> Bool {
  lines = text.lines().map(line => {
    (name, some(formula)) = line.cut('=') else return "{line}"
    "{name}={formula.replace(source, "shift({source}, {lag})")}"
  })

  verdicts.check(definitions.read(lines.join("\n")), none).has_leaks
}

test "columns that no input uses change no verdict or lag" (
  world: World,
  others: World,
  picks: Picks,
  nth: Nth,
) {
  set_time_limit(120s)
  lines = world.text(Schedule.day_of_month(nth)).lines()
  spare = others.text().lines()[1..].map(with_spare_names)
  var mixed = ""
  for at in 0..max(lines.size, spare.size) {
    mixed.add("{spare.get(at) else ""}\n{lines.get(at) else ""}\n")
  }

  // Blank lines keep the line numbers the same.
  plain = lines.map(line => "\n{line}\n").join("")
  inputs = input_line(world.inputs(picks))
  expect checked_paragraphs(mixed + inputs) == checked_paragraphs(plain + inputs)
}

fn with_spare_names(line: Str) -> Text {
  var renamed = copy line
  for at in 0..=9 { renamed = renamed.replace("c{at}", "spare{at}") }
  renamed
}

fn checked_paragraphs(text: Str) -> List<Text> {
  report = verdicts.check(definitions.read(text), none).text
  report.split_text("\n\n")
    .filter(part => not part.starts_with("Not checked"))
    .map(part => "{part}")
}
