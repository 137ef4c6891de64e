// Compares the reports with a slow model, which follows every single date with the standard
// library's calendar. It's written from the spec, and shares no code with the checker.
import time { Date }
import ./definitions
import ./listing
import ./verdicts

type Days = Int where 0 <= it <= 40
type Offset = Int where -40 <= it <= 40
type Months = Int where -3 <= it <= 13
type Back = Int where 1 <= it <= 3  // How many columns above this one an ingredient is.
type Today = Int where 0 <= it <= 800

type Source = daily(Days) | monthly(Days) | ahead(Days) | in_advance

type Statistic = total | sum | mean | average | median | min | max | std | count
type Unary = abs | log | exp | sqrt
type Extreme = min | max

table Operator | sign: Str {
  plus         | "+"
  minus        | "-"
  times        | "*"
  over         | "/"
}

type Formula =
  | shift(Back, Offset)
  | shift_months(Back, Months)
  | rolling(Back, Days, Statistic)
  | centered(Back, Days, Statistic)
  | monthly(Back, Statistic)
  | month_to_date(Back, Statistic)
  | ratio(Back, Back)
  | other(Pointwise)

// These only use the day itself. They're one case of Formula so that they don't crowd out the rest.
type Pointwise =
  | renamed(Back)
  | unary(Back, Unary)
  | arithmetic(Back, Back, Operator)
  | extreme(Back, Back, Back?, Extreme)

// If `is_nested`, the formulas that use this one spell it out in place of its column's name.
type Derived { formula: Formula, is_nested: Bool = false }

type Formulas = List<Derived> where it.size <= 6

// The columns are c0, c1 and so on, with the sources first. The last one is the input.
type World { sources: [Source; 3], formulas: Formulas, horizon: Days }

fn World.last(self) -> Int { 2 + @formulas.size }

fn World.text(self, schedule: Str = "") -> Text {
  var text = "forecast {@horizon} days ahead {schedule}\n"
  for at, source in @sources {
    publication = match source {
      :daily(days) => "delay {days} days"
      :monthly(days) => "monthly delay {days} days"
      :ahead(days) => "known {days} days ahead"
      :in_advance => "known in advance"
    }

    text.add("source c{at} {publication}\n")
  }

  for at in 3..=@last() { text.add("c{at} = {@formula_text(at)}\n") }

  text
}

fn World.is_nested(self, at: Int) -> Bool { at >= 3 and @formulas[at - 3].is_nested }

fn World.argument(self, at: Int) -> Text {
  if @is_nested(at) { @formula_text(at) } else { "c{at}" }
}

fn World.formula_text(self, at: Int) -> Text {
  match @formulas[at - 3].formula {
    :shift(of, days) => "shift({@argument(at - of)}, {days})"
    :shift_months(of, months) => "shift_months({@argument(at - of)}, {months})"
    :rolling(of, extra, kind) => "rolling_{kind.name}({@argument(at - of)}, {extra + 1})"
    :centered(of, side, kind) => "centered_{kind.name}({@argument(at - of)}, {2 * side + 1})"
    :monthly(of, kind) => "monthly_{kind.name}({@argument(at - of)})"
    :month_to_date(of, kind) => "month_to_date_{kind.name}({@argument(at - of)})"
    :ratio(left, right) => "{@argument(at - left)} / (1 + {@argument(at - right)})"
    :other(:renamed(of)) => @argument(at - of)
    :other(:unary(of, function)) => "-{function.name}({@argument(at - of)})"
    :other(:arithmetic(left, right, operator)) =>
      "0.5*{@argument(at - left)}{operator.sign}{@argument(at - right)}"
    :other(:extreme(first, second, third, function)) => {
      more = if third is some(of) { ", {@argument(at - of)}" } else { "" }
      "{function.name}({@argument(at - first)}, {@argument(at - second)}{more})"
    }
  }
}

fn Formula.arguments(self) -> List<Back> {
  match self {
    :shift(of, _) | :shift_months(of, _) | :rolling(of, _, _) | :centered(of, _, _) => [of]
    :monthly(of, _) | :month_to_date(of, _) | :other(:renamed(of) | :unary(of, _)) => [of]
    :ratio(a, b) | :other(:arithmetic(a, b, _) | :extreme(a, b, none, _)) => [a, b]
    :other(:extreme(a, b, some(c), _)) => [a, b, c]
  }
}

// The dates of its arguments that a formula's value for one date uses.
fn Formula.dates_used(self, date: Date) -> List<Date> {
  match self {
    :shift(_, days) => [plus(date, -days)]
    :shift_months(_, months) => [date.plus_months(-months) else panic("that's near 2027")]
    :rolling(_, extra, _) => plus(date, -extra).through(date)
    :centered(_, side, _) => plus(date, -side).through(plus(date, side))
    :monthly(_, _) => month_start(date).through(month_end(date))
    :month_to_date(_, _) => month_start(date).through(date)
    :ratio(_, _) | :other(_) => [date]
  }
}

// The dates of each source that a value uses, and the days that it has to wait for.
type Facts { used: [Set<Date>; 3] = [Set(), Set(), Set()], waits: List<Date> = [] }

fn plus(date: Date, days: Int) -> Date { date.plus_days(days) else panic("that's near 2027") }
fn month_start(date: Date) -> Date { date.year_month().first_day() }
fn month_end(date: Date) -> Date { date.year_month().last_day() }

fn World.gather(self, at: Int, dates: [Date], edit facts: Facts) {
  if at < 3 {
    for date in dates {
      facts.used[at].add(date)
      match @sources[at] {
        :daily(days) => facts.waits.push(plus(date, days))
        :ahead(days) => facts.waits.push(plus(date, -days))
        :in_advance => {}
        :monthly(days) => {
          facts.used[at].extend(month_start(date).through(month_end(date)))
          facts.waits.push(plus(month_end(date), days))
        }
      }
    }

    return
  }

  formula = @formulas[at - 3].formula
  var used = Set<Date>()
  for date in dates {
    used.extend(formula.dates_used(date))
    if formula is :monthly(_, _) { facts.waits.push(month_end(date)) }
  }

  for back in formula.arguments() { @gather(at - back, used.keys(), edit facts) }
}

fn World.facts(self, at: Int, date: Date) -> Facts {
  var facts = Facts {}
  @gather(at, [date], edit facts)
  facts
}

// Whether the input, with some extra lag, is late for the forecast that's made on `today`.
fn World.is_late(self, today: Date, lag: Int) -> Bool {
  @facts(@last(), plus(today, @horizon - lag)).waits.any(day => day > today)
}

fn written_as_runs(dates: Set<Date>) -> Text {
  var runs = List<Text>()
  for first in dates.keys().sorted() {
    if dates.has(plus(first, -1)) { continue }
    var last = first
    while dates.has(plus(last, 1)) { last = plus(last, 1) }
    runs.push(if last == first { "{first}" } else { "{first} to {last}" })
  }

  runs.join(", ")
}

// These take in a leap day.
fn date_of(today: Today) -> Date { plus(Date.of(2027, 1, 1) else panic("that's a date"), today) }

// The lag that a report suggests, or 0 if it has no leak.
fn lag_in(report: verdicts.Report) -> Int {
  rest = report.text.cut_text("Smallest extra lag: ").1
  expect report.has_leaks == (rest is not none)
  (rest else return 0).cut(' ').0.to_int() else panic("a lag is a number")
}

test "every column's dates match the model" (world: World, offset: Today) {
  today = date_of(offset)
  target = plus(today, world.horizon)
  var expected = "The forecast made on {today} is for {target}.\n"
  for at in 0..=world.last() {
    facts = world.facts(at, target)
    status = match facts.waits.max() {
      none => "known in advance"
      some(day) if day <= today => "available on {day}, in time"
      some(day) =>
        "available on {day}, {time.days_between(today, day).with_noun("day", "days")} too late"
    }

    expected.add("\nc{at}: {status}\n")
    for source, used in facts.used {
      if not used.is_empty() { expected.add("  c{source} for {written_as_runs(used)}\n") }
    }
  }

  file = definitions.read("{world.text()}input c{world.last()}")
  expect listing.dates(file, today.day_number()) == expected
}

test "one day's verdict and lag match the model" (world: World, offset: Today) {
  today = date_of(offset)
  report =
    verdicts.check(definitions.read("{world.text()}input c{world.last()}"), today.day_number())
  lag = lag_in(report)
  expect not world.is_late(today, lag)
  if lag == 0 { return }

  expect world.is_late(today, lag - 1)
  available =
    world.facts(world.last(), plus(today, world.horizon)).waits.max() else panic("it's late")
  expect report.text.contains("can't have it until {available}:")
  expect report.text.lines()
    .any(line => line.trim().starts_with("but") and line.ends_with("{available}"))
}

type Nth = Int where 1 <= it <= 31

test "the suggested shift mends a leak, and a shorter one doesn't" (
  world: World,
  nth: Nth,
  offset: Today,
) {
  text = world.text("on day {nth} of each month")
  lag = lag_after_shift(text, world.last(), 0)
  expect not world.is_late(date_of(offset).with_day(nth), lag)
  expect lag_after_shift(text, world.last(), lag) == 0
  if lag > 0 { expect lag_after_shift(text, world.last(), lag - 1) == 1 }
}

fn lag_after_shift(text: Str, column: Int, days: Int) -> Int {
  lag_in(verdicts.check(definitions.read("{text}x = shift(c{column}, {days})\ninput x"), none))
}
