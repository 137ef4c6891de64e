// Tries the checker on generated files, and compares its reports with the slow model's in model/.
import time { Date }
import ./listing
import ./model/answers
import ./model/dates { Nth, Schedule, Weekday, plus }
import ./model/world { Derived, Formula, Offset, World, input_line, source_count }
import ./reader
import ./verdicts

// Days since 2027-01-01. These take in a leap day.
type Today = Int where 0 <= it <= 800

fn date_of(today: Today) -> Date { plus(Date.of(2027, 1, 1) else panic("that's a date"), today) }

// Picks columns, in any order and perhaps more than once.
type Picks = List<u8> where it.size <= 4

// The last column is always an input, since it tends to be the deepest.
fn World.inputs(self, picks: Picks) -> List<Int> {
  picks.map(pick => Int(pick) % (@last() + 1)) + [@last()]
}

// The reports for one forecast day.

test "every column's dates match the model" (world: World, offset: Today) {
  today = date_of(offset)
  file = reader.read("{world.text()}input c{world.last()}")
  expect listing.dates(file, today.day_number()) == answers.listing(world, today)
}

fn expect_same_day(world: World, inputs: [Int], today: Date) {
  report = verdicts.check(reader.read(world.text() + input_line(inputs)), today.day_number())
  expect report.text
    == answers.report(world, Set.of(inputs).keys(), [today], ", for the forecast made on {today}")
  expect report.has_leaks == inputs.any(input => answers.is_late(world, input, today, 0))
}

test "one day's whole report matches the model" (world: World, picks: Picks, offset: Today) {
  expect_same_day(world, world.inputs(picks), date_of(offset))
}

// Each takes the formula just above it.
const one_of_each: List<Formula> = [
  :shift(1, -2),
  :shift_months(1, 1),
  :rolling(1, 2, :median),
  :centered(1, 1, :std),
  :monthly(1, :count),
  :month_to_date(1, :min),
  :weekly(1, :monday, :sum),
  :week_to_date(1, :tuesday, :max),
  :ratio(3, 1),
  :other(:unary(1, :sqrt)),
  :other(:extreme(3, 1, none, :min)),
]

test "every way to nest three functions matches the model, around a leap day" {
  formulas = List.filled_by(3, _ => Derived { formula: each(one_of_each), is_nested: true })
  world = World { sources: [:monthly(1), :in_advance, :daily(1)], formulas, horizon: 0 }
  leap_day = Date.of(2028, 2, 29) else panic("that's a date")
  for days in -1..=1 { expect_same_day(world, [world.last()], plus(leap_day, days)) }
}

// The report for a schedule's whole 400 years.

fn expect_same_schedule(world: World, inputs: [Int], schedule: Schedule) {
  report = verdicts.check(reader.read(world.text(schedule) + input_line(inputs)), none)
  expect report.text == answers.report(world, inputs, schedule.days())
  expect report.has_leaks == report.text.contains("LEAK")
}

// The model is asked about each of 4,800 forecast days, so these worlds are small.
type SmallWorld = World where it.formulas.size <= 2

test "a whole monthly schedule's report matches the model" (world: SmallWorld, nth: Nth) {
  set_time_limit(120s)
  expect_same_schedule(world, [world.last(), 0], :day_of_month(nth))
}

// Generated inputs seldom leak on only some days. Here c1 is only safe on a month's last day, c4
// leaks as a month begins, and c6 only when it looks back across a February of 28 days.
test "inputs that leak on only some days match the model, on each kind of schedule" {
  set_time_limit(120s)
  world = World {
    sources: [:in_advance, :monthly(0), :daily(4)],
    formulas: [
      Derived { formula: :monthly(1, :total), is_nested: true },
      Derived { formula: :shift_months(1, 1) },
      Derived { formula: :shift(3, -25) },
      Derived { formula: :shift_months(1, 1) },
    ],
    horizon: 0,
  }

  schedule = each(
    Schedule.every_day,
    :weekdays(:wednesday, []),
    :weekdays(:sunday, [:tuesday]),
    :day_of_month(3),
    :day_of_month(29),
  )
  expect_same_schedule(world, [6, 0, 1, 4], schedule)
}

// Weeks, months and releases seldom line up, so these inputs leak on only some days.
test "a mix of weeks, months and releases matches the model, on whole schedules" {
  set_time_limit(120s)
  world = World {
    sources: [:monthly(2), :daily(1), :weekly(:saturday, 3)],
    releases: [:weekdays(:friday, [:monday]), :day_of_month(30), none],
    formulas: [
      Derived { formula: :shift_months(3, 1) },
      Derived { formula: :weekly(3, :sunday, :total), is_nested: true },
      Derived { formula: :monthly(3, :total), is_nested: true },
      Derived { formula: :shift(2, 30) },
      Derived { formula: :shift_months(2, 1) },
    ],
    horizon: 0,
  }

  schedule = each(Schedule.weekdays(:tuesday, [:sunday]), :day_of_month(4))
  expect_same_schedule(world, [3, 6, 7], schedule)
}

// Divides a shifted formula by c2 from 40 days before, which is likely to be in time.
fn World.with_one_late_source(self, formula: Formula, days: Offset) -> World {
  formulas = [formula, :shift(1, days), :shift(3, 40), :ratio(2, 1)]
  World { ..self, formulas: formulas.map(next => Derived { formula: next }) }
}

test "a source's lag matches the model, on a whole schedule" (
  world: World,
  formula: Formula,
  shift: Offset,
  nth: Nth,
) {
  set_time_limit(120s)
  expect_same_schedule(world.with_one_late_source(formula, shift), [6], :day_of_month(nth))
}

// What a change to a file does to its report.

test "release days never make a column available sooner" (world: World, offset: Today) {
  released = reader.read("{world.text()}input c0")
  plain = reader.read("{World { ..world, releases: [none; source_count] }.text()}input c0")
  today = date_of(offset).day_number()
  for column in plain.columns {
    sooner = plain.trace(column, today).available_on()
    later = released.trace(column, today).available_on()
    expect if sooner is some(day) {
      later is some(release) and day <= release
    } else {
      later is none
    }
  }
}

test "the suggested shift mends a leak, and a shorter one doesn't" (
  world: World,
  nth: Nth,
  weekday: Weekday,
  offset: Today,
) {
  set_time_limit(120s)
  schedule = each(Schedule.day_of_month(nth), :weekdays(weekday, []))
  text = world.text(schedule)
  lag = lag_after_shift(text, world.last(), 0)
  expect not answers.is_late(world, world.last(), schedule.next(date_of(offset)), lag)
  expect lag_after_shift(text, world.last(), lag) == 0
  if lag > 0 { expect lag_after_shift(text, world.last(), lag - 1) == 1 }
}

fn lag_after_shift(text: Str, column: Int, days: Int) -> Int {
  lag_in(verdicts.check(reader.read("{text}x = shift(c{column}, {days})\ninput x"), none))
}

// The lag that a report suggests, or 0 if it has no leak.
fn lag_in(report: verdicts.Report) -> Int {
  rest = report.text.cut_text("Smallest extra lag: ").1
  expect report.has_leaks == (rest is not none)
  (rest else return 0).cut(' ').0.to_int() else panic("a lag is a number")
}

test "pasting in a source's shift mends a leak, and a shorter one doesn't" (
  world: World,
  nth: Nth,
  weekday: Weekday,
) {
  set_time_limit(120s)
  schedule = each(Schedule.day_of_month(nth), :weekdays(weekday, []))
  text = world.text(schedule) + "source plan known in advance\nx = c{world.last()} * plan\ninput x"
  report = verdicts.check(reader.read(text), none).text
  arguments = (report.cut_text("put shift(").1 else return).cut(')').0
  (source, some(number)) = arguments.cut_text(", ") else panic("a shift has two arguments")
  lag = number.to_int() else panic("a lag is a number")
  expect not leaks_after_pasting(text, source, lag)
  expect leaks_after_pasting(text, source, lag - 1)
}

fn leaks_after_pasting(text: Str, source: Str, lag: Int) -> Bool {
  lines = text.lines().map(line => {
    (name, some(formula)) = line.cut('=') else return "{line}"
    "{name}={formula.replace(source, "shift({source}, {lag})")}"
  })

  verdicts.check(reader.read(lines.join("\n")), none).has_leaks
}

test "columns that no input uses change no verdict or lag" (
  world: World,
  others: World,
  picks: Picks,
  nth: Nth,
) {
  set_time_limit(120s)
  lines = world.text(Schedule.day_of_month(nth)).lines()
  spare = others.text().lines()[1..].map(with_spare_names)
  var mixed = ""
  for at in 0..max(lines.size, spare.size) {
    mixed.add("{spare.get(at) else ""}\n{lines.get(at) else ""}\n")
  }

  // Blank lines keep the line numbers the same.
  plain = lines.map(line => "\n{line}\n").join("")
  inputs = input_line(world.inputs(picks))
  expect checked_paragraphs(mixed + inputs) == checked_paragraphs(plain + inputs)
}

fn with_spare_names(line: Str) -> Text {
  var renamed = copy line
  for at in 0..=9 { renamed = renamed.replace("c{at}", "spare{at}") }
  renamed
}

fn checked_paragraphs(text: Str) -> List<Text> {
  report = verdicts.check(reader.read(text), none).text
  report.split_text("\n\n")
    .filter(part => not part.starts_with("Not checked"))
    .map(part => "{part}")
}
