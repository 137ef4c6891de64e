// A file of definitions that a test can generate, and the text that it's written as.
import ./dates { Schedule, Weekday }

pub const source_count = 3

pub type Days = Int where 0 <= it <= 40
pub type Offset = Int where -40 <= it <= 40
pub type Months = Int where -3 <= it <= 13

// How many columns above this one an ingredient is. The first formula has only the sources above
// it.
pub type Back = Int where 1 <= it <= source_count

pub type Source = daily(Days) | weekly(Weekday, Days) | monthly(Days) | ahead(Days) | in_advance

pub type Statistic = total | sum | mean | average | median | min | max | std | count
pub type Unary = abs | log | exp | sqrt
pub type Extreme = min | max

pub table Operator | sign: Str {
  plus             | "+"
  minus            | "-"
  times            | "*"
  over             | "/"
}

pub type Formula =
  | shift(Back, Offset)
  | shift_months(Back, Months)
  | rolling(Back, Days, Statistic)
  | centered(Back, Days, Statistic)
  | monthly(Back, Statistic)
  | month_to_date(Back, Statistic)
  | weekly(Back, Weekday, Statistic)
  | week_to_date(Back, Weekday, Statistic)
  | ratio(Back, Back)
  | other(Pointwise)

// These only use the day itself. They're one case of Formula so that they don't crowd out the rest.
pub type Pointwise =
  | renamed(Back)
  | unary(Back, Unary)
  | arithmetic(Back, Back, Operator)
  | extreme(Back, Back, Back?, Extreme)

// If `is_nested`, the formulas that use this one spell it out in place of its column's name.
pub data Derived { formula: Formula, is_nested: Bool = false }

pub type Formulas = List<Derived> where it.size <= 6

// The columns are c0, c1 and so on, with the sources first. A source that's known in advance
// ignores its place in `releases`.
pub data World {
  sources: [Source; source_count],
  releases: [Schedule?; source_count] = [none; source_count],
  formulas: Formulas,
  horizon: Days,
}

pub fn World.last(self) -> Int { source_count + @formulas.size - 1 }

pub fn is_source(at: Int) -> Bool { at < source_count }

pub fn World.derived(self, at: Int) -> Derived { @formulas[at - source_count] }

pub fn World.is_nested(self, at: Int) -> Bool { not is_source(at) and @derived(at).is_nested }

// The whole file but its `input` line.
pub fn World.text(self, schedule: Schedule? = none) -> Text {
  var text = "forecast {@horizon} days ahead {schedule?.written() else ""}\n"
  for at, source in @sources {
    publication = match source {
      :daily(days) => "delay {days} days"
      :weekly(ending, days) => "weekly ending {ending.name} delay {days} days"
      :monthly(days) => "monthly delay {days} days"
      :ahead(days) => "known {days} days ahead"
      :in_advance => "known in advance"
    }

    text.add("source c{at} {publication}")
    if source is not :in_advance and @releases[at] is some(released) {
      text.add(" released {released.written()}")
    }

    text.add("\n")
  }

  for at in source_count..=@last() { text.add("c{at} = {@formula_text(at)}\n") }

  text
}

fn World.argument(self, at: Int) -> Text {
  if @is_nested(at) { @formula_text(at) } else { "c{at}" }
}

fn World.formula_text(self, at: Int) -> Text {
  match @derived(at).formula {
    :shift(of, days) => "shift({@argument(at - of)}, {days})"
    :shift_months(of, months) => "shift_months({@argument(at - of)}, {months})"
    :rolling(of, extra, kind) => "rolling_{kind.name}({@argument(at - of)}, {extra + 1})"
    :centered(of, side, kind) => "centered_{kind.name}({@argument(at - of)}, {2 * side + 1})"
    :monthly(of, kind) => "monthly_{kind.name}({@argument(at - of)})"
    :month_to_date(of, kind) => "month_to_date_{kind.name}({@argument(at - of)})"
    :weekly(of, ending, kind) => "weekly_{kind.name}({@argument(at - of)}, ending {ending.name})"
    :week_to_date(of, ending, kind) =>
      "week_to_date_{kind.name}({@argument(at - of)}, ending {ending.name})"
    :ratio(left, right) => "{@argument(at - left)} / (1 + {@argument(at - right)})"
    :other(:renamed(of)) => @argument(at - of)
    :other(:unary(of, function)) => "-{function.name}({@argument(at - of)})"
    :other(:arithmetic(left, right, operator)) =>
      "0.5*{@argument(at - left)}{operator.sign}{@argument(at - right)}"
    :other(:extreme(first, second, third, function)) => {
      more = if third is some(of) { ", {@argument(at - of)}" } else { "" }
      "{function.name}({@argument(at - first)}, {@argument(at - second)}{more})"
    }
  }
}

pub fn input_line(inputs: [Int]) -> Text { "input {inputs.map(at => "c{at}").join(", ")}" }
