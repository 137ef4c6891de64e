// Reads a column's formula, such as `rolling_mean(shift(sales, 7), 28) / 2`, into steps.
import scan { Scanner }
import ./calendar { Weekday }
import ./definitions { Column }
import ./step { Span, Step, StepId, are_sound, depends_on }
import ./words

type Function =
  | shift
  | shift_months
  | rolling
  | centered
  | monthly
  | month_to_date
  | weekly
  | week_to_date
  | unary
  | extreme

const digits = ascii_set("0123456789")

const statistics: List<Text> = [
  "total", "sum", "mean", "average", "median", "min", "max", "std", "count",
]

table plain_function(name: Str) -> Function? {
  "shift"                           => :shift
  "shift_months"                    => :shift_months
  "abs" or "log" or "exp" or "sqrt" => :unary
  "min" or "max"                    => :extreme
  else                              => none
}

// The functions whose names end in a statistic, as `rolling_mean` does.
table summary_function(prefix: Str) -> Function? {
  "rolling"       => :rolling
  "centered"      => :centered
  "monthly"       => :monthly
  "month_to_date" => :month_to_date
  "weekly"        => :weekly
  "week_to_date"  => :week_to_date
  else            => none
}

fn function_named(name: Str) -> Function? {
  if name.cut_last('_') is (prefix, some(statistic)) and statistics.has(statistic) {
    return summary_function(prefix)
  }

  plain_function(name)
}

pub spec fn can_build_on(steps: [Step], columns: Map<Text, Column>) -> Bool {
  are_sound(steps) and every _, column in columns { column.is_within(steps) }
}

// Whether `value` depends on all that's been read: each name that was looked up, and each step that
// was added from `first_step` on. An ingredient that was dropped could leak unnoticed.
pub spec fn keeps_everything(steps: [Step], value: Int, first_step: Int) -> Bool {
  0 <= value < steps.size
    and every look_up returned id { depends_on(steps, value, id) }
    and every id in first_step..steps.size { depends_on(steps, value, id) }
}

// Adds a formula's steps, and returns the one that gives its value. `columns` has the sources and
// columns that it may use.
pub fn read(edit line: Scanner, edit steps: List<Step>, columns: Map<Text, Column>) -> StepId {
  max_depth 200
  proved require can_build_on(steps, columns)
  claim if succeeds { are_sound(steps) and (old steps).is_prefix_of(steps) }
  claim if succeeds { keeps_everything(steps, result, old steps.size) }

  // Arithmetic needs both of its sides, so the order of operations makes no difference to timing.
  var value = read_operand(edit line, edit steps, columns)
  while line.eat_token("+") or line.eat_token("-") or line.eat_token("*") or line.eat_token("/") {
    invariant are_sound(steps) and (old steps).is_prefix_of(steps)
    invariant keeps_everything(steps, value, old steps.size)

    right = read_operand(edit line, edit steps, columns)
    value = add(edit steps, :combine(value, right))
  }

  value
}

fn read_operand(edit line: Scanner, edit steps: List<Step>, columns: Map<Text, Column>) -> StepId {
  proved require can_build_on(steps, columns)
  claim if succeeds { are_sound(steps) and (old steps).is_prefix_of(steps) }
  claim if succeeds { keeps_everything(steps, result, old steps.size) }

  _ = line.eat_token("-")
  if line.eat_token("(") {
    value = read(edit line, edit steps, columns)
    line.expect_token(")")
    return value
  }

  at = words.next_offset(edit line)
  if line.peek_byte() is some('0'..='9') {
    line.skip_while(digits)
    if line.eat(".") { line.skip_while(digits) }
    return add(edit steps, :constant)
  }

  name = words.word(edit line)
  if name.is_empty() {
    fail line.error_at(at, "expected a name, a number or a function")
  }

  if not line.eat_token("(") { return look_up(name, columns, line, at) }

  function = function_named(name) else fail line.error_at(at, "there's no function called {name}")
  value = read_arguments(function, edit line, edit steps, columns)
  line.expect_token(")")
  value
}

fn look_up(name: Str, columns: Map<Text, Column>, line: Scanner, at: Size) -> StepId {
  claim succeeds == columns.has(name)
  claim if succeeds { columns.get(name)?.step == result }

  column = columns.get(name) else fail line.error_at(at, "{name} isn't defined above this line")
  column.step
}

fn read_arguments(
  function: Function,
  edit line: Scanner,
  edit steps: List<Step>,
  columns: Map<Text, Column>,
) -> StepId {
  proved require can_build_on(steps, columns)
  claim if succeeds { are_sound(steps) and (old steps).is_prefix_of(steps) }
  claim if succeeds { keeps_everything(steps, result, old steps.size) }

  var of = read(edit line, edit steps, columns)
  match function {
    :shift => {
      line.expect_token(",")
      add(edit steps, shift(of, words.signed_count(edit line)))
    }
    :shift_months => {
      line.expect_token(",")
      add(edit steps, :months_ago(of, words.signed_count(edit line)))
    }
    :rolling => add(edit steps, :window(of, read_window(edit line, is_centered: false)))
    :centered => add(edit steps, :window(of, read_window(edit line, is_centered: true)))
    :monthly => add(edit steps, :whole(of, :month))
    :month_to_date => add(edit steps, :to_date(of, :month))
    :weekly => add(edit steps, :whole(of, :week(read_ending(edit line))))
    :week_to_date => add(edit steps, :to_date(of, :week(read_ending(edit line))))
    :unary => of
    :extreme => {
      // A lone argument could be meant as the extreme of all time, which isn't checked.
      line.expect_token(",")
      loop {
        invariant keeps_everything(steps, of, old steps.size)

        other = read(edit line, edit steps, columns)
        of = add(edit steps, :combine(of, other))
        if not line.eat_token(",") { return of }
      }
    }
  }
}

fn read_window(edit line: Scanner, is_centered: Bool) -> Span {
  line.expect_token(",")
  at = words.next_offset(edit line)
  days = words.count(edit line)
  if days == 0 { fail line.error_at(at, "a window needs at least 1 day") }
  if not is_centered { return Span { first: 1 - days, last: 0 } }

  // Tools disagree on which side gets the spare day, and a wrong guess could hide a leak.
  if days % 2 == 0 {
    fail line.error_at(at, "a centered window needs an odd number of days, so shift a rolling one")
  }

  Span { first: -(days / 2), last: days / 2 }
}

fn read_ending(edit line: Scanner) -> Weekday {
  at = words.next_offset(edit line)
  if not line.eat_token(",") {
    fail line.error_at(at, "expected a comma and the week's last day, as in `, ending Sunday`")
  }

  words.week_ending(edit line)
}

// The step that gives another's value from some days earlier.
pub fn shift(of: StepId, days: Int) -> Step { :window(of, Span { first: -days, last: -days }) }

pub fn add(edit steps: List<Step>, step: Step) -> StepId {
  claim steps == old steps + [step] and (old steps).is_prefix_of(steps) and result == old steps.size

  steps.push(step)
  steps.size - 1
}
