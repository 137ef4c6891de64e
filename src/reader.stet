// Reads the analyst's file, which has one statement on each line.
import scan { Scanner }
import ./definitions { Column, Definitions }
import ./formula
import ./schedule { Schedule }
import ./step { Step, StepId }
import ./timetable
import ./words { Count }

// `at` is none if the mistake is something that the file lacks.
pub data Mistake { at: scan.Position?, message: Text }

type Reader {
  forecast: (Count, Schedule)? = none,
  steps: List<Step> = [],
  columns: Map<Text, Column> = Map(),
  inputs: Map<Text, Column> = Map(),
}

spec fn Reader.is_sound(self) -> Bool {
  formula.can_build_on(@steps, @columns)
    and every name, input in @inputs { @columns.get(name) == input }
}

// Whether all that had been read is still there, unchanged.
spec fn Reader.keeps(self, earlier: Reader) -> Bool {
  earlier.steps.is_prefix_of(@steps)
    and (earlier.forecast is none or @forecast == earlier.forecast)
    and every name, column in earlier.columns { @columns.get(name) == column }
    and every name, input in earlier.inputs { @inputs.get(name) == input }
}

spec fn is_acted_on(line: Str) -> Bool {
  statement = line.cut('#').0
  statement.is_blank() or Reader.read_statement(_, statement) returned _
}

pub fn read(text: Str) -> Definitions {
  // A file that gives nothing to check can't pass.
  claim if succeeds { not result.inputs.is_empty() }

  // Each line is acted on, unless it has only a comment or whitespace.
  spec lines = text.trim_prefix("\u{feff}").lines()
  claim if succeeds {
    every line in lines { is_acted_on(line) }
  }

  // What a line added is still there at the end.
  claim if succeeds {
    every Reader.read_statement(so_far) returned _ {
      so_far.steps.is_prefix_of(result.steps)
        and (so_far.forecast is none or so_far.forecast == (result.horizon, result.schedule))
        and every _, column in so_far.columns { result.columns.has(column) }
        and every _, input in so_far.inputs { result.inputs.has(input) }
    }
  }

  var reader = Reader {}
  for index, line in text.trim_prefix("\u{feff}").lines() {
    invariant every done in 0..index { is_acted_on(lines[done]) }
    invariant every Reader.read_statement(so_far) returned _ { reader.keeps(so_far) }

    expect_one_line(line, index + 1)
    (statement, _) = line.cut('#')
    if statement.is_blank() { continue }
    reader.read_statement(statement, index + 1) catch e {
      (column, message) = match e {
        scan.ParseError(error) => (error.column, error.message)
        TooDeep(_) => (1, "this formula is nested too deeply, so split it into columns")
      }

      fail Mistake { at: scan.Position { line: index + 1, column }, message }
    }
  }

  (horizon, schedule) = reader.forecast else fail missing("forecast 7 days ahead")
  inputs = reader.inputs.values()
  if inputs.is_empty() { fail missing("input NAME") }
  Definitions(horizon, schedule, reader.steps, reader.columns.values(), inputs)
}

// Editors disagree on whether these characters end a line, so what looks like a statement could be
// part of the comment or the statement above it. Whitespace around a line hides nothing.
fn expect_one_line(line: Str, line_number: Int) {
  indent = line.size - line.trim_start().size
  for at, c in line.trim().char_list() {
    if c is '\r' | '\u{b}' | '\u{c}' | '\u{85}' | '\u{2028}' | '\u{2029}' {
      code = Int(c).hex(4).upper_ascii()
      fail Mistake {
        at: scan.Position { line: line_number, column: indent + at + 1 },
        message: "this is an unusual line break (U+{code}), so type an ordinary one",
      }
    }
  }
}

fn missing(example: Str) -> Mistake {
  Mistake { at: none, message: "the file needs a line such as `{example}`" }
}

fn Reader.read_statement(edit self, statement: Str, line_number: Int) {
  proved require @is_sound()
  claim if succeeds { @is_sound() and @keeps(old self) }

  var line = scan.new(statement)
  if is_column(line) {
    @read_column(edit line, statement, line_number)
  } else if words.eat(edit line, "source") {
    name = @read_new_name(edit line)
    @steps.push(:source(timetable.read_publication(edit line)))
    @define(name, statement, line_number, @steps.size - 1)
  } else if words.eat(edit line, "input") {
    @read_inputs(edit line)
  } else if words.eat(edit line, "forecast") {
    if @forecast is not none { fail line.error_at(0, "a file can only have one forecast") }
    horizon = words.days(edit line)
    words.expect_word(edit line, "ahead")
    @forecast = (horizon, timetable.read_schedule(edit line) else :daily)
  } else {
    fail line.error_at(0, "expected `forecast`, `source`, `input` or `NAME = FORMULA`")
  }

  if line.skip_to_token() is not none { fail line.error("expected the end of the line") }
}

fn Reader.read_column(edit self, edit line: Scanner, statement: Str, line_number: Int) {
  proved require @is_sound()
  claim if succeeds { @is_sound() and @keeps(old self) }

  // The new column stands for its whole formula, and not for a part of it.
  claim if succeeds {
    any Reader.read_new_name returned name {
      @columns.get(name) is some(column)
        and formula.keeps_everything(@steps, column.step, old @steps.size)
    }
  }

  first_step = @steps.size
  name = @read_new_name(edit line)
  line.expect_token("=")
  value = formula.read(edit line, edit @steps, @columns)

  // A column that only renames another still needs a step of its own.
  if value < first_step { _ = formula.add(edit @steps, formula.shift(value, 0)) }
  @define(name, statement, line_number, first_step)
}

// No word is reserved, so a column can be called `forecast`.
fn is_column(take line: Scanner) -> Bool {
  _ = words.word(edit line)
  line.eat_token("=")
}

fn Reader.read_new_name(self, edit line: Scanner) -> Text {
  claim if succeeds { not @columns.has(result) }

  at = words.next_offset(edit line)
  name = words.name(edit line)
  if @columns.get(name) is some(earlier) {
    fail line.error_at(at, "{name} is already defined on line {earlier.line}")
  }

  name
}

// Gives a name to the newest step.
fn Reader.define(edit self, name: Str, statement: Str, line: Int, first_step: StepId) {
  proved require @is_sound() and 0 <= first_step < @steps.size and not @columns.has(name)
  claim @is_sound() and @keeps(old self)

  step = @steps.size - 1
  @columns[name] = Column {
    name,
    line,
    statement: statement.words().list().join(" "),
    first_step,
    step,
  }
}

fn Reader.read_inputs(edit self, edit line: Scanner) {
  proved require @is_sound()
  claim if succeeds { @is_sound() and @keeps(old self) }

  // Each name becomes an input, and none from an earlier line is lost.
  claim if succeeds {
    every words.name returned name {
      @inputs.get(name) == @columns.get(name) and @inputs.has(name)
    }
  }

  claim every name, _ in old @inputs { @inputs.has(name) }

  loop {
    // Without this, the proof needs the longer search.
    invariant identical(@columns, old @columns) and every words.name returned name {
      @inputs.get(name) == @columns.get(name) and @inputs.has(name)
    }

    at = words.next_offset(edit line)
    name = words.name(edit line)
    @inputs[name] =
      @columns.get(name) else fail line.error_at(at, "{name} isn't defined above this line")
    if not line.eat_token(",") { return }
  }
}
