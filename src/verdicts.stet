// The report of `hindsight check`.
import ./calendar { Day }
import ./definitions { Column, Definitions }
import ./derivation
import ./leaks { Leak }
import ./source_lags { SourceLag }

pub data Report { text: Text, has_leaks: Bool }

// What's found for one input, and the lines that say so.
data Verdict { leak: Leak?, source_lag: SourceLag?, text: Text }

// Whether a verdict is the true one for an input, and its text gives that input's name and lag.
spec fn Verdict.is_right(self, file: Definitions, input: Column, days: [Day]) -> Bool {
  leaks.is_right(@leak, file.steps, input.step, file.horizon, days)
    and (@leak is none) == leaks.is_safe(file.steps, input.step, 0, file.horizon, days)
    and source_lags.is_right(@source_lag, file, input.step, @leak, days)
    and match @leak {
      none => @text == "ok    {input.name}\n"
      some(leak) => states_leak(@text, input.name, leak.extra_lag, @source_lag)
    }
}

spec fn states_leak(text: Str, name: Str, lag: Int, source_lag: SourceLag?) -> Bool {
  last_line = match source_lag {
    none => ""
    some(other) => "      Or lag one source: put shift({other.source.name}, {other.lag}) "
      + "in place of {other.source.name}\n"
  }

  text.starts_with("LEAK  {name}, on ")
    and text.ends_with(
      "Smallest extra lag: {lag.with_noun("day", "days")}, as in shift({name}, {lag})\n{last_line}"
    )
}

// Each verdict appears once: the inputs that pass, and then each leak as a paragraph.
spec fn laid_out(verdicts: [Verdict]) -> [u8] {
  passes = verdicts.flat_map(verdict => if verdict.leak is none { verdict.text.bytes } else { [] })
  rest =
    verdicts.flat_map(verdict => if verdict.leak is none { [] } else { "\n{verdict.text}".bytes })
  if passes.is_empty() and not rest.is_empty() { rest[1..] } else { passes + rest }
}

// Checks every forecast in the file's schedule, or else just the one that's made on `only_day`.
pub fn check(file: Definitions, only_day: Day?) -> Report {
  claim result.has_leaks == any input in file.inputs {
    not leaks.is_safe(file.steps, input.step, 0, file.horizon, days_to_check(file, only_day))
  }

  // The text has each input's true verdict, and nothing else before the summary.
  spec judged = judge(file, days_to_check(file, only_day))
  claim judged.size == file.inputs.size and every at, input in file.inputs {
    judged[at].is_right(file, input, days_to_check(file, only_day))
  }

  claim result.text
    == laid_out(judged) + summary(file, judged.count(verdict => verdict.leak is not none), only_day)

  verdicts = judge(file, days_to_check(file, only_day))
  leak_count = verdicts.count(verdict => verdict.leak is not none)
  Report {
    text: lay_out(verdicts) + summary(file, leak_count, only_day),
    has_leaks: leak_count > 0,
  }
}

fn judge(file: Definitions, days: [Day]) -> List<Verdict> {
  claim result.size == file.inputs.size
  claim every at, input in file.inputs { result[at].is_right(file, input, days) }

  findings = leaks.find(file.steps, file.inputs.map(input => input.step), file.horizon, days)
  lags = source_lags.find(file, findings, days)
  var verdicts = List<Verdict>()
  for at, input in file.inputs {
    invariant verdicts.size == at
      and every done in 0..at { verdicts[done].is_right(file, file.inputs[done], days) }

    if findings[at] is some(leak) {
      proof leaks.no_false_alarm(leak, file.steps, input.step, file.horizon, days)
      text = describe(file, input, leak, lags[at], days.size)
      verdicts.push(Verdict { leak, source_lag: lags[at], text })
    } else {
      verdicts.push(Verdict { leak: none, source_lag: none, text: "ok    {input.name}\n" })
    }
  }

  verdicts
}

fn lay_out(verdicts: [Verdict]) -> Text {
  claim result == laid_out(verdicts)

  var passes = "", rest = ""
  for verdict in verdicts {
    if verdict.leak is none { passes.add(verdict.text) } else { rest.add("\n{verdict.text}") }
  }

  if passes.is_empty() and not rest.is_empty() { rest[1..] } else { passes + rest }
}

fn summary(file: Definitions, leak_count: Int, only_day: Day?) -> Text {
  var text = ""

  // An input that was left off the list would otherwise seem to have passed.
  unused = file.unused_columns().map(column => column.name)
  if not unused.is_empty() {
    text.add("\nNot checked, since no input uses them: {unused.join(", ")}\n")
  }

  inputs = file.inputs.size.with_noun("input", "inputs")
  scope = if only_day is some(day) {
    ", for the forecast made on {calendar.format(day)}"
  } else {
    ""
  }

  text + "\n{leak_count.with_noun("leak", "leaks")} in {inputs}{scope}.\n"
}

fn days_to_check(file: Definitions, only_day: Day?) -> List<Day> {
  // The claims on `check` call this too, so they wouldn't notice if it left a day out.
  claim if only_day is some(day) { result == [day] } else { result == file.schedule.days() }

  if only_day is some(day) { [day] } else { file.schedule.days() }
}

fn describe(
  file: Definitions,
  input: Column,
  leak: Leak,
  source_lag: SourceLag?,
  day_count: Size,
) -> Text {
  proved require input.is_within(file.steps)
  claim states_leak(result, input.name, leak.extra_lag, source_lag)

  extra = leak.extra_lag.with_noun("day", "days")
  days = if day_count == 1 {
    calendar.format(leak.worst_day)
  } else {
    share(leak.leaking_days, day_count)
  }

  var text = "LEAK  {input.name}, on {days}\n"
  for line in derivation.explain(file, input, leak.worst_day) { text.add("      {line}\n") }
  text.add("      Smallest extra lag: {extra}, as in shift({input.name}, {leak.extra_lag})\n")
  SourceLag { source, lag } = source_lag else return text
  text + "      Or lag one source: put shift({source.name}, {lag}) in place of {source.name}\n"
}

fn share(part: Size, whole: Size) -> Text {
  if part == whole { return "every forecast day" }
  if part * 100 < whole { return "under 1% of forecast days" }
  "{part * 100 / whole}% of forecast days"
}

expect share(1, 101) == "under 1% of forecast days"
expect share(999, 1000) == "99% of forecast days"
expect share(1, 100) == "1% of forecast days"
