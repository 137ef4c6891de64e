// The report of `hindsight check`.
import ./calendar { Day }
import ./definitions { Column, Definitions }
import ./derivation
import ./leaks { Leak }

pub data Report { text: Text, has_leaks: Bool }

// Checks every forecast in the file's schedule, or else just the one that's made on `only_day`.
pub fn check(file: Definitions, only_day: Day?) -> Report {
  claim result.has_leaks == any input in file.inputs {
    not leaks.is_safe(file.steps, input.step, 0, file.horizon, days_to_check(file, only_day))
  }

  days = days_to_check(file, only_day)
  findings = leaks.find(file.steps, file.inputs.map(input => input.step), file.horizon, days)
  prove every at in 0..findings.size {
    (findings[at] is none) == leaks.is_safe(file.steps, file.inputs[at].step, 0, file.horizon, days)
  } by {
    if findings[at] is some(leak) {
      leaks.no_false_alarm(leak, file.steps, file.inputs[at].step, file.horizon, days)
    }
  }

  var text = ""
  for at, input in file.inputs {
    if findings[at] is none { text.add("ok    {input.name}\n") }
  }

  for at, input in file.inputs {
    leak = findings[at] else continue
    if not text.is_empty() { text.add("\n") }
    text.add(describe(file, input, leak, days.size))
  }

  // An input that was left off the list would otherwise seem to have passed.
  unused = file.unused_columns().map(column => column.name)
  if not unused.is_empty() {
    text.add("\nNot checked, since no input uses them: {unused.join(", ")}\n")
  }

  leak_count = findings.count(finding => finding is not none)
  inputs = file.inputs.size.with_noun("input", "inputs")
  scope = if only_day is some(day) {
    ", for the forecast made on {calendar.format(day)}"
  } else {
    ""
  }

  text.add("\n{leak_count.with_noun("leak", "leaks")} in {inputs}{scope}.\n")
  Report { text, has_leaks: leak_count > 0 }
}

fn days_to_check(file: Definitions, only_day: Day?) -> List<Day> {
  if only_day is some(day) { [day] } else { file.schedule.days() }
}

fn describe(file: Definitions, input: Column, leak: Leak, day_count: Size) -> Text {
  extra = leak.extra_lag.with_noun("day", "days")
  days = if day_count == 1 {
    calendar.format(leak.worst_day)
  } else {
    share(leak.leaking_days, day_count)
  }

  var text = "LEAK  {input.name}, on {days}\n"
  for line in derivation.explain(file, input, leak.worst_day) { text.add("      {line}\n") }
  text + "      Smallest extra lag: {extra}, as in shift({input.name}, {leak.extra_lag})\n"
}

fn share(part: Size, whole: Size) -> Text {
  if part == whole { return "every forecast day" }
  if part * 100 < whole { return "under 1% of forecast days" }
  "{part * 100 / whole}% of forecast days"
}

expect share(1, 101) == "under 1% of forecast days"
expect share(999, 1000) == "99% of forecast days"
