// The report of `hindsight check`.
import ./calendar { Day }
import ./definitions { Column, Definitions }
import ./derivation
import ./leaks { Leak }

pub data Report { text: Text, has_leaks: Bool }

// Checks every forecast in the file's schedule, or else just the one that's made on `only_day`.
pub fn check(file: Definitions, only_day: Day?) -> Report {
  days: List<Day> = if only_day is some(day) { [day] } else { file.schedule.days() }
  findings = leaks.find(file.steps, file.inputs.map(input => input.step), file.horizon, days)
  var text = ""
  for at, input in file.inputs {
    if findings[at] is none { text.add("ok    {input.name}\n") }
  }

  for at, input in file.inputs {
    leak = findings[at] else continue
    if not text.is_empty() { text.add("\n") }
    text.add(describe(file, input, leak, days.size))
  }

  // An input that was left off the list would otherwise seem to have passed.
  unused = file.unused_columns().map(column => column.name)
  if not unused.is_empty() {
    text.add("\nNot checked, since no input uses them: {unused.join(", ")}\n")
  }

  leak_count = findings.count(finding => finding is not none)
  inputs = file.inputs.size.with_noun("input", "inputs")
  scope = if only_day is some(day) {
    ", for the forecast made on {calendar.format(day)}"
  } else {
    ""
  }

  text.add("\n{leak_count.with_noun("leak", "leaks")} in {inputs}{scope}.\n")
  Report { text, has_leaks: leak_count > 0 }
}

fn describe(file: Definitions, input: Column, leak: Leak, day_count: Size) -> Text {
  extra = leak.extra_lag.with_noun("day", "days")
  var text = "LEAK  {input.name}, on {share(leak.leaking_days, day_count)}\n"
  for line in derivation.explain(file, input, leak.worst_day) { text.add("      {line}\n") }
  text + "      Smallest extra lag: {extra}, as in shift({input.name}, {leak.extra_lag})\n"
}

fn share(part: Size, whole: Size) -> Text {
  if whole == 1 { return "that day" }
  if part == whole { return "every forecast day" }
  if part * 100 < whole { return "under 1% of forecast days" }
  "{part * 100 / whole}% of forecast days"
}
