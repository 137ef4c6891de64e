// Explains a leak, from the input down to the sources and months that it has to wait for.
import ./calendar { Day }
import ./definitions { Column, Definitions }
import ./ingredients { Trace }
import ./timing

// The lines that explain why `input` isn't there for the forecast that's made on `today`. Columns
// that are there in time are left out.
pub fn explain(file: Definitions, input: Column, today: Day) -> List<Text> {
  proved require input.is_within(file.steps)

  target = today + file.horizon
  trace = file.trace(input, today)
  available = trace.available_on() else panic("a leak waits for something")
  known = timing.known_on(file.steps[..=input.step], today)

  var lines: List<Text> = [
    "The forecast made on {calendar.format(today)} for {calendar.format(target)} "
      + "can't have it until {calendar.format(available)}:",
  ]
  for column in reverse file.columns {
    if column.step > input.step { continue }
    newest = trace.newest(column.step) else continue
    if known[column.step] is :through(last_known) and last_known < newest {
      lines.push("  line {column.line}: {column.statement}")
      lines.push("    needed for {ingredients.format(trace.dates(column.step))}")
      lines.append(causes(file, trace, column, today))
    }
  }

  lines
}

// What a column's own steps are still waiting for on `today`.
fn causes(file: Definitions, trace: Trace, column: Column, today: Day) -> List<Text> {
  var lines = List<Text>()
  for id in column.first_step..=column.step {
    day = trace.waits_for(id) else continue
    if day <= today { continue }
    event = if file.steps[id] is :whole_month(_) {
      "its month doesn't close"
    } else {
      "that isn't all published"
    }

    lines.push_unique("    but {event} until {calendar.format(day)}")
  }

  lines
}
