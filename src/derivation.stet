// Explains a leak, from the input down to the sources and months that it has to wait for.
import ./calendar { Day }
import ./definitions { Column, Definitions }
import ./ingredients { Trace }
import ./timing { exists }

// The lines that explain why `input` isn't there for the forecast that's made on `today`. Columns
// that are there in time are left out.
pub fn explain(file: Definitions, input: Column, today: Day) -> List<Text> {
  proved require input.is_within(file.steps)

  target = today + file.horizon
  trace = file.trace(input, today)
  available = trace.available_on() else panic("a leak waits for something")

  var lines: List<Text> = [
    "The forecast made on {calendar.format(today)} for {calendar.format(target)} "
      + "can't have it until {calendar.format(available)}:",
  ]
  for column in reverse late_columns(file.columns, trace, today) {
    lines.push("  line {column.line}: {column.statement}")
    lines.push("    needed for {ingredients.format(trace.dates(column.step))}")
    lines.append(causes(file, trace, column, today))
  }

  lines
}

// Whether the traced value draws on a value of this step that isn't there yet.
spec fn is_late(trace: Trace, id: Int, today: Int) -> Bool {
  any used: Day {
    trace.needs(id, used) and not exists(trace.steps, id, used, today)
  }
}

fn late_columns(columns: [Column], trace: Trace, today: Day) -> List<Column> {
  claim result == columns.filter(column => is_late(trace, column.step, today))

  steps = trace.steps[..=trace.id]
  known = timing.known_on(steps, today)

  // Leaving out the later steps saves time, and changes nothing for these.
  prove every id in 0..steps.size {
    every day: Day {
      timing.includes(known[id], day) == exists(trace.steps, id, day, today)
    }
  }

  var late = List<Column>()
  for column in columns {
    if column.step > trace.id { continue }
    newest = trace.newest(column.step) else continue
    if known[column.step] is :through(last_known) and last_known < newest { late.push(column) }
  }

  late
}

// What a column's own steps are still waiting for on `today`.
fn causes(file: Definitions, trace: Trace, column: Column, today: Day) -> List<Text> {
  var lines = List<Text>()
  for id in column.first_step..=column.step {
    day = trace.waits_for(id) else continue
    if day <= today { continue }
    event = if file.steps[id] is :whole(_, :month) {
      "its month doesn't close"
    } else {
      "that isn't all published"
    }

    lines.push_unique("    but {event} until {calendar.format(day)}")
  }

  lines
}
