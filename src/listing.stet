// The report of `hindsight dates`.
import ./calendar { Day }
import ./definitions { Column, Definitions }
import ./ingredients { Trace }
import ./leaks
import ./timing { exists }

// Lists what every column draws on, for the forecast that's made on `today`.
pub fn dates(file: Definitions, today: Day) -> Text {
  claim result.ends_with(
    file.columns.flat_map(column => entry(file, column, file.sources(), today).bytes)
  )

  target = today + file.horizon
  sources = file.sources()
  var text = "The forecast made on {calendar.format(today)} is for {calendar.format(target)}.\n"
  spec heading = text
  for done, column in file.columns {
    invariant text
      == heading
        + file.columns[..done].flat_map(listed => entry(file, listed, sources, today).bytes)

    text.add(entry(file, column, sources, today))
  }

  text
}

fn entry(file: Definitions, column: Column, sources: [Column], today: Day) -> Text {
  require 0 <= column.step < file.steps.size

  // A column is called too late just when `check` would call it a leak on that day.
  spec status = availability(file.trace(column, today), today)
  claim result.starts_with("\n{column.name}: {status}\n")
  claim status.ends_with(" too late")
    == not leaks.is_safe(file.steps, column.step, 0, file.horizon, [today])

  trace = file.trace(column, today)
  var text = "\n{column.name}: {availability(trace, today)}\n"
  for source in sources {
    if source.step > column.step { break }
    used = trace.dates(source.step)
    if not used.is_empty() { text.add("  {source.name} for {ingredients.format(used)}\n") }
  }

  text
}

fn availability(trace: Trace, today: Day) -> Text {
  spec is_there = exists(trace.steps, trace.id, trace.day, today)
  claim is_there == (result == "known in advance" or result.ends_with(", in time"))
  claim is_there != result.ends_with(" too late")
  claim if trace.available_on() is some(day) {
    result.starts_with("available on {calendar.format(day)}, ")
  }

  day = trace.available_on() else return "known in advance"
  verdict = if day <= today {
    "in time"
  } else {
    "{(day - today).with_noun("day", "days")} too late"
  }

  "available on {calendar.format(day)}, {verdict}"
}
