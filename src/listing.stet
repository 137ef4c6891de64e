// The report of `hindsight dates`.
import ./calendar { Day }
import ./definitions { Definitions }
import ./ingredients

// Lists what every column draws on, for the forecast that's made on `today`.
pub fn dates(file: Definitions, today: Day) -> Text {
  target = today + file.horizon
  sources = file.columns.filter(column => file.steps[column.step] is :source(_))
  var text = "The forecast made on {calendar.format(today)} is for {calendar.format(target)}.\n"
  for column in file.columns {
    trace = ingredients.trace(file.steps, column.step, target)
    text.add("\n{column.name}: {availability(trace.available_on(), today)}\n")
    for source in sources {
      if source.step > column.step { break }
      used = trace.dates(source.step)
      if not used.is_empty() { text.add("  {source.name} for {ingredients.format(used)}\n") }
    }
  }

  text
}

fn availability(available_on: Day?, today: Day) -> Text {
  day = available_on else return "known in advance"
  verdict = if day <= today {
    "in time"
  } else {
    "{(day - today).with_noun("day", "days")} too late"
  }

  "available on {calendar.format(day)}, {verdict}"
}
