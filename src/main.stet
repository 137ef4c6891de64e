// hindsight: finds the inputs of a forecast that use information from after the forecast was made.
import cli
import io
import system
import time
import ./definitions { Definitions }
import ./listing
import ./reader
import ./verdicts

// Finds forecast inputs that use information which wasn't there on the day of the forecast.
type Command =
  | check(file: cli.File, Check)  // report each leak, and exit with 1 if there are any
  | dates(file: cli.File, Dates)  // list the dates that every column draws on, and when it exists

data Check {
  on: time.Date?,  // check only the forecast that's made on this day
}

data Dates {
  on: time.Date,  // the day on which the forecast is made
}

Command is cli.Cli
Check is cli.Cli { on as "--on DATE" }
Dates is cli.Cli { on as "--on DATE" }

// Keeps a run from giving its answer.
type Trouble { message: Text }

fn load(file: cli.File) -> Definitions {
  text = io.read_text(file.path()) catch e { fail Trouble { message: "{e.unquoted()}" } }
  reader.read(text) catch e {
    place = if e.at is some(at) { ":{at.line}:{at.column}" } else { "" }
    fail Trouble { message: "{file.text()}{place}: {e.message}" }
  }
}

fn print(text: Str) {
  io.with_stdout(add => add(text)) catch e {
    fail Trouble { message: "the output is incomplete: {e.text()}" }
  }
}

fn run(command: Command) -> u8 {
  // `check` prints the report on the file and the day that were asked for, and its exit code
  // agrees.
  claim if succeeds and command is :check(path, options) {
    any verdicts.check(file, day) returned report {
      last load(path) returned loaded
        and identical(loaded, file)
        and day == options.on?.day_number()
        and io.printed() == report.text
        and result == if report.has_leaks { 1 } else { 0 }
    }
  }

  claim if succeeds and command is :dates(path, options) {
    any listing.dates(file, day) returned text {
      last load(path) returned loaded
        and identical(loaded, file)
        and day == options.on.day_number()
        and io.printed() == text
        and result == 0
    }
  }

  match command {
    :check(path, options) => {
      file = load(path)
      report = verdicts.check(file, options.on.map(date => date.day_number()))
      print(report.text)
      if report.has_leaks { 1 } else { 0 }
    }
    :dates(path, options) => {
      print(listing.dates(load(path), options.on.day_number()))
      0
    }
  }
}

fn main() -> u8 {
  command = cli.read<Command>("hindsight", reject_repeats: true) catch e { return cli.report(e) }
  run(command) catch e { io.report(2, "hindsight: {system.unquoted_line(e.message)}") }
}
