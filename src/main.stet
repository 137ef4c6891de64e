// hindsight: finds the inputs of a forecast that use information from after the forecast was made.
import cli
import io
import system
import ./definitions { Definitions }
import ./schedule
import ./verdicts

// Finds forecast inputs that use information which wasn't there on the day of the forecast.
type Command =
  | check(file: cli.File)  // report each leak, and exit with 1 if there are any

Command is cli.Cli

// Keeps a run from giving its answer.
type Trouble { message: Text }

fn load(file: cli.File) -> Definitions {
  text = io.read_text(file.path()) catch e { fail Trouble { message: "{e.unquoted()}" } }
  definitions.read(text) catch e {
    place = if e.at is some(at) { ":{at.line}:{at.column}" } else { "" }
    fail Trouble { message: "{file.text()}{place}: {e.message}" }
  }
}

fn print(text: Str) {
  io.with_stdout(add => add(text)) catch e {
    fail Trouble { message: "the output is incomplete: {e.text()}" }
  }
}

fn run(command: Command) -> u8 {
  match command {
    :check(file) => {
      report = verdicts.check(load(file), schedule.days())
      print(report.text)
      if report.has_leaks { 1 } else { 0 }
    }
  }
}

fn main() -> u8 {
  command = cli.read<Command>("hindsight") catch e { return cli.report(e) }
  run(command) catch e { io.report(2, "hindsight: {system.unquoted_line(e.message)}") }
}
