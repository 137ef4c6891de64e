// These tests run the real main on a simulated machine, and try its command line and what it
// refuses. What it prints for a correct file is tested in reports/, with the same helpers.
import server/scenarios { CommandResult, run_command, start_command }

// The first three lines of many of the files.
pub const start =
  "forecast 7 days ahead\nsource sales delay 2 days\nsource promotions known in advance\n"

// Runs a test's commands on a machine where the file `f` holds this text.
pub fn with_file(text: Str, scene: fn()) {
  scenarios.run(main, autostart: false, files: [("f", text)], scene)
}

// Runs one command, where the file `f` holds this text.
pub fn run_on(text: Str, command: Str) -> CommandResult {
  var outcome: CommandResult? = none
  with_file(text, () => { outcome = run_command(command) })
  outcome else panic("the command was run")
}

pub fn success(stdout: Str) -> CommandResult { CommandResult { exit_code: 0, stdout } }
pub fn leak_report(stdout: Str) -> CommandResult { CommandResult { exit_code: 1, stdout } }

pub fn refusal(message: Str) -> CommandResult {
  CommandResult { exit_code: 2, stderr: "hindsight: {message}\n" }
}

test "a file that can't be read or understood gives 2, and no verdict" with scenarios {
  with_file("{start}input sails", () => {
    expect run_command("check f") == refusal("f:4:7: sails isn't defined above this line")
    expect run_command("check x") == refusal("x: no such file or folder")
    expect run_command("check").exit_code == 2
    expect run_command("--help").stdout.contains("usage")
  })
}

test "a file with nothing to check doesn't pass" with scenarios {
  command = each("check f", "dates f --on 2027-03-01")
  text = each(
    "{start}# input sales",
    "forecast 7 days ahead\nsource sales delay 2 days\n# input sales\n",
  )
  expect run_on(text, command) == refusal("f: the file needs a line such as `input NAME`")
}

test "a mistake is refused even in a column that no input uses" with scenarios {
  text = "{start}c0 = shift(sales, 9)\nc1 = shift(salse, 9)\ninput c0"
  expect run_on(text, "check f") == refusal("f:5:12: salse isn't defined above this line")
}

test "a source that's known in advance can't be released" with scenarios {
  text = "forecast 7 days ahead\nsource promotions known in advance released every Monday\ninput promotions\n"
  expect run_on(text, "check f")
    == refusal("f:2:36: a source that's known in advance can't have release days")
}

test "a weekly total has to say when its week ends" with scenarios {
  text =
    "forecast 7 days ahead\nsource sales delay 2 days\nweek = weekly_total(sales)\ninput week\n"
  expect run_on(text, "check f")
    == refusal("f:3:26: expected a comma and the week's last day, as in `, ending Sunday`")
}

test "a centered window of an even size is refused" with scenarios {
  text = """
    forecast 7 days ahead
    source sales delay 2 days
    smooth = centered_mean(sales, 14)
    input smooth
    """
  expect run_on(text, "check f")
    == refusal("f:3:31: a centered window needs an odd number of days, so shift a rolling one")
}

test "an input that follows a comment and a lone carriage return isn't skipped" with scenarios {
  text = "{start}input promotions  # planned\rinput sales\n"
  expect run_on(text, "check f")
    == refusal("f:4:28: this is an unusual line break (U+000D), so type an ordinary one")
}

test "a second --on is refused, however it's written" with scenarios {
  text = "{start}last_month = shift_months(monthly_total(sales), 1)\ninput last_month"
  command = each("check", "dates")
  first = "--on{each(" ", "=")}2027-03-01"
  second = "--on{each(" ", "=")}{each("2027-03-10", "2027-03-01")}"
  with_file(text, () => {
    for rest in ["f {first} {second}", "{first} f {second}", "{second} {first} f"] {
      expect run_command("{command} {rest}") is CommandResult { exit_code: 2, stdout: "", stderr }
        and stderr.starts_with("hindsight: --on was given twice")
    }
  })
}

test "a reader that goes away ends the tool with 141" with scenarios {
  with_file("{start}input sales", () => {
    process = start_command("check f")
    process.close_output()
    expect process.wait_for_exit(1m) == 141
  })
}
