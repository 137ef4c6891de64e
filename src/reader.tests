import unicode
import ./helpers { daily_source, monthly_source, weekly_on }

const start = "forecast 7 days ahead\nsource sales delay 2 days\n"

fn mistake_in(text: Str) -> Text {
  _ = read(text) catch e {
    return if e.at is some(at) { "{at.line}:{at.column}: {e.message}" } else { e.message }
  }

  "none"
}

test "each kind of source" {
  file = read("""
    forecast 1 day ahead
    source sales delay 2 days
    source inflation monthly delay 15 days
    source weather known 5 days ahead
    source promotions known in advance
    input promotions, sales
    input sales
    """)
  expect file.horizon == 1
  expect file.steps == [daily_source(2), monthly_source(15), daily_source(-5), :source(:in_advance)]
  expect file.inputs.map(input => input.step) == [3, 0]
}

test "each kind of schedule, for a forecast and for a release" {
  (ending, expected) = each(
    ("", Schedule.daily),
    ("every day", Schedule.daily),
    ("every Friday", weekly_on([:friday])),
    ("every sunday,MONDAY , Friday", weekly_on([:monday, :friday, :sunday])),
    ("every Friday, Monday, friday", weekly_on([:monday, :friday])),
    ("on day 31 of each month", Schedule.monthly(31)),
  )
  expect read("forecast 0 days ahead {ending}\na = 1\ninput a").schedule == expected

  released = if ending.is_empty() { "" } else { "released {ending}" }
  file = read("""
    forecast 0 days ahead
    source sales delay 2 days {released}
    source prices monthly delay 10 days {released}
    source released known 5 days ahead {released}
    input released
    """)
  expect file.steps
    == [daily_source(2, expected), monthly_source(10, expected), daily_source(-5, expected)]
}

test "weekly sources can end their weeks on different days" {
  file = read("""
    forecast 0 days ahead
    source footfall weekly ending Saturday delay 3 days
    source weekly weekly ending MONDAY delay 1 day released every friday
    input footfall
    """)
  expect file.steps == [
    :source(:periodic(:week(:saturday), 3, :daily)),
    :source(:periodic(:week(:monday), 1, weekly_on([:friday]))),
  ]
}

test "a weekly source has to say when its week ends" {
  for (week, column) in [("", 18), ("Saturday", 17), ("ending", 24), ("ending Sat", 24)] {
    expect mistake_in("source a weekly {week} delay 3 days")
      == "1:{column}: expected the week's last day, as in `ending Sunday`"
  }
}

test "a release without a schedule, a second one, or one of a plan is refused" {
  released = "source a delay 2 days released"
  expect mistake_in(released).starts_with("1:31: expected a schedule, such as `every Tuesday`")
  expect mistake_in("{released} Tuesday").starts_with("1:32: expected a schedule")
  expect mistake_in("{released} every Monday,") == "1:45: expected a weekday such as `Monday`"
  expect mistake_in("{released} every day released every day")
    == "1:42: a source can only have one `released`"
  expect mistake_in("source a known in advance released every day")
    == "1:27: a source that's known in advance can't have release days"
}

test "a schedule that can't be met is refused" {
  expect mistake_in("forecast 0 days ahead on day 32 of each month")
    == "1:30: expected a day from 1 to 31"
  expect mistake_in("forecast 0 days ahead every week").starts_with("1:29: expected `day`, or")
  for rest in ["", "Funday", "day", ", Friday"] {
    expect mistake_in("forecast 0 days ahead every Monday,{rest}")
      == "1:36: expected a weekday such as `Monday`"
  }

  expect mistake_in("forecast 0 days ahead every day, Monday")
    == "1:32: expected the end of the line"
}

test "a column owns its steps, even if it only renames another" {
  file = read("{start}input = (sales)\nété_2 =  monthly_total(shift(input, 1))  # why\ninput été_2")
  expect file.columns[1]
    == Column { name: "input", line: 3, statement: "input = (sales)", first_step: 1, step: 1 }
  expect file.inputs == [
    Column {
      name: "été_2",
      line: 4,
      statement: "été_2 = monthly_total(shift(input, 1))",
      first_step: 2,
      step: 3,
    },
  ]
}

test "the words for weeks and releases can still be names" {
  name = each("weekly", "ending", "released", "Sunday", "weekly_total", "week_to_date_total")
  file = read("{start}{name} = sales\na = weekly_total({name}, ending Sunday)\ninput a, {name}")
  expect file.steps[2] == :whole(1, :week(:sunday)) and file.inputs.size == 2
}

// Whether a name is read whole, and kept as it was typed, in each place where one can stand.
fn is_usable(name: Str) -> Bool {
  file = read("""
    forecast 0 days ahead
    source {name} delay 1 day
    {name}{name}={name}*shift({name},1)
    input {name},{name}{name}
    """) catch _ {
    return false
  }

  file.inputs.map(input => input.name) == [name, name + name]
}

test "each of Unicode's combining marks can be anywhere in a name but at its start" {
  ranges = unicode.category_ranges("M") else panic("that's the category of marks")
  for range in ranges.chunks(2) {
    for code in range[0]..=range[1] {
      mark = Char.of(u32(code)) else panic("a mark is a character")
      expect is_usable("a{mark}") and is_usable("_{mark}{mark}1{mark}b")
      expect mistake_in("source {mark}a known in advance") == "1:8: expected a name"
      for statement in ["{mark}a = 1", "a = {mark}sales", "input {mark}sales", "a = 1{mark}"] {
        expect mistake_in(start + statement).starts_with("3:")
      }
    }
  }
}

test "the two ways of typing an accent make different names" {
  (one, other) = each(("cafe\u{301}", "caf\u{e9}"), ("caf\u{e9}", "cafe\u{301}"))
  text = "{start}source {one} known in advance\n"
  expect mistake_in("{text}input {other}") == "4:7: {other} isn't defined above this line"
  expect read("{text}{other} = sales\ninput {one}, {other}").inputs.size == 2
}

test "every line counts, however it's indented and whatever comes after it" {
  var lines: List<Text> = [
    "source a delay 1 day",
    "input a",
    "",
    "b = shift(a, 0)",
    "input b",
    "# c",
    "source c known in advance",
    "input c",
  ]
  lines.insert(each(0..=lines.size), "forecast 3 days ahead every Friday")
  file = read(lines.join("\n" + each("", "  ", "\t")))
  expect file.horizon == 3 and file.schedule == weekly_on([:friday])
  expect file.columns.map(column => column.name) == ["a", "b", "c"]
  expect file.inputs == file.columns
}

test "a file from Windows" {
  expect read("\u{feff}# Chairs\n\n{start}input sales\n".replace("\n", "\r\n")).horizon == 7
}

// Every way to end a line that Unicode has.
table Break    | chars: Str | is_ordinary: Bool {
  lf           | "\n"       | true
  cr_lf        | "\r\n"     | true
  cr           | "\r"       | false
  vertical_tab | "\u{b}"    | false
  form_feed    | "\u{c}"    | false
  next_line    | "\u{85}"   | false
  line         | "\u{2028}" | false
  paragraph    | "\u{2029}" | false
}

// What a file asks to have checked, or none if it's refused.
fn meaning_of(text: Str) -> Text? {
  file = read(text) catch _ { return none }
  "{file.horizon} {file.schedule} {file.steps} {file.inputs.map(input => input.step)}"
}

type Ending { comment: Text?, line_break: Break }

test "no comment or line break hides a line, or joins two" (first: Ending, more: List<Ending>) {
  (above, below) = each(
    ("{start}a = 1\ninput a", "input sales"),
    ("{start}input sales", "a = 1"),
    ("{start}input sales", "source a delay 1 day"),
    ("{start}input sales", "forecast 9 days ahead"),
    ("a = 1\ninput a\nforecast 7 days ahead", "every Monday"),
  )
  expected = meaning_of("{above}\n{below}")
  for endings in [[first], [first] + more] {
    var text = copy above, is_ordinary = true
    for ending in endings {
      if ending.comment is some(comment) {
        text.add(" #{comment.replace("\n", "\n#")}")
        if Break.all.any(odd => not odd.is_ordinary and comment.contains(odd.chars)) {
          is_ordinary = false
        }
      }

      text.add(ending.line_break.chars)
      if not ending.line_break.is_ordinary { is_ordinary = false }
    }

    meaning = meaning_of(text + below)
    expect meaning == expected or (meaning is none and not is_ordinary)
  }
}

test "an unusual line break is refused, and located" {
  expect mistake_in("{start}  # été\u{2028}input sales")
    == "3:8: this is an unusual line break (U+2028), so type an ordinary one"
  expect mistake_in("forecast 7 days ahead\revery Monday").starts_with("1:22: this is an unusual")
}

test "a page break, or a carriage return that was doubled, is only whitespace" {
  expect mistake_in("{start}\u{c}\n\u{c}input sales # why\n".replace("\n", "\r\r\n")) == "none"
}

test "a file needs a forecast and an input" {
  expect mistake_in("") == "the file needs a line such as `forecast 7 days ahead`"
  expect mistake_in(start) == "the file needs a line such as `input NAME`"
}

test "a mistake is refused, and located" {
  expect mistake_in("{start}a = shift(a, 1)") == "3:11: a isn't defined above this line"
  expect mistake_in("{start}sales = 1") == "3:1: sales is already defined on line 2"
  expect mistake_in("{start}input sales, b") == "3:14: b isn't defined above this line"
  expect mistake_in("{start}input sales sales") == "3:13: expected the end of the line"
  expect mistake_in("{start}a = sales.shift(-1)") == "3:10: expected the end of the line"
  expect mistake_in("{start}forecast 1 day ahead") == "3:1: a file can only have one forecast"
  expect mistake_in("{start}source a delay 2 weeks") == "3:18: expected `days`"
  expect mistake_in("{start}source a delay -2 days") == "3:16: expected a whole number, such as 7"
  expect mistake_in("{start}source a").starts_with("3:9: expected `delay N days`")
  expect mistake_in("{start}inputs sales").starts_with("3:1: expected `forecast`")
  expect mistake_in("{start}2a = 1") == "3:1: expected a name"
  expect mistake_in("{start}a = {"(".repeat(999)}").contains("nested too deeply")
}

// No word of these can be left out.
const statements: List<Text> = [
  "forecast 7 days ahead every Monday",
  "forecast 7 days ahead every Monday , Friday",
  "forecast 7 days ahead on day 5 of each month",
  "source a delay 2 days",
  "source a weekly ending Saturday delay 3 days",
  "source a known 5 days ahead",
  "source a known in advance",
  "source a delay 2 days released every Monday , Friday",
  "source a known 5 days ahead released on day 20 of each month",
  "a = shift ( sales , 7 ) / rolling_sum ( sales , 2 )",
  "a = min ( shift_months ( sales , 1 ) , centered_std ( sales , 3 ) )",
  "a = weekly_sum ( week_to_date_max ( sales , ending Friday ) , ending Sunday )",
  "input sales , sales",
]

test "a statement with a word lost, doubled or replaced is refused on its own line" {
  parts = statements[each(0..statements.size)].words().list()
  head = "source sales delay 2 days\n"
  expect mistake_in(head + parts.join(" ")).starts_with("the file needs")
  for at, part in parts {
    for damaged in ["", "{part} {part}", "oops", "{part} oops"] {
      if part == "a" and damaged == "oops" { continue }  // That only gives it another name.
      statement = "{parts[..at].join(" ")} {damaged} {parts[at + 1..].join(" ")}"
      expect mistake_in(head + statement).starts_with("2:")
    }
  }
}

test "a damaged file is read or refused, without a crash" (position: u16, new_char: Char?) {
  text = "{start}source p known in advance\na = shift_months(monthly_total(sales), -1) / max(p, 1.5)\ninput a, p"
  at = Int(position) % text.size
  _ = mistake_in(if new_char is some(c) { "{text[..at]}{c}{text[at + 1..]}" } else { text[..at] })
}
