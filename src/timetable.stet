// Reads when a source comes out, as in `monthly delay 15 days`, and the schedule of a release or a
// forecast, as in `every Monday, Thursday`.
import scan { Scanner }
import ./calendar { Weekday }
import ./schedule { DayOfMonth, Schedule, Weekdays }
import ./step { Publication }
import ./words

// There's no default, since a delay that was forgotten would hide leaks.
pub fn read_publication(edit line: Scanner) -> Publication {
  if words.eat(edit line, "delay") {
    return :periodic(:day, words.days(edit line), read_release(edit line))
  }

  if words.eat(edit line, "weekly") {
    ending = words.week_ending(edit line)
    words.expect_word(edit line, "delay")
    return :periodic(:week(ending), words.days(edit line), read_release(edit line))
  }

  if words.eat(edit line, "monthly") {
    words.expect_word(edit line, "delay")
    return :periodic(:month, words.days(edit line), read_release(edit line))
  }

  if not words.eat(edit line, "known") {
    at = words.next_offset(edit line)
    fail line.error_at(
      at,
      "expected `delay N days`, `weekly ending Sunday delay N days`, `monthly delay N days`, "
        + "`known N days ahead` or `known in advance`",
    )
  }

  if words.eat(edit line, "in") {
    words.expect_word(edit line, "advance")
    refuse_release(edit line, "a source that's known in advance can't have release days")
    return :in_advance
  }

  notice = words.days(edit line)
  words.expect_word(edit line, "ahead")
  :periodic(:day, -notice, read_release(edit line))
}

fn read_release(edit line: Scanner) -> Schedule {
  if not words.eat(edit line, "released") { return :daily }
  at = words.next_offset(edit line)
  released = read_schedule(edit line) else fail line.error_at(
    at,
    "expected a schedule, such as `every Tuesday` or `on day 20 of each month`",
  )
  refuse_release(edit line, "a source can only have one `released`")
  released
}

fn refuse_release(edit line: Scanner, problem: Str) {
  at = words.next_offset(edit line)
  if words.eat(edit line, "released") { fail line.error_at(at, problem) }
}

// Returns none if no schedule begins here.
pub fn read_schedule(edit line: Scanner) -> Schedule? {
  if words.eat(edit line, "every") {
    if words.eat(edit line, "day") { return :daily }
    return :weekly(read_weekdays(edit line))
  }

  if not words.eat(edit line, "on") { return none }
  words.expect_word(edit line, "day")
  at = words.next_offset(edit line)
  nth = DayOfMonth.of(words.count(edit line))
    else fail line.error_at(at, "expected a day from 1 to 31")
  for keyword in ["of", "each", "month"] { words.expect_word(edit line, keyword) }
  :monthly(nth)
}

fn read_weekdays(edit line: Scanner) -> Weekdays {
  // A forecast day that was lost would go unchecked, and a release day that was added would hide
  // leaks.
  claim if succeeds {
    every weekday: Weekday {
      result[Int(weekday)] == any words.weekday returned read { read == weekday }
    }
  }

  var is_listed = [false; 7]
  is_listed[Int(words.weekday(edit line, "expected `day`, or a weekday such as `Monday`"))] = true
  while line.eat_token(",") {
    is_listed[Int(words.weekday(edit line, "expected a weekday such as `Monday`"))] = true
  }

  is_listed
}
