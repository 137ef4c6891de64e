import ./calendar { Period }
import ./formula { shift }
import ./helpers { daily_source, on }
import ./reader
import ./step { Span }

fn outline_of(formulas: [Str]) -> Outline {
  var text = """
    forecast 0 days ahead
    source north delay 2 days
    source south delay 2 days
    source east delay 3 days
    source plan known in advance
    unused = monthly_total(east)

    """
  for at, written in formulas { text.add("c{at} = {written}\ninput c{at}\n") }
  file = reader.read(text)
  of(file.steps, file.inputs.map(input => input.step))
}

test "only the newest of a source's shifts is left" {
  written = each(
    "(shift(north, 7) + shift(north, 14) + shift(north, 21)) / 3",
    "shift(north, 21) + shift(south, 14) + shift(north, 7)",
    "rolling_mean(shift(month_to_date_sum(north), 7), 28) * shift_months(plan, -1)",
    "shift(north / shift(north, 1) / shift_months(north, 12), 7)",
  )
  short = outline_of([written])
  expect short.steps == [:constant, daily_source(2), shift(1, 7)] and short.places.values() == [2]
}

test "stores share their steps only if their sources come out on the same days" {
  short = outline_of(["monthly_total(north)", "monthly_total(east)", "monthly_total(south)"])
  expect short.steps.size == 5 and short.places.values() == [3, 4, 3]
}

test "a month's total of a plan still waits for its month" {
  short = outline_of(["monthly_total(plan)", "weekly_total(plan, ending Sunday)"])
  expect short.steps == [:constant, :whole(0, :month)] and short.places.values() == [1, 0]
}

test "a source that's wanted stays apart from those that are like it" {
  sales = daily_source(2)
  short = of([sales, sales, sales, :combine(0, 2), :combine(3, 1)], [4, 1])
  expect short.steps == [:constant, sales, sales, :combine(1, 2)]
  expect short.place_of(4) == 3 and short.place_of(1) == 2
}

// There are few of each of these, so that steps are often alike.
type Small = Int where -2 <= it <= 2
type Back = Int where 1 <= it <= 4

type Move =
  | window(Back, Small)
  | months_ago(Back, Small)
  | whole(Back, Period)
  | to_date(Back, Period)
  | combine(Back, Back)

test "a step's place in an outline is known as far as the step is" (
  moves: List<Move>,
  offset: u16,
) {
  var steps: List<Step> = [daily_source(3), :source(:in_advance), daily_source(2), daily_source(2)]
  for move in moves {
    id = steps.size
    steps.push(match move {
      :window(back, last) => :window(id - back, Span { first: -2, last })
      :months_ago(back, months) => :months_ago(id - back, months)
      :whole(back, period) => :whole(id - back, period)
      :to_date(back, period) => :to_date(id - back, period)
      :combine(left, right) => :combine(id - left, id - right)
    })
  }

  today = on("2027-01-01") + Int(offset)
  for id, known in timing.known_on(steps, today) {
    short = of(steps, [id])
    expect timing.known_on(short.steps, today)[short.place_of(id)] == known
  }
}
