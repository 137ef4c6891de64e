// These tests run the real main on a simulated machine.
import server/scenarios { CommandResult, run_command, start_command }

const start =
  "forecast 7 days ahead\nsource sales delay 2 days\nsource promotions known in advance\n"

// Runs a test's commands on a machine where the file `f` holds this text.
fn with_file(text: Str, scene: fn()) {
  scenarios.run(main, autostart: false, files: [("f", text)], scene)
}

// Runs one command, where the file `f` holds this text.
fn run_on(text: Str, command: Str) -> CommandResult {
  var outcome: CommandResult? = none
  with_file(text, () => { outcome = run_command(command) })
  outcome else panic("the command was run")
}

fn success(stdout: Str) -> CommandResult { CommandResult { exit_code: 0, stdout } }
fn leak_report(stdout: Str) -> CommandResult { CommandResult { exit_code: 1, stdout } }

fn refusal(message: Str) -> CommandResult {
  CommandResult { exit_code: 2, stderr: "hindsight: {message}\n" }
}

test "inputs without hindsight pass" with scenarios {
  text = "{start}old_sales = shift(sales, 9)\nsoon = shift(promotions, -14)\ninput old_sales, soon"
  expect run_on(text, "check f") == success("ok    old_sales\nok    soon\n\n0 leaks in 2 inputs.\n")
}

test "an input that secretly includes next week's sales is a leak" with scenarios {
  text =
    "{start}smooth = centered_mean(sales, 15)\ntrend = shift(smooth, 9)\ninput trend, promotions"
  expect run_on(text, "check f") == leak_report("""
    ok    promotions

    LEAK  trend, on every forecast day
          The forecast made on 2027-01-01 for 2027-01-08 can't have it until 2027-01-08:
            line 5: trend = shift(smooth, 9)
              needed for 2027-01-08
            line 4: smooth = centered_mean(sales, 15)
              needed for 2026-12-30
            line 2: source sales delay 2 days
              needed for 2026-12-23 to 2027-01-06
              but that isn't all published until 2027-01-08
          Smallest extra lag: 7 days, as in shift(trend, 7)

    1 leak in 2 inputs.

    """)
}

test "a column that no input uses is named, and isn't a leak" with scenarios {
  text = "{start}future = shift(sales, -1)\ncut = promotions / 100\nprice = 1 - cut\ninput price"
  expect run_on(text, "check f") == success("""
    ok    price

    Not checked, since no input uses them: sales, future

    0 leaks in 1 input.

    """)
}

const last_month = """
  source sales delay 4 days
  last_month = shift_months(monthly_total(sales), 1)
  input last_month
  """

test "last month's total is safe only if forecasts wait for it" with scenarios {
  (schedule, verdict, lag) = each(
    ("every day", "LEAK  last_month, on 9% of forecast days", "lag: 3 days"),
    ("every Monday", "LEAK  last_month, on 9% of forecast days", "lag: 3 days"),
    ("on day 3 of each month", "LEAK  last_month, on every forecast day", "lag: 3 days"),
    ("on day 4 of each month", "ok    last_month", "0 leaks"),
  )
  text = "forecast 0 days ahead {schedule}\n{last_month}"
  report = run_on(text, "check f").stdout
  expect report.starts_with(verdict) and report.contains(lag)
}

test "a total waits for its source's delay, however the source gets into it" with scenarios {
  inside = each("sales * price", "price * sales", "renamed", "max(price, rolling_min(renamed, 3))")
  text = """
    forecast 0 days ahead
    source sales delay 4 days
    source price delay 1 day
    renamed = sales
    total = shift_months(monthly_total({inside}), 1)
    input total
    """
  with_file(text, () => {
    expect run_command("check f --on 2028-03-03").exit_code == 1
    expect run_command("check f --on 2028-03-04").exit_code == 0
    expect run_command("dates f --on 2028-03-03").stdout
      .contains("total: available on 2028-03-04, 1 day too late\n")
  })
}

test "README.md's ways round a month that's still open work" with scenarios {
  (formula, exit_code) = each(
    ("monthly_total(promotions)", 1),
    ("monthly_plan", 0),
    ("monthly_total(shift_months(sales, 12))", 1),
    ("shift_months(monthly_total(sales), 12)", 0),
  )
  text = "{start}source monthly_plan known in advance\nx = {formula}\ninput x"
  expect run_on(text, "check f --on 2027-03-10").exit_code == exit_code
}

test "one forecast day can be checked by itself" with scenarios {
  with_file("forecast 0 days ahead\n{last_month}", () => {
    report = run_command("check f --on 2027-03-02").stdout
    expect report.starts_with("LEAK  last_month, on 2027-03-02\n")
    expect report.contains("Smallest extra lag: 2 days")
    expect run_command("check f --on 2027-03-04")
      == success("ok    last_month\n\n0 leaks in 1 input, for the forecast made on 2027-03-04.\n")

    expect run_command("check f --on 2027-02-29").exit_code == 2
  })
}

test "dates lists every column, whether or not it's an input" with scenarios {
  expected = """
    The forecast made on 2027-03-01 is for 2027-03-08.

    sales: available on 2027-03-10, 9 days too late
      sales for 2027-03-08

    promotions: known in advance
      promotions for 2027-03-08

    lift: available on 2027-03-01, in time
      sales for 2026-03-09, 2027-02-21 to 2027-02-27
      promotions for 2027-03-08

    """
  with_file(
    "{start}lift = promotions * shift(rolling_mean(sales, 7), 9) / shift(sales, 364)\ninput lift",
    () => {
      expect run_command("dates f --on 2027-03-01") == CommandResult { stdout: expected }
      expect run_command("dates f").exit_code == 2
    },
  )
}

test "a Thursday forecast only has the sales that were loaded on Tuesday" with scenarios {
  text = """
    forecast 7 days ahead every Thursday
    source sales delay 2 days released every Tuesday
    fresh = shift(sales, 9)
    older = shift(sales, 11)
    input fresh, older
    """
  expect run_on(text, "check f") == leak_report("""
    ok    older

    LEAK  fresh, on every forecast day
          The forecast made on 2027-01-07 for 2027-01-14 can't have it until 2027-01-12:
            line 3: fresh = shift(sales, 9)
              needed for 2027-01-14
            line 2: source sales delay 2 days released every Tuesday
              needed for 2027-01-05
              but that isn't all published until 2027-01-12
          Smallest extra lag: 2 days, as in shift(fresh, 2)

    1 leak in 2 inputs.

    """)
}

test "a release past the end of a month is on its last day" with scenarios {
  text = """
    forecast 0 days ahead
    source prices monthly delay 10 days released on day 31 of each month
    source returns delay 0 days released on day 30 of each month
    source weather known 10 days ahead released every Thursday
    last_prices = shift_months(prices, 1)
    input last_prices
    """
  expect run_on(text, "dates f --on 2028-02-29") == success("""
    The forecast made on 2028-02-29 is for 2028-02-29.

    prices: available on 2028-03-31, 31 days too late
      prices for 2028-02-01 to 2028-02-29

    returns: available on 2028-02-29, in time
      returns for 2028-02-29

    weather: available on 2028-02-24, in time
      weather for 2028-02-29

    last_prices: available on 2028-02-29, in time
      prices for 2028-01-01 to 2028-01-31

    """)
}

test "a monthly forecast can fall before the weekly release that ends last month" with scenarios {
  text = """
    forecast 0 days ahead on day 5 of each month
    source sales delay 1 days released every Wednesday
    last_month = shift_months(monthly_total(sales), 1)
    input last_month
    """
  expect run_on(text, "check f") == leak_report("""
    LEAK  last_month, on 28% of forecast days
          The forecast made on 2027-01-05 for 2027-01-05 can't have it until 2027-01-06:
            line 3: last_month = shift_months(monthly_total(sales), 1)
              needed for 2027-01-05
            line 2: source sales delay 1 days released every Wednesday
              needed for 2026-12-01 to 2026-12-31
              but that isn't all published until 2027-01-06
          Smallest extra lag: 5 days, as in shift(last_month, 5)

    1 leak in 1 input.

    """)
}

test "this week's total of a plan passes, and last week's sales may not" with scenarios {
  text = """
    forecast 7 days ahead every Monday
    source sales delay 2 days
    source promotions known in advance
    promo_days = weekly_total(promotions, ending Sunday)
    last_week = shift(weekly_total(sales, ending Sunday), 14)
    input promo_days, last_week
    """
  expect run_on(text, "check f") == leak_report("""
    ok    promo_days

    LEAK  last_week, on every forecast day
          The forecast made on 2027-01-04 for 2027-01-11 can't have it until 2027-01-05:
            line 5: last_week = shift(weekly_total(sales, ending Sunday), 14)
              needed for 2027-01-11
            line 2: source sales delay 2 days
              needed for 2026-12-28 to 2027-01-03
              but that isn't all published until 2027-01-05
          Smallest extra lag: 1 day, as in shift(last_week, 1)

    1 leak in 2 inputs.

    """)
}

test "a weekday forecast misses some releases and some weekly figures" with scenarios {
  text = """
    forecast 1 days ahead every Monday, Tuesday, Wednesday, Thursday, Friday
    source orders delay 2 days released every Friday, Monday, Wednesday
    source footfall weekly ending Saturday delay 3 days
    recent = shift(orders, 3)
    visits = shift(footfall, 7)
    input recent, visits
    """
  expect run_on(text, "check f") == leak_report("""
    LEAK  recent, on 40% of forecast days
          The forecast made on 2027-01-05 for 2027-01-06 can't have it until 2027-01-06:
            line 4: recent = shift(orders, 3)
              needed for 2027-01-06
            line 2: source orders delay 2 days released every Friday, Monday, Wednesday
              needed for 2027-01-03
              but that isn't all published until 2027-01-06
          Smallest extra lag: 1 day, as in shift(recent, 1)

    LEAK  visits, on 20% of forecast days
          The forecast made on 2027-01-04 for 2027-01-05 can't have it until 2027-01-05:
            line 5: visits = shift(footfall, 7)
              needed for 2027-01-05
            line 3: source footfall weekly ending Saturday delay 3 days
              needed for 2026-12-27 to 2027-01-02
              but that isn't all published until 2027-01-05
          Smallest extra lag: 3 days, as in shift(visits, 3)

    2 leaks in 2 inputs.

    """)
}

test "dates follows weekly figures and totals" with scenarios {
  text = """
    forecast 7 days ahead
    source sales delay 2 days
    source promotions known in advance
    source footfall weekly ending Saturday delay 3 days
    promo_days = weekly_total(promotions, ending Sunday)
    this_week = weekly_total(sales, ending Sunday)
    old_week = weekly_mean(shift(sales, 14), ending Sunday)
    so_far = week_to_date_total(sales, ending Saturday)
    month_visits = monthly_total(footfall)
    input promo_days
    """
  expect run_on(text, "dates f --on 2027-03-03") == success("""
    The forecast made on 2027-03-03 is for 2027-03-10.

    sales: available on 2027-03-12, 9 days too late
      sales for 2027-03-10

    promotions: known in advance
      promotions for 2027-03-10

    footfall: available on 2027-03-16, 13 days too late
      footfall for 2027-03-07 to 2027-03-13

    promo_days: known in advance
      promotions for 2027-03-08 to 2027-03-14

    this_week: available on 2027-03-16, 13 days too late
      sales for 2027-03-08 to 2027-03-14

    old_week: available on 2027-03-02, in time
      sales for 2027-02-22 to 2027-02-28

    so_far: available on 2027-03-12, 9 days too late
      sales for 2027-03-07 to 2027-03-10

    month_visits: available on 2027-04-06, 34 days too late
      footfall for 2027-02-28 to 2027-04-03

    """)
}

test "only the sales have to move, and moving them passes" with scenarios {
  text = """
    forecast 7 days ahead
    source sales delay 2 days
    source promotions known in advance
    uplift = shift(sales, 7) * promotions
    mended = shift(shift(sales, 2), 7) * promotions
    input uplift, mended
    """
  expect run_on(text, "check f") == leak_report("""
    ok    mended

    LEAK  uplift, on every forecast day
          The forecast made on 2027-01-01 for 2027-01-08 can't have it until 2027-01-03:
            line 4: uplift = shift(sales, 7) * promotions
              needed for 2027-01-08
            line 2: source sales delay 2 days
              needed for 2027-01-01
              but that isn't all published until 2027-01-03
          Smallest extra lag: 2 days, as in shift(uplift, 2)
          Or lag one source: put shift(sales, 2) in place of sales

    1 leak in 2 inputs.

    """)
}

test "a source is lagged through other columns, unless it's the input's only one" with scenarios {
  text = """
    forecast 7 days ahead every Thursday
    source sales delay 2 days released every Tuesday
    source weather known 10 days ahead
    smooth = rolling_mean(sales, 28)
    growth = shift(smooth, 10) / shift(sales, 364)
    demand = growth * weather
    input demand, growth
    """
  expect run_on(text, "check f") == leak_report("""
    LEAK  demand, on every forecast day
          The forecast made on 2027-01-07 for 2027-01-14 can't have it until 2027-01-12:
            line 6: demand = growth * weather
              needed for 2027-01-14
            line 5: growth = shift(smooth, 10) / shift(sales, 364)
              needed for 2027-01-14
            line 4: smooth = rolling_mean(sales, 28)
              needed for 2027-01-04
            line 2: source sales delay 2 days released every Tuesday
              needed for 2026-01-15, 2026-12-08 to 2027-01-04
              but that isn't all published until 2027-01-12
          Smallest extra lag: 1 day, as in shift(demand, 1)
          Or lag one source: put shift(sales, 1) in place of sales

    LEAK  growth, on every forecast day
          The forecast made on 2027-01-07 for 2027-01-14 can't have it until 2027-01-12:
            line 5: growth = shift(smooth, 10) / shift(sales, 364)
              needed for 2027-01-14
            line 4: smooth = rolling_mean(sales, 28)
              needed for 2027-01-04
            line 2: source sales delay 2 days released every Tuesday
              needed for 2026-01-15, 2026-12-08 to 2027-01-04
              but that isn't all published until 2027-01-12
          Smallest extra lag: 1 day, as in shift(growth, 1)

    2 leaks in 2 inputs.

    """)
}

test "a derivation that names two sources gets no suggestion" with scenarios {
  text = """
    forecast 7 days ahead
    source sales delay 2 days
    source returns delay 5 days
    source promotions known in advance
    net = sales - returns
    both = shift(net, 7) * promotions
    one = shift(net, 9) * promotions
    input both, one
    """
  expect run_on(text, "check f") == leak_report("""
    LEAK  both, on every forecast day
          The forecast made on 2027-01-01 for 2027-01-08 can't have it until 2027-01-06:
            line 6: both = shift(net, 7) * promotions
              needed for 2027-01-08
            line 5: net = sales - returns
              needed for 2027-01-01
            line 3: source returns delay 5 days
              needed for 2027-01-01
              but that isn't all published until 2027-01-06
            line 2: source sales delay 2 days
              needed for 2027-01-01
              but that isn't all published until 2027-01-03
          Smallest extra lag: 5 days, as in shift(both, 5)

    LEAK  one, on every forecast day
          The forecast made on 2027-01-01 for 2027-01-08 can't have it until 2027-01-04:
            line 7: one = shift(net, 9) * promotions
              needed for 2027-01-08
            line 5: net = sales - returns
              needed for 2026-12-30
            line 3: source returns delay 5 days
              needed for 2026-12-30
              but that isn't all published until 2027-01-04
          Smallest extra lag: 3 days, as in shift(one, 3)
          Or lag one source: put shift(returns, 3) in place of returns

    2 leaks in 2 inputs.

    """)
}

test "one source's lag is suggested for a single forecast day" with scenarios {
  text = """
    forecast 7 days ahead
    source footfall weekly ending Saturday delay 3 days
    source sales delay 2 days
    per_visit = shift(sales, 14) / shift(footfall, 7)
    input per_visit
    """
  expect run_on(text, "check f --on 2027-03-03") == leak_report("""
    LEAK  per_visit, on 2027-03-03
          The forecast made on 2027-03-03 for 2027-03-10 can't have it until 2027-03-09:
            line 4: per_visit = shift(sales, 14) / shift(footfall, 7)
              needed for 2027-03-10
            line 2: source footfall weekly ending Saturday delay 3 days
              needed for 2027-02-28 to 2027-03-06
              but that isn't all published until 2027-03-09
          Smallest extra lag: 4 days, as in shift(per_visit, 4)
          Or lag one source: put shift(footfall, 4) in place of footfall

    1 leak in 1 input, for the forecast made on 2027-03-03.

    """)
}

test "a monthly source is lagged for its worst day" with scenarios {
  text = """
    forecast 0 days ahead every Monday
    source inflation monthly delay 15 days
    source list_price known in advance
    real_price = list_price / shift(inflation, 30)
    input real_price
    """
  expect run_on(text, "check f") == leak_report("""
    LEAK  real_price, on 47% of forecast days
          The forecast made on 2027-06-14 for 2027-06-14 can't have it until 2027-06-15:
            line 4: real_price = list_price / shift(inflation, 30)
              needed for 2027-06-14
            line 2: source inflation monthly delay 15 days
              needed for 2027-05-01 to 2027-05-31
              but that isn't all published until 2027-06-15
          Smallest extra lag: 15 days, as in shift(real_price, 15)
          Or lag one source: put shift(inflation, 15) in place of inflation

    1 leak in 1 input.

    """)
}

test "a source's lag has no commas" with scenarios {
  text = """
    forecast 1095 days ahead on day 1 of each month
    source sales delay 2 days
    source stores known in advance
    per_store = sales / stores
    input per_store
    """
  expect run_on(text, "check f") == leak_report("""
    LEAK  per_store, on every forecast day
          The forecast made on 2027-01-01 for 2029-12-31 can't have it until 2030-01-02:
            line 4: per_store = sales / stores
              needed for 2029-12-31
            line 2: source sales delay 2 days
              needed for 2029-12-31
              but that isn't all published until 2030-01-02
          Smallest extra lag: 1,097 days, as in shift(per_store, 1097)
          Or lag one source: put shift(sales, 1097) in place of sales

    1 leak in 1 input.

    """)
}

test "stores with the same formula each get the verdict for their own delay" with scenarios {
  text = """
    forecast 7 days ahead
    source s0 delay 2 days
    source s1 delay 22 days
    source s2 delay 23 days
    c0 = (((shift_months(monthly_total(s0), 2) + shift_months(monthly_total(s0), 3)) + shift_months(monthly_total(s0), 4)) / 3)
    c1 = (((shift_months(monthly_total(s1), 2) + shift_months(monthly_total(s1), 3)) + shift_months(monthly_total(s1), 4)) / 3)
    c2 = (((shift_months(monthly_total(s2), 2) + shift_months(monthly_total(s2), 3)) + shift_months(monthly_total(s2), 4)) / 3)
    input c0, c1, c2
    """
  expect run_on(text, "check f") == leak_report("""
    ok    c0
    ok    c1

    LEAK  c2, on under 1% of forecast days
          The forecast made on 2027-02-22 for 2027-03-01 can't have it until 2027-02-23:
            line 7: c2 = (((shift_months(monthly_total(s2), 2) + shift_months(monthly_total(s2), 3)) + shift_months(monthly_total(s2), 4)) / 3)
              needed for 2027-03-01
            line 4: source s2 delay 23 days
              needed for 2026-11-01 to 2027-01-31
              but that isn't all published until 2027-02-23
          Smallest extra lag: 1 day, as in shift(c2, 1)

    1 leak in 3 inputs.

    """)
}

test "stores that share a total each get the lag for their own source" with scenarios {
  text = """
    forecast 7 days ahead
    source s0 delay 2 days
    source s1 delay 3 days
    total = (rolling_mean(s0, 28) + rolling_mean(s1, 29))
    base = (shift_months(monthly_total(total), 2) + shift_months(monthly_total(total), 3))
    spare = shift_months(monthly_total(total), 0)
    c0 = (shift(s0, 7) / base)
    c1 = (shift(s1, 7) / base)
    input c0, c1
    """
  expect run_on(text, "check f") == leak_report("""
    LEAK  c0, on every forecast day
          The forecast made on 2027-01-01 for 2027-01-08 can't have it until 2027-01-03:
            line 7: c0 = (shift(s0, 7) / base)
              needed for 2027-01-08
            line 2: source s0 delay 2 days
              needed for 2026-09-04 to 2026-11-30, 2027-01-01
              but that isn't all published until 2027-01-03
          Smallest extra lag: 2 days, as in shift(c0, 2)
          Or lag one source: put shift(s0, 2) in place of s0

    LEAK  c1, on every forecast day
          The forecast made on 2027-01-01 for 2027-01-08 can't have it until 2027-01-04:
            line 8: c1 = (shift(s1, 7) / base)
              needed for 2027-01-08
            line 3: source s1 delay 3 days
              needed for 2026-09-03 to 2026-11-30, 2027-01-01
              but that isn't all published until 2027-01-04
          Smallest extra lag: 3 days, as in shift(c1, 3)
          Or lag one source: put shift(s1, 3) in place of s1

    Not checked, since no input uses them: spare

    2 leaks in 2 inputs.

    """)
}

test "Hindi and Thai names, and a separate accent, are printed as they were typed" with scenarios {
  text = """
    forecast 7 days ahead
    source बिक्री delay 1 days
    source สินค้า known in advance
    cafe\u{301} = (shift(बिक्री, 7) * สินค้า)
    input cafe\u{301}, สินค้า
    """
  expect run_on(text, "check f") == leak_report("""
    ok    สินค้า

    LEAK  cafe\u{301}, on every forecast day
          The forecast made on 2027-01-01 for 2027-01-08 can't have it until 2027-01-02:
            line 4: cafe\u{301} = (shift(बिक्री, 7) * สินค้า)
              needed for 2027-01-08
            line 2: source बिक्री delay 1 days
              needed for 2027-01-01
              but that isn't all published until 2027-01-02
          Smallest extra lag: 1 day, as in shift(cafe\u{301}, 1)
          Or lag one source: put shift(बिक्री, 1) in place of बिक्री

    1 leak in 2 inputs.

    """)
}

test "a file that can't be read or understood gives 2, and no verdict" with scenarios {
  with_file("{start}input sails", () => {
    expect run_command("check f") == refusal("f:4:7: sails isn't defined above this line")
    expect run_command("check x") == refusal("x: no such file or folder")
    expect run_command("check").exit_code == 2
    expect run_command("--help").stdout.contains("usage")
  })
}

test "a mistake is refused even in a column that no input uses" with scenarios {
  text = "{start}c0 = shift(sales, 9)\nc1 = shift(salse, 9)\ninput c0"
  expect run_on(text, "check f") == refusal("f:5:12: salse isn't defined above this line")
}

test "a second --on is refused, however it's written" with scenarios {
  text = "{start}last_month = shift_months(monthly_total(sales), 1)\ninput last_month"
  command = each("check", "dates")
  first = "--on{each(" ", "=")}2027-03-01"
  second = "--on{each(" ", "=")}{each("2027-03-10", "2027-03-01")}"
  with_file(text, () => {
    for rest in ["f {first} {second}", "{first} f {second}", "{second} {first} f"] {
      expect run_command("{command} {rest}") is CommandResult { exit_code: 2, stdout: "", stderr }
        and stderr.starts_with("hindsight: --on was given twice")
    }
  })
}

test "a source that's known in advance can't be released" with scenarios {
  text = "forecast 7 days ahead\nsource promotions known in advance released every Monday\ninput promotions\n"
  expect run_on(text, "check f")
    == refusal("f:2:36: a source that's known in advance can't have release days")
}

test "a weekly total has to say when its week ends" with scenarios {
  text =
    "forecast 7 days ahead\nsource sales delay 2 days\nweek = weekly_total(sales)\ninput week\n"
  expect run_on(text, "check f")
    == refusal("f:3:26: expected a comma and the week's last day, as in `, ending Sunday`")
}

test "a file with nothing to check doesn't pass" with scenarios {
  command = each("check f", "dates f --on 2027-03-01")
  text = "{start}# input sales"
  expect run_on(text, command) == refusal("f: the file needs a line such as `input NAME`")
}

test "an input that follows a comment and a lone carriage return isn't skipped" with scenarios {
  text = "{start}input promotions  # planned\rinput sales\n"
  expect run_on(text, "check f")
    == refusal("f:4:28: this is an unusual line break (U+000D), so type an ordinary one")
}

test "a reader that goes away ends the tool with 141" with scenarios {
  with_file("{start}input sales", () => {
    process = start_command("check f")
    process.close_output()
    expect process.wait_for_exit(1m) == 141
  })
}
