// When `check` suggests lagging one source, and what it then prints.
import server/scenarios
import ../main { leak_report, run_on }

test "only the sales have to move, and moving them passes" with scenarios {
  text = """
    forecast 7 days ahead
    source sales delay 2 days
    source promotions known in advance
    uplift = shift(sales, 7) * promotions
    mended = shift(shift(sales, 2), 7) * promotions
    input uplift, mended
    """
  expect run_on(text, "check f") == leak_report("""
    ok    mended

    LEAK  uplift, on every forecast day
          The forecast made on 2027-01-01 for 2027-01-08 can't have it until 2027-01-03:
            line 4: uplift = shift(sales, 7) * promotions
              needed for 2027-01-08
            line 2: source sales delay 2 days
              needed for 2027-01-01
              but that isn't all published until 2027-01-03
          Smallest extra lag: 2 days, as in shift(uplift, 2)
          Or lag one source: put shift(sales, 2) in place of sales

    1 leak in 2 inputs.

    """)
}

test "a source is lagged through other columns, unless it's the input's only one" with scenarios {
  text = """
    forecast 7 days ahead every Thursday
    source sales delay 2 days released every Tuesday
    source weather known 10 days ahead
    smooth = rolling_mean(sales, 28)
    growth = shift(smooth, 10) / shift(sales, 364)
    demand = growth * weather
    input demand, growth
    """
  expect run_on(text, "check f") == leak_report("""
    LEAK  demand, on every forecast day
          The forecast made on 2027-01-07 for 2027-01-14 can't have it until 2027-01-12:
            line 6: demand = growth * weather
              needed for 2027-01-14
            line 5: growth = shift(smooth, 10) / shift(sales, 364)
              needed for 2027-01-14
            line 4: smooth = rolling_mean(sales, 28)
              needed for 2027-01-04
            line 2: source sales delay 2 days released every Tuesday
              needed for 2026-01-15, 2026-12-08 to 2027-01-04
              but that isn't all published until 2027-01-12
          Smallest extra lag: 1 day, as in shift(demand, 1)
          Or lag one source: put shift(sales, 1) in place of sales

    LEAK  growth, on every forecast day
          The forecast made on 2027-01-07 for 2027-01-14 can't have it until 2027-01-12:
            line 5: growth = shift(smooth, 10) / shift(sales, 364)
              needed for 2027-01-14
            line 4: smooth = rolling_mean(sales, 28)
              needed for 2027-01-04
            line 2: source sales delay 2 days released every Tuesday
              needed for 2026-01-15, 2026-12-08 to 2027-01-04
              but that isn't all published until 2027-01-12
          Smallest extra lag: 1 day, as in shift(growth, 1)

    2 leaks in 2 inputs.

    """)
}

test "a derivation that names two sources gets no suggestion" with scenarios {
  text = """
    forecast 7 days ahead
    source sales delay 2 days
    source returns delay 5 days
    source promotions known in advance
    net = sales - returns
    both = shift(net, 7) * promotions
    one = shift(net, 9) * promotions
    input both, one
    """
  expect run_on(text, "check f") == leak_report("""
    LEAK  both, on every forecast day
          The forecast made on 2027-01-01 for 2027-01-08 can't have it until 2027-01-06:
            line 6: both = shift(net, 7) * promotions
              needed for 2027-01-08
            line 5: net = sales - returns
              needed for 2027-01-01
            line 3: source returns delay 5 days
              needed for 2027-01-01
              but that isn't all published until 2027-01-06
            line 2: source sales delay 2 days
              needed for 2027-01-01
              but that isn't all published until 2027-01-03
          Smallest extra lag: 5 days, as in shift(both, 5)

    LEAK  one, on every forecast day
          The forecast made on 2027-01-01 for 2027-01-08 can't have it until 2027-01-04:
            line 7: one = shift(net, 9) * promotions
              needed for 2027-01-08
            line 5: net = sales - returns
              needed for 2026-12-30
            line 3: source returns delay 5 days
              needed for 2026-12-30
              but that isn't all published until 2027-01-04
          Smallest extra lag: 3 days, as in shift(one, 3)
          Or lag one source: put shift(returns, 3) in place of returns

    2 leaks in 2 inputs.

    """)
}

test "there's no suggestion if another source is late on some other day" with scenarios {
  text = """
    forecast 0 days ahead
    source sales delay 10 days
    source prices monthly delay 15 days
    a = (shift(sales, -30) * shift(prices, 45))
    b = (shift(sales, -30) * shift(prices, 44))
    input a, b
    """
  expect run_on(text, "check f") == leak_report("""
    LEAK  a, on every forecast day
          The forecast made on 2027-01-01 for 2027-01-01 can't have it until 2027-02-10:
            line 4: a = (shift(sales, -30) * shift(prices, 45))
              needed for 2027-01-01
            line 2: source sales delay 10 days
              needed for 2027-01-31
              but that isn't all published until 2027-02-10
          Smallest extra lag: 40 days, as in shift(a, 40)
          Or lag one source: put shift(sales, 40) in place of sales

    LEAK  b, on every forecast day
          The forecast made on 2027-01-01 for 2027-01-01 can't have it until 2027-02-10:
            line 5: b = (shift(sales, -30) * shift(prices, 44))
              needed for 2027-01-01
            line 2: source sales delay 10 days
              needed for 2027-01-31
              but that isn't all published until 2027-02-10
          Smallest extra lag: 40 days, as in shift(b, 40)

    2 leaks in 2 inputs.

    """)
}

test "a source inside a monthly total can need more lag than its input" with scenarios {
  text = """
    forecast 0 days ahead on day 1 of each month
    source sales delay 10 days
    source plan known in advance
    last_month = shift_months(monthly_total(sales), 1)
    scaled = (last_month * plan)
    input scaled
    """
  expect run_on(text, "check f") == leak_report("""
    LEAK  scaled, on every forecast day
          The forecast made on 2027-01-01 for 2027-01-01 can't have it until 2027-01-10:
            line 5: scaled = (last_month * plan)
              needed for 2027-01-01
            line 4: last_month = shift_months(monthly_total(sales), 1)
              needed for 2027-01-01
            line 2: source sales delay 10 days
              needed for 2026-12-01 to 2026-12-31
              but that isn't all published until 2027-01-10
          Smallest extra lag: 1 day, as in shift(scaled, 1)
          Or lag one source: put shift(sales, 9) in place of sales

    1 leak in 1 input.

    """)
}

test "stores that share a total each get the lag for their own source" with scenarios {
  text = """
    forecast 7 days ahead
    source s0 delay 2 days
    source s1 delay 3 days
    total = (rolling_mean(s0, 28) + rolling_mean(s1, 29))
    base = (shift_months(monthly_total(total), 2) + shift_months(monthly_total(total), 3))
    spare = shift_months(monthly_total(total), 0)
    c0 = (shift(s0, 7) / base)
    c1 = (shift(s1, 7) / base)
    input c0, c1
    """
  expect run_on(text, "check f") == leak_report("""
    LEAK  c0, on every forecast day
          The forecast made on 2027-01-01 for 2027-01-08 can't have it until 2027-01-03:
            line 7: c0 = (shift(s0, 7) / base)
              needed for 2027-01-08
            line 2: source s0 delay 2 days
              needed for 2026-09-04 to 2026-11-30, 2027-01-01
              but that isn't all published until 2027-01-03
          Smallest extra lag: 2 days, as in shift(c0, 2)
          Or lag one source: put shift(s0, 2) in place of s0

    LEAK  c1, on every forecast day
          The forecast made on 2027-01-01 for 2027-01-08 can't have it until 2027-01-04:
            line 8: c1 = (shift(s1, 7) / base)
              needed for 2027-01-08
            line 3: source s1 delay 3 days
              needed for 2026-09-03 to 2026-11-30, 2027-01-01
              but that isn't all published until 2027-01-04
          Smallest extra lag: 3 days, as in shift(c1, 3)
          Or lag one source: put shift(s1, 3) in place of s1

    Not checked, since no input uses them: spare

    2 leaks in 2 inputs.

    """)
}

test "one source's lag is suggested for a single forecast day" with scenarios {
  text = """
    forecast 7 days ahead
    source footfall weekly ending Saturday delay 3 days
    source sales delay 2 days
    per_visit = shift(sales, 14) / shift(footfall, 7)
    input per_visit
    """
  expect run_on(text, "check f --on 2027-03-03") == leak_report("""
    LEAK  per_visit, on 2027-03-03
          The forecast made on 2027-03-03 for 2027-03-10 can't have it until 2027-03-09:
            line 4: per_visit = shift(sales, 14) / shift(footfall, 7)
              needed for 2027-03-10
            line 2: source footfall weekly ending Saturday delay 3 days
              needed for 2027-02-28 to 2027-03-06
              but that isn't all published until 2027-03-09
          Smallest extra lag: 4 days, as in shift(per_visit, 4)
          Or lag one source: put shift(footfall, 4) in place of footfall

    1 leak in 1 input, for the forecast made on 2027-03-03.

    """)
}

test "a monthly source is lagged for its worst day" with scenarios {
  text = """
    forecast 0 days ahead every Monday
    source inflation monthly delay 15 days
    source list_price known in advance
    real_price = list_price / shift(inflation, 30)
    input real_price
    """
  expect run_on(text, "check f") == leak_report("""
    LEAK  real_price, on 47% of forecast days
          The forecast made on 2027-06-14 for 2027-06-14 can't have it until 2027-06-15:
            line 4: real_price = list_price / shift(inflation, 30)
              needed for 2027-06-14
            line 2: source inflation monthly delay 15 days
              needed for 2027-05-01 to 2027-05-31
              but that isn't all published until 2027-06-15
          Smallest extra lag: 15 days, as in shift(real_price, 15)
          Or lag one source: put shift(inflation, 15) in place of inflation

    1 leak in 1 input.

    """)
}

test "a source's lag has no commas" with scenarios {
  text = """
    forecast 1095 days ahead on day 1 of each month
    source sales delay 2 days
    source stores known in advance
    per_store = sales / stores
    input per_store
    """
  expect run_on(text, "check f") == leak_report("""
    LEAK  per_store, on every forecast day
          The forecast made on 2027-01-01 for 2029-12-31 can't have it until 2030-01-02:
            line 4: per_store = sales / stores
              needed for 2029-12-31
            line 2: source sales delay 2 days
              needed for 2029-12-31
              but that isn't all published until 2030-01-02
          Smallest extra lag: 1,097 days, as in shift(per_store, 1097)
          Or lag one source: put shift(sales, 1097) in place of sales

    1 leak in 1 input.

    """)
}
