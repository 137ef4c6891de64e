// What `check` prints for inputs that pass, inputs that leak and columns that aren't used.
import server/scenarios
import ../main { leak_report, run_on, start, success }

test "inputs without hindsight pass" with scenarios {
  text = "{start}old_sales = shift(sales, 9)\nsoon = shift(promotions, -14)\ninput old_sales, soon"
  expect run_on(text, "check f") == success("ok    old_sales\nok    soon\n\n0 leaks in 2 inputs.\n")
}

test "an input that secretly includes next week's sales is a leak" with scenarios {
  text =
    "{start}smooth = centered_mean(sales, 15)\ntrend = shift(smooth, 9)\ninput trend, promotions"
  expect run_on(text, "check f") == leak_report("""
    ok    promotions

    LEAK  trend, on every forecast day
          The forecast made on 2027-01-01 for 2027-01-08 can't have it until 2027-01-08:
            line 5: trend = shift(smooth, 9)
              needed for 2027-01-08
            line 4: smooth = centered_mean(sales, 15)
              needed for 2026-12-30
            line 2: source sales delay 2 days
              needed for 2026-12-23 to 2027-01-06
              but that isn't all published until 2027-01-08
          Smallest extra lag: 7 days, as in shift(trend, 7)

    1 leak in 2 inputs.

    """)
}

test "a column that no input uses is named, and isn't a leak" with scenarios {
  text = "{start}future = shift(sales, -1)\ncut = promotions / 100\nprice = 1 - cut\ninput price"
  expect run_on(text, "check f") == success("""
    ok    price

    Not checked, since no input uses them: sales, future

    0 leaks in 1 input.

    """)
}

test "--on takes a day that isn't in the schedule" with scenarios {
  text = """
    forecast 0 days ahead every Thursday
    source sales delay 0 days released every Tuesday
    source returns delay 5 days
    future = shift(sales, -7)
    input sales
    """
  expect run_on(text, "check f --on 2027-01-05") == success("""
    ok    sales

    Not checked, since no input uses them: returns, future

    0 leaks in 1 input, for the forecast made on 2027-01-05.

    """)
}

test "Windows line ends, comments, spacing and a repeated input don't show" with scenarios {
  text = """
    \u{feff}forecast 7 days ahead
    source sales delay 2 days  # from the tills
    source promotions known in advance
    \tsmooth = centered_mean(sales, 15)
    trend  = shift(smooth, 9)

    input trend, promotions
    input trend

    """
  expect run_on(text.replace("\n", "\r\n"), "check f") == leak_report("""
    ok    promotions

    LEAK  trend, on every forecast day
          The forecast made on 2027-01-01 for 2027-01-08 can't have it until 2027-01-08:
            line 5: trend = shift(smooth, 9)
              needed for 2027-01-08
            line 4: smooth = centered_mean(sales, 15)
              needed for 2026-12-30
            line 2: source sales delay 2 days
              needed for 2026-12-23 to 2027-01-06
              but that isn't all published until 2027-01-08
          Smallest extra lag: 7 days, as in shift(trend, 7)

    1 leak in 2 inputs.

    """)
}

test "Hindi and Thai names, and a separate accent, are printed as they were typed" with scenarios {
  text = """
    forecast 7 days ahead
    source बिक्री delay 1 days
    source สินค้า known in advance
    cafe\u{301} = (shift(बिक्री, 7) * สินค้า)
    input cafe\u{301}, สินค้า
    """
  expect run_on(text, "check f") == leak_report("""
    ok    สินค้า

    LEAK  cafe\u{301}, on every forecast day
          The forecast made on 2027-01-01 for 2027-01-08 can't have it until 2027-01-02:
            line 4: cafe\u{301} = (shift(बिक्री, 7) * สินค้า)
              needed for 2027-01-08
            line 2: source बिक्री delay 1 days
              needed for 2027-01-01
              but that isn't all published until 2027-01-02
          Smallest extra lag: 1 day, as in shift(cafe\u{301}, 1)
          Or lag one source: put shift(बिक्री, 1) in place of बिक्री

    1 leak in 2 inputs.

    """)
}
