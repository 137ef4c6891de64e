// What `check` prints for weeks and release days.
import server/scenarios
import ../main { leak_report, run_on }

test "this week's total of a plan passes, and last week's sales may not" with scenarios {
  text = """
    forecast 7 days ahead every Monday
    source sales delay 2 days
    source promotions known in advance
    promo_days = weekly_total(promotions, ending Sunday)
    last_week = shift(weekly_total(sales, ending Sunday), 14)
    input promo_days, last_week
    """
  expect run_on(text, "check f") == leak_report("""
    ok    promo_days

    LEAK  last_week, on every forecast day
          The forecast made on 2027-01-04 for 2027-01-11 can't have it until 2027-01-05:
            line 5: last_week = shift(weekly_total(sales, ending Sunday), 14)
              needed for 2027-01-11
            line 2: source sales delay 2 days
              needed for 2026-12-28 to 2027-01-03
              but that isn't all published until 2027-01-05
          Smallest extra lag: 1 day, as in shift(last_week, 1)

    1 leak in 2 inputs.

    """)
}

test "a Thursday forecast only has the sales that were loaded on Tuesday" with scenarios {
  text = """
    forecast 7 days ahead every Thursday
    source sales delay 2 days released every Tuesday
    fresh = shift(sales, 9)
    older = shift(sales, 11)
    input fresh, older
    """
  expect run_on(text, "check f") == leak_report("""
    ok    older

    LEAK  fresh, on every forecast day
          The forecast made on 2027-01-07 for 2027-01-14 can't have it until 2027-01-12:
            line 3: fresh = shift(sales, 9)
              needed for 2027-01-14
            line 2: source sales delay 2 days released every Tuesday
              needed for 2027-01-05
              but that isn't all published until 2027-01-12
          Smallest extra lag: 2 days, as in shift(fresh, 2)

    1 leak in 2 inputs.

    """)
}

test "a monthly forecast can fall before the weekly release that ends last month" with scenarios {
  text = """
    forecast 0 days ahead on day 5 of each month
    source sales delay 1 days released every Wednesday
    last_month = shift_months(monthly_total(sales), 1)
    input last_month
    """
  expect run_on(text, "check f") == leak_report("""
    LEAK  last_month, on 28% of forecast days
          The forecast made on 2027-01-05 for 2027-01-05 can't have it until 2027-01-06:
            line 3: last_month = shift_months(monthly_total(sales), 1)
              needed for 2027-01-05
            line 2: source sales delay 1 days released every Wednesday
              needed for 2026-12-01 to 2026-12-31
              but that isn't all published until 2027-01-06
          Smallest extra lag: 5 days, as in shift(last_month, 5)

    1 leak in 1 input.

    """)
}

test "a weekday forecast misses some releases and some weekly figures" with scenarios {
  text = """
    forecast 1 days ahead every Monday, Tuesday, Wednesday, Thursday, Friday
    source orders delay 2 days released every Friday, Monday, Wednesday
    source footfall weekly ending Saturday delay 3 days
    recent = shift(orders, 3)
    visits = shift(footfall, 7)
    input recent, visits
    """
  expect run_on(text, "check f") == leak_report("""
    LEAK  recent, on 40% of forecast days
          The forecast made on 2027-01-05 for 2027-01-06 can't have it until 2027-01-06:
            line 4: recent = shift(orders, 3)
              needed for 2027-01-06
            line 2: source orders delay 2 days released every Friday, Monday, Wednesday
              needed for 2027-01-03
              but that isn't all published until 2027-01-06
          Smallest extra lag: 1 day, as in shift(recent, 1)

    LEAK  visits, on 20% of forecast days
          The forecast made on 2027-01-04 for 2027-01-05 can't have it until 2027-01-05:
            line 5: visits = shift(footfall, 7)
              needed for 2027-01-05
            line 3: source footfall weekly ending Saturday delay 3 days
              needed for 2026-12-27 to 2027-01-02
              but that isn't all published until 2027-01-05
          Smallest extra lag: 3 days, as in shift(visits, 3)

    2 leaks in 2 inputs.

    """)
}
