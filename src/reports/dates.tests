// What `dates` prints.
import server/scenarios { run_command }
import ../main { run_on, start, success, with_file }

test "dates lists every column, whether or not it's an input" with scenarios {
  expected = """
    The forecast made on 2027-03-01 is for 2027-03-08.

    sales: available on 2027-03-10, 9 days too late
      sales for 2027-03-08

    promotions: known in advance
      promotions for 2027-03-08

    lift: available on 2027-03-01, in time
      sales for 2026-03-09, 2027-02-21 to 2027-02-27
      promotions for 2027-03-08

    """
  with_file(
    "{start}lift = promotions * shift(rolling_mean(sales, 7), 9) / shift(sales, 364)\ninput lift",
    () => {
      expect run_command("dates f --on 2027-03-01") == success(expected)
      expect run_command("dates f").exit_code == 2
    },
  )
}

test "dates follows shifts by months, monthly totals and plain numbers" with scenarios {
  text = """
    forecast 0 days ahead
    source sales delay 4 days
    gap = rolling_mean(shift_months(sales, 1), 2)
    so_far = month_to_date_total(shift(sales, 4))
    moved = monthly_total(shift(sales, 4))
    one = 1
    input gap
    """
  expect run_on(text, "dates f --on 2027-03-01") == success("""
    The forecast made on 2027-03-01 is for 2027-03-01.

    sales: available on 2027-03-05, 4 days too late
      sales for 2027-03-01

    gap: available on 2027-02-05, in time
      sales for 2027-01-28, 2027-02-01

    so_far: available on 2027-03-01, in time
      sales for 2027-02-25

    moved: available on 2027-03-31, 30 days too late
      sales for 2027-02-25 to 2027-03-27

    one: known in advance

    """)
}

test "dates follows weekly figures and totals" with scenarios {
  text = """
    forecast 7 days ahead
    source sales delay 2 days
    source promotions known in advance
    source footfall weekly ending Saturday delay 3 days
    promo_days = weekly_total(promotions, ending Sunday)
    this_week = weekly_total(sales, ending Sunday)
    old_week = weekly_mean(shift(sales, 14), ending Sunday)
    so_far = week_to_date_total(sales, ending Saturday)
    month_visits = monthly_total(footfall)
    input promo_days
    """
  expect run_on(text, "dates f --on 2027-03-03") == success("""
    The forecast made on 2027-03-03 is for 2027-03-10.

    sales: available on 2027-03-12, 9 days too late
      sales for 2027-03-10

    promotions: known in advance
      promotions for 2027-03-10

    footfall: available on 2027-03-16, 13 days too late
      footfall for 2027-03-07 to 2027-03-13

    promo_days: known in advance
      promotions for 2027-03-08 to 2027-03-14

    this_week: available on 2027-03-16, 13 days too late
      sales for 2027-03-08 to 2027-03-14

    old_week: available on 2027-03-02, in time
      sales for 2027-02-22 to 2027-02-28

    so_far: available on 2027-03-12, 9 days too late
      sales for 2027-03-07 to 2027-03-10

    month_visits: available on 2027-04-06, 34 days too late
      footfall for 2027-02-28 to 2027-04-03

    """)
}

test "a release past the end of a month is on its last day" with scenarios {
  text = """
    forecast 0 days ahead
    source prices monthly delay 10 days released on day 31 of each month
    source returns delay 0 days released on day 30 of each month
    source weather known 10 days ahead released every Thursday
    last_prices = shift_months(prices, 1)
    input last_prices
    """
  expect run_on(text, "dates f --on 2028-02-29") == success("""
    The forecast made on 2028-02-29 is for 2028-02-29.

    prices: available on 2028-03-31, 31 days too late
      prices for 2028-02-01 to 2028-02-29

    returns: available on 2028-02-29, in time
      returns for 2028-02-29

    weather: available on 2028-02-24, in time
      weather for 2028-02-29

    last_prices: available on 2028-02-29, in time
      prices for 2028-01-01 to 2028-01-31

    """)
}
