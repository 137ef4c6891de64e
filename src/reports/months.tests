// What `check` prints for monthly totals.
import server/scenarios { run_command }
import ../main { leak_report, run_on, start, success, with_file }

const last_month = """
  source sales delay 4 days
  last_month = shift_months(monthly_total(sales), 1)
  input last_month
  """

test "last month's total is safe only if forecasts wait for it" with scenarios {
  (schedule, verdict, lag) = each(
    ("every day", "LEAK  last_month, on 9% of forecast days", "lag: 3 days"),
    ("every Monday", "LEAK  last_month, on 9% of forecast days", "lag: 3 days"),
    ("on day 3 of each month", "LEAK  last_month, on every forecast day", "lag: 3 days"),
    ("on day 4 of each month", "ok    last_month", "0 leaks"),
  )
  text = "forecast 0 days ahead {schedule}\n{last_month}"
  report = run_on(text, "check f").stdout
  expect report.starts_with(verdict) and report.contains(lag)
}

test "one forecast day can be checked by itself" with scenarios {
  with_file("forecast 0 days ahead\n{last_month}", () => {
    report = run_command("check f --on 2027-03-02").stdout
    expect report.starts_with("LEAK  last_month, on 2027-03-02\n")
    expect report.contains("Smallest extra lag: 2 days")
    expect run_command("check f --on 2027-03-04")
      == success("ok    last_month\n\n0 leaks in 1 input, for the forecast made on 2027-03-04.\n")

    expect run_command("check f --on 2027-02-29").exit_code == 2
  })
}

test "a total waits for its source's delay, however the source gets into it" with scenarios {
  inside = each("sales * price", "price * sales", "renamed", "max(price, rolling_min(renamed, 3))")
  text = """
    forecast 0 days ahead
    source sales delay 4 days
    source price delay 1 day
    renamed = sales
    total = shift_months(monthly_total({inside}), 1)
    input total
    """
  with_file(text, () => {
    expect run_command("check f --on 2028-03-03").exit_code == 1
    expect run_command("check f --on 2028-03-04").exit_code == 0
    expect run_command("dates f --on 2028-03-03").stdout
      .contains("total: available on 2028-03-04, 1 day too late\n")
  })
}

test "README.md's ways round a month that's still open work" with scenarios {
  (formula, exit_code) = each(
    ("monthly_total(promotions)", 1),
    ("monthly_plan", 0),
    ("monthly_total(shift_months(sales, 12))", 1),
    ("shift_months(monthly_total(sales), 12)", 0),
  )
  text = "{start}source monthly_plan known in advance\nx = {formula}\ninput x"
  expect run_on(text, "check f --on 2027-03-10").exit_code == exit_code
}

test "an open month and a late source are both shown, and no source is lagged" with scenarios {
  text = """
    forecast 0 days ahead on day 10 of each month
    source sales delay 2 days
    source plan known in advance
    month_plan = monthly_total(plan)
    share = (sales / month_plan)
    input share
    """
  expect run_on(text, "check f") == leak_report("""
    LEAK  share, on every forecast day
          The forecast made on 2027-01-10 for 2027-01-10 can't have it until 2027-01-31:
            line 5: share = (sales / month_plan)
              needed for 2027-01-10
            line 4: month_plan = monthly_total(plan)
              needed for 2027-01-10
              but its month doesn't close until 2027-01-31
            line 2: source sales delay 2 days
              needed for 2027-01-10
              but that isn't all published until 2027-01-12
          Smallest extra lag: 10 days, as in shift(share, 10)

    1 leak in 1 input.

    """)
}

test "stores with the same formula each get the verdict for their own delay" with scenarios {
  text = """
    forecast 7 days ahead
    source s0 delay 2 days
    source s1 delay 22 days
    source s2 delay 23 days
    c0 = (((shift_months(monthly_total(s0), 2) + shift_months(monthly_total(s0), 3)) + shift_months(monthly_total(s0), 4)) / 3)
    c1 = (((shift_months(monthly_total(s1), 2) + shift_months(monthly_total(s1), 3)) + shift_months(monthly_total(s1), 4)) / 3)
    c2 = (((shift_months(monthly_total(s2), 2) + shift_months(monthly_total(s2), 3)) + shift_months(monthly_total(s2), 4)) / 3)
    input c0, c1, c2
    """
  expect run_on(text, "check f") == leak_report("""
    ok    c0
    ok    c1

    LEAK  c2, on under 1% of forecast days
          The forecast made on 2027-02-22 for 2027-03-01 can't have it until 2027-02-23:
            line 7: c2 = (((shift_months(monthly_total(s2), 2) + shift_months(monthly_total(s2), 3)) + shift_months(monthly_total(s2), 4)) / 3)
              needed for 2027-03-01
            line 4: source s2 delay 23 days
              needed for 2026-11-01 to 2027-01-31
              but that isn't all published until 2027-02-23
          Smallest extra lag: 1 day, as in shift(c2, 1)

    1 leak in 3 inputs.

    """)
}
