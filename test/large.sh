#!/bin/sh
# Tests the built program's answers for files that are very wide, very deep or far in the future.
# It sets no time limits. Those, and all of the chains of stores, are in speed.sh.
set -eu
. "$(dirname "$0")/helpers.sh"

# 1,000 inputs, of which those that use this month's total or last month's are leaks.
awk 'BEGIN {
  print "forecast 7 days ahead\nsource sales delay 2 days"
  for (i = 0; i < 1000; i++)
    printf "c%d = rolling_mean(shift(sales, %d), 28) / shift_months(monthly_total(sales), %d)\ninput c%d\n", i, 9 + i, i % 10, i
}' > wide
expect_exit 1 check wide
expect_line '200 leaks in 1,000 inputs.'
expect_exit 0 dates wide --on 2027-03-01
expect_line 'c999: available on 2026-07-02, in time'

# Each column uses the one before it twice, so there are 2^2000 ways down to the source.
awk 'BEGIN {
  print "forecast 0 days ahead\nsource c0 delay 0 days"
  for (i = 1; i <= 2000; i++) printf "c%d = c%d + shift(c%d, -1)\n", i, i - 1, i - 1
  print "input c2000"
}' > deep
expect_exit 1 check deep
expect_text 'shift(c2000, 2000)'

# The same, with a second source.
{ cat deep; printf 'source plan known in advance\nx = c2000 * plan\ninput x\n'; } > deeper
expect_exit 1 check deeper
expect_text 'put shift(c0, 2000) in place of c0'

# The largest numbers, on the last date that can be asked for.
cat > far <<'END'
forecast 100000 days ahead
source sales delay 100000 days
far = shift_months(rolling_mean(shift(sales, -100000), 100000), -100000)
input far
END
expect_exit 1 check far --on 9999-12-31
expect_text 'Smallest extra lag'
expect_exit 0 dates far --on 9999-12-31
expect_line 'sales: available on 10547-07-31, 200,000 days too late'

# 300 sources, each with its own weeks and releases. Only the totals that aren't lagged are leaks.
awk 'BEGIN {
  split("Monday Tuesday Wednesday Thursday Friday Saturday Sunday", days)
  print "forecast 7 days ahead"
  for (i = 0; i < 300; i++) {
    released = i % 2 ? "every " days[i % 5 + 1] ", Sunday" : "on day " (i % 31 + 1) " of each month"
    printf "source s%d weekly ending %s delay 3 days released %s\n", i, days[i % 7 + 1], released
    printf "c%d = shift(monthly_total(weekly_total(s%d, ending Sunday)), %d)\ninput c%d\n", i, i, i % 3 * 100, i
  }
}' > weeks
expect_exit 1 check weeks
expect_line '100 leaks in 300 inputs.'
expect_exit 0 dates weeks --on 2027-03-01
expect_line 'c0: available on 2027-05-01, 61 days too late'

# 1,000 monthly totals of one source, whose other source is only just in time on every day.
awk 'BEGIN {
  print "forecast 0 days ahead\nsource sales delay 20 days\nsource price delay 1 day"
  for (i = 0; i < 1000; i++)
    printf "c%d = shift_months(monthly_total(shift(sales, %d)), 1) * shift(price, 1)\ninput c%d\n", i, i % 10, i
}' > totals
expect_exit 1 check totals
expect_count 1000 'Or lag one source'
expect_count 100 'put shift(sales, 10) in place of sales'
