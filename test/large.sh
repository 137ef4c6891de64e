#!/bin/sh
# Runs large files through the built program, $PROGRAM.
set -eu

# 1,000 inputs, of which those that use this month's total or last month's are leaks.
awk 'BEGIN {
  print "forecast 7 days ahead\nsource sales delay 2 days"
  for (i = 0; i < 1000; i++)
    printf "c%d = rolling_mean(shift(sales, %d), 28) / shift_months(monthly_total(sales), %d)\ninput c%d\n", i, 9 + i, i % 10, i
}' > wide
code=0
"$PROGRAM" check wide > out || code=$?
[ "$code" = 1 ]
grep -qxF '200 leaks in 1,000 inputs.' out
"$PROGRAM" dates wide --on 2027-03-01 > out
grep -qxF 'c999: available on 2026-07-02, in time' out

# Each column uses the one before it twice, so there are 2^2000 ways down to the source.
awk 'BEGIN {
  print "forecast 0 days ahead\nsource c0 delay 0 days"
  for (i = 1; i <= 2000; i++) printf "c%d = c%d + shift(c%d, -1)\n", i, i - 1, i - 1
  print "input c2000"
}' > deep
code=0
"$PROGRAM" check deep > out || code=$?
[ "$code" = 1 ]
grep -qF 'shift(c2000, 2000)' out

# The largest numbers, on the last date that can be asked for.
cat > far <<'END'
forecast 100000 days ahead
source sales delay 100000 days
far = shift_months(rolling_mean(shift(sales, -100000), 100000), -100000)
input far
END
code=0
"$PROGRAM" check far --on 9999-12-31 > out || code=$?
[ "$code" = 1 ]
grep -qF 'Smallest extra lag' out
"$PROGRAM" dates far --on 9999-12-31 > out
grep -qxF 'sales: available on 10547-07-31, 200,000 days too late' out

# 300 sources, each with its own weeks and releases. Only the totals that aren't lagged are leaks.
awk 'BEGIN {
  split("Monday Tuesday Wednesday Thursday Friday Saturday Sunday", days)
  print "forecast 7 days ahead"
  for (i = 0; i < 300; i++) {
    released = i % 2 ? "every " days[i % 5 + 1] ", Sunday" : "on day " (i % 31 + 1) " of each month"
    printf "source s%d weekly ending %s delay 3 days released %s\n", i, days[i % 7 + 1], released
    printf "c%d = shift(monthly_total(weekly_total(s%d, ending Sunday)), %d)\ninput c%d\n", i, i, i % 3 * 100, i
  }
}' > weeks
code=0
"$PROGRAM" check weeks > out || code=$?
[ "$code" = 1 ]
grep -qxF '100 leaks in 300 inputs.' out
"$PROGRAM" dates weeks --on 2027-03-01 > out
grep -qxF 'c0: available on 2027-05-01, 61 days too late' out

# 1,000 stores, each with its own late source, that all divide by the same year of monthly totals.
awk 'BEGIN {
  print "forecast 7 days ahead"
  for (i = 0; i < 1000; i++) { printf "source s%d delay %d days\n", i, i % 5 + 1; sum = sum " + s" i }
  print "total = 0" sum
  for (i = 2; i < 14; i++) year = year " + shift_months(monthly_total(total), " i ")"
  print "year = 0" year
  for (i = 0; i < 1000; i++) printf "c%d = shift(s%d, 7) / year\ninput c%d\n", i, i, i
}' > stores
code=0
"$PROGRAM" check stores > out || code=$?
[ "$code" = 1 ]
[ "$(grep -c 'Or lag one source' out)" = 1000 ]
grep -qxF '      Or lag one source: put shift(s999, 5) in place of s999' out

# 1,000 monthly totals of one source, whose other source is only just in time on every day.
awk 'BEGIN {
  print "forecast 0 days ahead\nsource sales delay 20 days\nsource price delay 1 day"
  for (i = 0; i < 1000; i++)
    printf "c%d = shift_months(monthly_total(shift(sales, %d)), 1) * shift(price, 1)\ninput c%d\n", i, i % 10, i
}' > totals
code=0
"$PROGRAM" check totals > out || code=$?
[ "$code" = 1 ]
[ "$(grep -c 'Or lag one source' out)" = 1000 ]
[ "$(grep -cF 'put shift(sales, 10) in place of sales' out)" = 100 ]

# The 2^2000 ways down to a source again, now with a second source.
{ cat deep; printf 'source plan known in advance\nx = c2000 * plan\ninput x\n'; } > deeper
code=0
"$PROGRAM" check deeper > out || code=$?
[ "$code" = 1 ]
grep -qF 'put shift(c0, 2000) in place of c0' out
