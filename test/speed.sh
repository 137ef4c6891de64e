#!/bin/sh
# Tests that the built program, $PROGRAM, checks large files in seconds.
set -eu
. "$(dirname "$0")/helpers.sh"

# 1,000 stores, each with the average of a term, in which X stands for the store and K for each of
# a sequence of numbers. Every 200th store has the delay that's given.
averages() {
  awk -v term="$1" -v numbers="$(seq -s ' ' $2)" -v delay="$3" 'BEGIN {
    print "forecast 7 days ahead"
    count = split(numbers, ks)
    for (at = 1; at <= count; at++) { part = term; gsub("K", ks[at], part); sum = sum " + " part }
    for (i = 0; i < 1000; i++) {
      own = substr(sum, 4)
      gsub("X", "s" i, own)
      print "source s" i " delay " (i % 200 ? 2 : delay) " days"
      print "c" i " = (" own ") / " count "\ninput c" i
    }
  }'
}

# Checks those averages when they all pass, and when five of the stores are late.
check_averages() {
  averages "$2" "$3" 2 > "$1"
  expect_exit_within 15 0 check "$1"
  expect_count 1000 '^ok'
  averages "$2" "$3" 40 > "$1_late"
  expect_exit_within 15 1 check "$1_late"
  expect_count 995 '^ok'
}

check_averages three_years 'shift_months(monthly_total(X), K)' '2 37'
check_averages one_year 'shift_months(monthly_total(X), K)' '2 13'
check_averages weekdays 'shift(X, K)' '14 7 371'

# 1,000 late stores, each divided by three years of a total that has a term for every store.
check_chain() {
  awk 'BEGIN {
    print "forecast 7 days ahead"
    for (i = 0; i < 1000; i++) { print "source s" i " delay 2 days"; sum = sum " + " '"$2"' }
    print "total = " substr(sum, 4)
    for (k = 2; k <= 37; k++) base = base " + shift_months(monthly_total(total), " k ")"
    print "base = " substr(base, 4)
    for (i = 0; i < 1000; i++) print "c" i " = shift(s" i ", 7) / base\ninput c" i
  }' > "$1"
  expect_exit_within 15 1 check "$1"
  expect_count 1000 'Or lag one source: put shift(\(s[0-9]*\), 2) in place of \1$'
}

check_chain windows '"rolling_mean(s" i ", " 28 + i ")"'

# 10,000 columns, none of which is an input yet.
catalog() {
  awk 'BEGIN {
    print "source sales delay 2 days\nsource p known in advance"
    for (i = 0; i < 10000; i++)
      printf "u%d = p * rolling_mean(shift(sales, %d), 28) / shift_months(monthly_total(sales), %d)\n", i, i % 9, 2 + i % 10
  }'
}

{ catalog; printf 'forecast 7 days ahead\ninput u0\n'; } > one_input
expect_exit_within 3 1 check one_input
expect_count 1 'put shift(sales, 9) in place of sales'
expect_count 1 '^Not checked, since no input uses them: u1, u2, .*, u9999$'
expect_exit 0 dates one_input --on 2027-03-01
expect_count 10000 '^u[0-9]*: available on'

# However a formula is written, neither copying it for each store nor leaving columns unused may
# multiply the time. Here the price is only just in time, so no forecast day can be skipped.
check_copies() {
  {
    catalog
    echo 'source price delay 1 day'
    averages "$2" '2 37' 90 | sed '/^c/s/$/ * shift(price, 8)/'
  } > "$1"
  expect_exit_within 15 1 check "$1"
  expect_count 995 '^ok'
  expect_count 5 'Or lag one source'
}

check_copies shifts_inside 'shift_months(monthly_total(shift(X, K)), 2)'
check_copies weights 'shift_months(month_to_date_mean(X), K) * K'
check_copies weeks 'weekly_total(shift_months(X * p, K), ending Sunday)'
check_copies shares 'shift(centered_mean(X, 5), 1K) / shift(sales, 1K)'
check_copies peaks 'rolling_max(shift(X, 9), K)'

# Nor may differences between stores that don't change when anything is available.
check_chain shifted_windows '"rolling_mean(shift(s" i ", " i % 30 "), " 28 + i % 13 ")"'
check_chain nested_windows '"rolling_max(month_to_date_sum(rolling_sum(s" i ", " 1 + i ")), 7) * " i'
