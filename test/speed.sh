#!/bin/sh
# Tests that the built program checks a chain of 1,000 stores, or one input of a large catalog, in
# seconds. Every check here has a time limit. Other large files are in large.sh.
set -eu
. "$(dirname "$0")/helpers.sh"

stores=$(seq 0 999)
chain_seconds=15

# Takes a list of numbers and a command. Prints what the command does for each, joined by " + ".
sum_over() {
  numbers=$1
  shift
  plus=''
  for number in $numbers; do
    printf %s "$plus"
    "$@" "$number"
    plus=' + '
  done
}

# 10,000 columns, none of which is an input yet.
catalog() {
  echo 'source sales delay 2 days'
  echo 'source p known in advance'
  for column in $(seq 0 9999); do
    recent="rolling_mean(shift(sales, $((column % 9))), 28)"
    echo "u$column = p * $recent / shift_months(monthly_total(sales), $((2 + column % 10)))"
  done
}

{ catalog; printf 'forecast 7 days ahead\ninput u0\n'; } > one_input
expect_exit_within 3 1 check one_input
expect_count 1 'put shift(sales, 9) in place of sales'
expect_count 1 '^Not checked, since no input uses them: u1, u2, .*, u9999$'
expect_exit 0 dates one_input --on 2027-03-01
expect_count 10000 '^u[0-9]*: available on'

# Stores that each average a term over some lags. A term is a function of a store's source and a
# lag. Every 200th store has the delay that's given. A fourth argument is added to each formula.
averages() {
  term=$1 lags=$2 odd_delay=$3 ending=${4-}
  lag_count=$(echo "$lags" | wc -w)
  echo 'forecast 7 days ahead'
  for store in $stores; do
    echo "source s$store delay $((store % 200 ? 2 : odd_delay)) days"
    printf 'c%d = (' "$store"
    sum_over "$lags" "$term" "s$store"
    echo ") / $lag_count$ending"
    echo "input c$store"
  done
}

# Takes a file's name, a term and its lags. Checks the averages when they all pass, and when five of
# the stores are late.
check_averages() {
  averages "$2" "$3" 2 > "$1"
  expect_exit_within $chain_seconds 0 check "$1"
  expect_count 1000 '^ok'
  averages "$2" "$3" 40 > "$1_late"
  expect_exit_within $chain_seconds 1 check "$1_late"
  expect_count 995 '^ok'
}

past_month() { printf %s "shift_months(monthly_total($1), $2)"; }
past_day() { printf %s "shift($1, $2)"; }

check_averages three_years past_month "$(seq 2 37)"
check_averages one_year past_month "$(seq 2 13)"
check_averages weekdays past_day "$(seq 14 7 371)"

# However a formula is written, neither copying it for each store nor leaving columns unused may
# multiply the time. Here the price is only just in time, so no forecast day can be skipped.
check_copies() {
  {
    catalog
    echo 'source price delay 1 day'
    averages "$1" "$2" 90 ' * shift(price, 8)'
  } > "$1"
  expect_exit_within $chain_seconds 1 check "$1"
  expect_count 995 '^ok'
  expect_count 5 'Or lag one source'
}

shifts_inside() { printf %s "shift_months(monthly_total(shift($1, $2)), 2)"; }
weights() { printf %s "shift_months(month_to_date_mean($1), $2) * $2"; }
weeks() { printf %s "weekly_total(shift_months($1 * p, $2), ending Sunday)"; }
shares() { printf %s "shift(centered_mean($1, 5), $2) / shift(sales, $2)"; }
peaks() { printf %s "rolling_max(shift($1, 9), $2)"; }

check_copies shifts_inside "$(seq 2 37)"
check_copies weights "$(seq 2 37)"
check_copies weeks "$(seq 2 37)"
check_copies shares "$(seq 12 19; seq 110 137)"  # With a lag under 11, every store would leak.
check_copies peaks "$(seq 2 37)"

# An input for each store, which leaks, and is divided by the column that's given.
late_inputs_over() {
  for store in $stores; do
    echo "c$store = shift(s$store, 7) / $1"
    echo "input c$store"
  done
}

# Stores that are all late, each divided by three years of one total. That has a term for every
# store, which is a function of the store's number.
shared_total() {
  echo 'forecast 7 days ahead'
  for store in $stores; do echo "source s$store delay 2 days"; done
  echo "total = $(sum_over "$stores" "$1")"
  echo "base = $(sum_over "$(seq 2 37)" past_month total)"
  late_inputs_over base
}

# Differences between stores mustn't multiply the time, if they make nothing come out later.
check_shared_total() {
  shared_total "$1" > "$1"
  expect_exit_within $chain_seconds 1 check "$1"
  expect_count 1000 'Or lag one source: put shift(\(s[0-9]*\), 2) in place of \1$'
}

windows() { printf %s "rolling_mean(s$1, $((28 + $1)))"; }
shifted_windows() { printf %s "rolling_mean(shift(s$1, $(($1 % 30))), $((28 + $1 % 13)))"; }
nested_windows() {
  printf %s "rolling_max(month_to_date_sum(rolling_sum(s$1, $((1 + $1)))), 7) * $1"
}

check_shared_total windows
check_shared_total shifted_windows
check_shared_total nested_windows

# Stores with five different delays share a total too, and each gets the lag for its own.
{
  echo 'forecast 7 days ahead'
  for store in $stores; do echo "source s$store delay $((store % 5 + 1)) days"; done
  echo "total = 0 + $(sum_over "$stores" printf 's%d')"
  echo "year = 0 + $(sum_over "$(seq 2 13)" past_month total)"
  late_inputs_over year
} > delays
expect_exit_within $chain_seconds 1 check delays
expect_count 1000 'Or lag one source'
expect_line '      Or lag one source: put shift(s999, 5) in place of s999'
