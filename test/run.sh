#!/bin/sh
# Tests the output and exit codes of the built program.
set -eu
. "$(dirname "$0")/helpers.sh"

printf 'forecast 7 days ahead\nsource sales delay 2 days\n' > start

{ cat start; printf 'past = shift(sales, 9)\ninput past\n'; } > safe
expect_exit 0 check safe
expect_text '0 leaks in 1 input.'

{ cat start; printf 'past = shift(sales, 8)\ninput past\n'; } > leaky
expect_exit 1 check leaky
expect_text 'shift(past, 1)'

expect_exit 2 check missing
expect_error 'no such file or folder'

expect_exit 0 --help
expect_text usage
