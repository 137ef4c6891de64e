#!/bin/sh
# Tests that README.md shows the example files as they are, and just what the built program prints.
set -eu
. "$(dirname "$0")/helpers.sh"

project=$(dirname "$0")/..

expect_in_readme() {
  case $(cat "$project/README.md") in
    *"$(sed 's/^./    &/' "$1")"*) ;;
    *) fail "README.md doesn't show this: $(cat "$1")" ;;
  esac
}

for example in trend weekly; do
  expect_exit 1 check "$project/examples/$example.txt"
  expect_in_readme "$project/examples/$example.txt"
  expect_in_readme out
done

expect_exit 0 dates "$project/examples/trend.txt" --on 2027-03-01
expect_in_readme out
