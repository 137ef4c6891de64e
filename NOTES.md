# Notes

## Open questions about the spec
None.

## Rules that must always hold
1. An input that passes never uses anything that wasn't there on the day of the forecast, however many
   shifts and windows hide it.
2. An input is only called a leak if it really is one, with any mix of days, weeks, months and
   releases. Facts that are known in advance aren't leaks.
3. A monthly total never exists before its month closes and its delay passes.
4. A suggested lag, for a whole input or for one source, removes the leak on every forecast day, and one
   day less doesn't, with any such mix.
5. The dates that are shown for a column are exactly the ones that it draws on, and it's available on
   the day that its latest ingredient is.
6. Definitions that the checker can't understand are refused, and never pass.
7. No value counts as available before the release that carries it, however many shifts, windows and
   totals hide it. Adding `released` to a source never makes anything available sooner.
8. Nothing that draws on a weekly source's figure exists before its week ends and its delay passes.
9. A lag is never suggested for a source that's known in advance, or one that the input doesn't draw on.
10. Suggesting a lag for one source adds its line, and changes nothing else in a report or an exit code.
11. No day that's given with `--on` is ever dropped in silence.
12. Adding columns that no input uses never changes an input's verdict or either of its lags.

## Other rules
- A monthly total waits for its own month to close, even over planned or lagged figures, and otherwise
  only for the figures that it uses. So with sales delayed 4 days, March's
  `monthly_total(shift(sales, 4))` exists on March 31.
- A weekly total waits only for its ingredients, so this week's total of a plan is known in advance.
- What's published on the forecast's day can be used that day.
- A source with `released` can be used from the first release day on or after the day that it would
  otherwise be available. `released` is refused without a schedule, twice, or after `known in advance`.
- A weekly source's figure counts as its whole week, so a monthly total of it draws on, and waits for,
  the week that runs into the next month.
- A week has no default last day. One without `ending` and a weekday is refused, with a message that
  shows how to write it.
- A schedule's weekdays can come in any order, and one that's listed twice counts once. An unknown
  weekday is refused, and so is a list that ends in a comma.
- Weekdays can be in upper or lower case. No word is reserved.
- A lag is in days, and is the largest that any forecast day needs. With `--on`, only that day counts.
- A derivation names a source when it shows that source's own line, and not just a formula that uses it.
- A source has no default delay, and a file needs one `forecast` line and at least one input. Only a
  file's first mistake is reported.
- A number of days or months is at most 100,000, so a larger lag has to be written as several shifts. A
  formula nests at most 200 deep, counting the formula itself.
- A line ends with LF or CR LF. Any other kind of line break inside it is refused, even in a comment.
- A monthly forecast or release whose day is past the end of a month falls on that month's last day.
- `--on` takes any date, even one that isn't in the schedule. A second one is refused even if it has the
  same date.
- Without `--on`, a leak is shown on the first day from 2027-01-01 that needs all of its lag. Its share
  of forecast days is rounded down.
- A derivation leaves out the columns that are there in time. Its "isn't all published until" gives the
  release day.
- A source or a column that no input uses is named as not checked, and doesn't fail `check`. A mistake
  in one is still refused.
- `dates` exits with 0 even if a column is too late.
