# Notes

## Rules that must always hold
1. An input that passes never uses anything that wasn't there on the day of the forecast, and no value
   counts as available early, however many shifts, windows and totals hide it. A monthly total waits
   until its month closes and its delay passes, a weekly source's figure until its week ends and its
   delay passes, and every figure for the release that carries it. Adding `released` to a source never
   makes anything available sooner.
2. An input is only called a leak if it really is one, with any mix of days, weeks, months and
   releases. Facts that are known in advance aren't leaks.
3. A suggested lag, for a whole input or for one source, removes the leak on every forecast day, and one
   day less doesn't, with any such mix. It's never for a source that's known in advance, or one that the
   input doesn't draw on.
4. The dates that are shown for a column are exactly the ones that it draws on, and it's available on
   the day that its latest ingredient is.
5. Definitions that the checker can't understand are refused, and never pass.
6. No day that's given with `--on` is ever dropped in silence.
7. Adding columns that no input uses never changes an input's verdict or either of its lags.

## Other rules
- A file needs one `forecast` line and at least one input, and a source has no default delay.
- Only a file's first mistake is reported.
- A line ends with LF or CR LF. Any other kind of line break inside it is refused, even in a comment.
- No word is reserved.
- `released` is refused without a schedule, or twice.
- The message for a week without `ending` and a weekday shows how to write it.
- A weekday that's listed twice in a schedule counts once. An unknown weekday is refused, and so is a
  list that ends in a comma.
- A monthly forecast or release whose day is past the end of a month falls on that month's last day.
- `--on` takes any date, even one that isn't in the schedule.
- Without `--on`, a leak is shown on the first day from 2027-01-01 that needs all of its lag. Its share
  of forecast days is rounded down.
- A derivation names a source when it shows that source's own line, and not just a formula that uses it.
- A derivation leaves out the columns that are there in time. Its "isn't all published until" gives the
  release day.
- A source or a column that no input uses is named as not checked, and doesn't fail `check`. A mistake
  in one is still refused.
- `dates` exits with 0 even if a column is too late.
