# Notes

## Open questions about the spec
- **May a forecast use this month's total of a source that's known in advance?** The spec allows facts
  that are known in advance, but says that a monthly total *never* exists before its month closes. The
  checker takes the stricter reading, so `monthly_total(promotions)` waits for the month's last day. A
  monthly plan can be declared as a source of its own that's known in advance.
- **Can a forecast use what's published on the day that it's made?** The checker says yes, since the
  spec counts whole days. So with a delay of 0, a day's figure is there on that day, and a month's total
  on its last day. If the forecast runs before the day's figures arrive, add a day to the delay.
- **Which month and delay does the total of a lagged column wait for?** The checker waits for the
  total's own month to close, and for the figures that it uses. So with sales delayed 4 days, March's
  `monthly_total(shift(sales, 4))` exists on March 31, though "its delay" could mean April 4. And
  `monthly_total(shift_months(sales, 12))` is a leak until March 31, though its figures are a year old.
- **Should `check` pass a file that has a column which no input uses?** It does, and names the column
  as not checked. So a script that reads only the exit code misses a leaking column that was left off
  the `input` line. Refusing such a file would catch that, but would rule out keeping spare columns.

## Rules that must always hold
1. An input that passes never uses anything that wasn't there on the day of the forecast, however many
   shifts and windows hide it.
2. An input is only called a leak if it really is one. Facts that are known in advance aren't leaks.
3. A monthly total never exists before its month closes and its delay passes.
4. The suggested lag removes the leak on every forecast day, and one day less doesn't.
5. The dates that are shown for a column are exactly the ones that it draws on, and it's available on
   the day that its latest ingredient is.
6. Definitions that the checker can't understand are refused, and never pass.

## Other rules
- A monthly total's delay is that of its ingredients. It exists on the later of its month's last day
  and the day that its last ingredient does, so the total of a shifted column can come sooner than the
  source's own.
- The lag is for the whole input, in days, and is the largest that any forecast day needs.
- A source has no default delay, and a file needs one `forecast` line and at least one input. Only a
  file's first mistake is reported.
- A number of days or months is at most 100,000, so a larger lag has to be written as several shifts. A
  formula nests at most 200 deep, counting the formula itself.
- A line ends with LF or CR LF. Any other kind of line break inside it is refused, even in a comment.
- Names are made of letters, digits and `_`, don't begin with a digit, and are case-sensitive.
- A monthly forecast whose day is past the end of a month is made on that month's last day.
- `--on` takes any date, even one that isn't in the schedule.
- Without `--on`, a leak is shown on the first day from 2027-01-01 that needs all of its lag. Its share
  of forecast days is rounded down.
- A derivation leaves out the columns that are there in time.
- A source or a column that no input uses can't be a leak. `check` names it as not checked.
- `dates` exits with 0 even if a column is too late.
