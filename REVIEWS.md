# Reviews

## 2027-01-08, of 0458c43
Two bugs, both about speed. No wrong verdict, lag or date was found, and no panic.

### Bugs
**1. Suggesting a lag for one source takes 1,000 inputs from 4 seconds to 100.** Each store has its own
source, which is averaged over a window of its own length. Each input divides one store's sales by the
last three years of the whole chain's monthly totals:

    awk 'BEGIN {
      print "forecast 7 days ahead"
      for (i = 0; i < 1000; i++) {
        print "source s" i " delay 2 days"
        sum = sum " + rolling_mean(s" i ", " 28 + i ")"
      }
      print "total = 0" sum
      for (k = 2; k < 38; k++) base = base " + shift_months(monthly_total(total), " k ")"
      print "base = 0" base
      for (i = 0; i < 1000; i++) print "c" i " = shift(s" i ", 7) / base\ninput c" i
    }' > stores.txt
    tmp/main check stores.txt

- Right: the report in seconds. The ticket says that "a thousand inputs should still be checked in
  seconds", and README.md gives 4 to 12, or about 20, for 1,000 inputs that all get the line.
- Seen: the right report after 99 s, and after 115 s in another run. The build from before the ticket
  (aec69f5) takes 4 s, and prints the same but for the new lines.
- Less varied stores are slow too. With 30 different shifts and 13 window lengths inside `total`, it's
  52 to 62 s, and with 30 and 4 it's 21 to 26 s. Both took 5 s before.

**2. Columns that aren't checked can make one input take 96 seconds.** This is the lesser bug, and is
older than the ticket. The file is a catalog of 10,000 columns, of which this forecast reads one:

    awk 'BEGIN {
      print "forecast 7 days ahead\nsource sales delay 2 days\nsource p known in advance"
      for (i = 0; i < 10000; i++)
        print "c" i " = p * rolling_mean(shift(sales, " i % 9 "), 28) / shift_months(monthly_total(sales), " 2 + i % 10 ")"
      print "input c0"
    }' > catalog.txt
    tmp/main check catalog.txt

- Right: the report in seconds at most. README.md gives its times by the number of inputs, and the other
  columns are only named as "Not checked". Without them, the same leak is reported in 0.2 s.
- Seen: the right report after 96 s. With 1,000 columns it's 10 s.

### For the owner to decide
README.md or NOTES.md gives each of these rules, but they could hurt a user.
- **With `--on`, a suggested lag only mends that day,** and its line doesn't say so. The ticket's
  `per_visit` case gets "put shift(footfall, 4) in place of footfall". With that pasted in, the input
  still leaks on 71% of forecast days, and needs 5 days more.
- **`--on` takes a day that isn't in the schedule, with no warning.** With `forecast 0 days ahead every
  Thursday`, `source sales delay 0 days released every Tuesday` and `input sales`, every real forecast
  leaks. But `--on 2027-01-05`, a Tuesday, prints `ok` and exits with 0.
- **Lagging a source inside a monthly total stops it being a calendar month's total.** With forecasts on
  the 1st for 0 days ahead, and sales delayed 10 days, `shift_months(monthly_total(sales), 1) * plan`
  gets `shift(sales, 9)`. That passes, but "February" is then January 23 to February 19.
- **A leaking column that's left off the `input` line gives exit code 0.** The report names it as not
  checked, but a script that reads only the code won't notice.
- **Ordinary Hindi and Thai names are refused,** since their combining marks don't count as letters.
  `source बिक्री delay 1 day` gets "expected `delay N days` …", which doesn't point to the name.

### What was tried
- A separate model that follows dates one by one, on 9,367 generated files with `check --on` and
  `dates`, and on 124 over a whole 400-year schedule. They mixed every kind of source, release, window and
  total. It agreed on verdicts, exit codes, the day shown, the sources named, both lags, when the new line
  appears, and all of `dates`. About 2,600 leaks had a source's lag that differed from the input's, and
  about 1,000 had one late source that no lag could mend.
- About 35 odd formulas and names: other languages' comments and operators, `1,000`, `1e5`, continued
  lines, control characters, bad UTF-8, and keywords as names. Each was read rightly, or refused with 2.
- The first and last dates, dates that don't exist, and lags above 100,000.
- A pipe, a link, a folder, a full disk, the same file twice, and a report given as a file.
- About a dozen large files. 10,000 inputs that all get the new line take 8 to 9 s with `--on` (7 s before
  the ticket), where README.md says "a few seconds".
