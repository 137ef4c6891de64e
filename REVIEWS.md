# Reviews

## 2027-01-08, of 0458c43
Two bugs, both about speed. No wrong verdict, lag or date was found, and no panic.

### Bugs
**1. Suggesting a lag for one source takes 1,000 inputs from 4 seconds to 100.** Each store has its own
source, which is averaged over a window of its own length. Each input divides one store's sales by the
last three years of the whole chain's monthly totals:

    awk 'BEGIN {
      print "forecast 7 days ahead"
      for (i = 0; i < 1000; i++) {
        print "source s" i " delay 2 days"
        sum = sum " + rolling_mean(s" i ", " 28 + i ")"
      }
      print "total = 0" sum
      for (k = 2; k < 38; k++) base = base " + shift_months(monthly_total(total), " k ")"
      print "base = 0" base
      for (i = 0; i < 1000; i++) print "c" i " = shift(s" i ", 7) / base\ninput c" i
    }' > stores.txt
    tmp/main check stores.txt

- Right: the report in seconds. The ticket says that "a thousand inputs should still be checked in
  seconds", and README.md gives 4 to 12, or about 20, for 1,000 inputs that all get the line.
- Seen: the right report after 99 s, and after 115 s in another run. The build from before the ticket
  (aec69f5) takes 4 s, and prints the same but for the new lines.
- Less varied stores are slow too. With 30 different shifts and 13 window lengths inside `total`, it's
  52 to 62 s, and with 30 and 4 it's 21 to 26 s. Both took 5 s before.

**2. Columns that aren't checked can make one input take 96 seconds.** This is the lesser bug, and is
older than the ticket. The file is a catalog of 10,000 columns, of which this forecast reads one:

    awk 'BEGIN {
      print "forecast 7 days ahead\nsource sales delay 2 days\nsource p known in advance"
      for (i = 0; i < 10000; i++)
        print "c" i " = p * rolling_mean(shift(sales, " i % 9 "), 28) / shift_months(monthly_total(sales), " 2 + i % 10 ")"
      print "input c0"
    }' > catalog.txt
    tmp/main check catalog.txt

- Right: the report in seconds at most. README.md gives its times by the number of inputs, and the other
  columns are only named as "Not checked". Without them, the same leak is reported in 0.2 s.
- Seen: the right report after 96 s. With 1,000 columns it's 10 s.

### For the owner to decide
README.md or NOTES.md gives each of these rules, but they could hurt a user.
- **With `--on`, a suggested lag only mends that day,** and its line doesn't say so. The ticket's
  `per_visit` case gets "put shift(footfall, 4) in place of footfall". With that pasted in, the input
  still leaks on 71% of forecast days, and needs 5 days more.
- **`--on` takes a day that isn't in the schedule, with no warning.** With `forecast 0 days ahead every
  Thursday`, `source sales delay 0 days released every Tuesday` and `input sales`, every real forecast
  leaks. But `--on 2027-01-05`, a Tuesday, prints `ok` and exits with 0.
- **Lagging a source inside a monthly total stops it being a calendar month's total.** With forecasts on
  the 1st for 0 days ahead, and sales delayed 10 days, `shift_months(monthly_total(sales), 1) * plan`
  gets `shift(sales, 9)`. That passes, but "February" is then January 23 to February 19.
- **A leaking column that's left off the `input` line gives exit code 0.** The report names it as not
  checked, but a script that reads only the code won't notice.
- **Ordinary Hindi and Thai names are refused,** since their combining marks don't count as letters.
  `source बिक्री delay 1 day` gets "expected `delay N days` …", which doesn't point to the name.

### What was tried
- A separate model that follows dates one by one, on 9,367 generated files with `check --on` and
  `dates`, and on 124 over a whole 400-year schedule. They mixed every kind of source, release, window and
  total. It agreed on verdicts, exit codes, the day shown, the sources named, both lags, when the new line
  appears, and all of `dates`. About 2,600 leaks had a source's lag that differed from the input's, and
  about 1,000 had one late source that no lag could mend.
- About 35 odd formulas and names: other languages' comments and operators, `1,000`, `1e5`, continued
  lines, control characters, bad UTF-8, and keywords as names. Each was read rightly, or refused with 2.
- The first and last dates, dates that don't exist, and lags above 100,000.
- A pipe, a link, a folder, a full disk, the same file twice, and a report given as a file.
- About a dozen large files. 10,000 inputs that all get the new line take 8 to 9 s with `--on` (7 s before
  the ticket), where README.md says "a few seconds".

## 2027-01-08, of 15d3b02
A second review of the same code, which looked where the first didn't. Two more bugs, about time and
memory, and both older than the ticket. No wrong answer was found, and no panic.

### Bugs
**1. A thousand inputs that all pass take one to three minutes.** Each input is one store's average month
over the last three years. Unlike the two files above, this has no leak and no unused column:

    awk 'BEGIN {
      print "forecast 7 days ahead"
      for (i = 0; i < 1000; i++) {
        print "source s" i " delay 2 days"
        sum = "0"
        for (k = 2; k < 38; k++) sum = sum " + shift_months(monthly_total(s" i "), " k ")"
        print "c" i " = (" sum ") / 36\ninput c" i
      }
    }' > averages.txt
    tmp/main check averages.txt

- Right: the report in seconds. The ticket asks that for a thousand inputs, and README.md says that "1,000
  inputs with monthly totals take about 5 seconds". The first file in test/large.sh takes 6 s here.
- Seen: "0 leaks in 1,000 inputs." after 166 s, and after 168 s in another run.
- With 12 months it's 60 s, and was 107 s before the ticket (aec69f5). The average of one weekday over 52
  weeks, written as plain shifts, takes 54 s.

**2. Inputs that leak through a shared total take gigabytes of memory, even with `--on`.** This is the
lesser bug, since it takes thousands of sources. Each input is one store's share of the chain's sales,
lagged 7 days where it needs 9:

    awk -v n=3000 'BEGIN {
      print "forecast 7 days ahead"
      for (i = 0; i < n; i++) { print "source s" i " delay 2 days"; sum = sum " + s" i }
      print "total = 0" sum
      for (i = 0; i < n; i++) print "c" i " = shift(s" i " / total, 7)\ninput c" i
    }' > shares.txt
    tmp/main check shares.txt --on 2027-03-01

- Right: the report and exit code 1, without filling a laptop's memory. README.md says "With `--on`,
  10,000 take a few seconds", and sets no limit on sources. With the lag at 9, 10,000 pass at once.
- Seen: with n=1000 it uses 0.5 GB, for a report of 138 MB. With n=3000 it uses 4.6 GB, for 1.3 GB. With
  n=10000 it had printed nothing after 53 s, when it reached 12 GB and was stopped. Take care with that one.

### For the owner to decide
- **A second `--on` replaces the first, with no warning.** For a forecast 7 days ahead, with sales delayed
  2 days, `shift_months(monthly_total(sales), 1)` leaks on 2027-03-01. But `--on 2027-03-01 --on 2027-03-10`
  prints `ok` and exits with 0. Only the last line shows that one day was checked.
- **Lagging one source can pull apart figures that belong to the same day.** With the same forecast and
  sales, and `plan` known in advance, `shift(sales - plan, 7)` gets "put shift(sales, 2) in place of sales".
  That passes, but takes Wednesday's plan from Monday's sales. The ticket asks for the line, and nothing
  warns that the input's own lag is the right one here.
- **`delay 0 days` lets a forecast read its own day's sales.** With `forecast 0 days ahead on day 31 of
  each month`, both `sales` and `monthly_total(sales)` pass, though the month's last day isn't over.
  README.md says that what's published on the forecast's day can be used, but someone who writes 0 for "at
  the close of business" gets no warning.
- **Every leak repeats the whole derivation that it shares with others,** which is why the reports in bug 2
  are too long to read.

### What was tried
- A new model with a parser of its own, on 100,160 generated files with `check --on`, for days from 1899 to
  2371. Most had a word dropped, added, replaced or doubled, odd spacing, a repeated line, or were cut short.
  It agreed on the 53,022 that were refused, and on the line of each mistake. For the rest it agreed on the
  exit code and the whole report, including "needed for", the "but" lines and "Not checked". It left out
  the "Or lag one source" line, which the first review covered.
- The same for 296 files over a whole 400-year weekly or monthly schedule, each with an input lagged to the
  edge of leaking. That included 112 shares of forecast days below 100%.
- About 35 odd command lines: missing, extra and repeated arguments, other ways of writing a date, and odd
  file names. Also UTF-16 files, a closed standard output or error, and two time zones. Only the repeated
  `--on` was a surprise.
- Formulas nested 200 and 100,000 deep, and one line of 200,000 shifts. Each was answered or refused at once.
- About ten large files, with long formulas or many late sources. `dates` on bug 2's file with n=10000 takes
  28 s and 2.2 GB, which is the size of its report.
