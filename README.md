# hindsight

Finds the inputs of a forecast that use information which wasn't there on the day of the forecast. It
shows how each leak comes about, and the smallest extra lag that removes it. It reads definitions
only, and needs none of your data.

    stet build -o tmp/hindsight
    tmp/hindsight check examples/furniture.txt                  # every forecast day
    tmp/hindsight check examples/furniture.txt --on 2027-03-01  # just one
    tmp/hindsight dates examples/furniture.txt --on 2027-03-01  # what every column draws on, and when it exists

`check` exits with 0 if nothing leaks and with 1 if something does. Either command exits with 2 if it
can't give an answer, as when the file has a mistake, or `--on` is given more than once.

## An example

    forecast 7 days ahead
    source sales delay 2 days
    source promotions known in advance
    smooth = centered_mean(sales, 15)
    trend = shift(smooth, 9)
    input trend, promotions

For that file, `check` prints:

    ok    promotions

    LEAK  trend, on every forecast day
          The forecast made on 2027-01-01 for 2027-01-08 can't have it until 2027-01-08:
            line 5: trend = shift(smooth, 9)
              needed for 2027-01-08
            line 4: smooth = centered_mean(sales, 15)
              needed for 2026-12-30
            line 2: source sales delay 2 days
              needed for 2026-12-23 to 2027-01-06
              but that isn't all published until 2027-01-08
          Smallest extra lag: 7 days, as in shift(trend, 7)

    1 leak in 2 inputs.

The day that's shown is one that needs all of the lag. With months, the lag can differ from the wait:
a total that's one day late may take a week's shift to reach the month before.

### Lagging only the late source

Shifting a whole input also moves the sources that were right. So if a derivation names just one source,
and the input draws on others too, the leak's paragraph has one more line. With the sources above,
`uplift = shift(sales, 7) * promotions` gets:

          Smallest extra lag: 2 days, as in shift(uplift, 2)
          Or lag one source: put shift(sales, 2) in place of sales

That means every use of `sales` that goes into this input, also through other columns. Here
`shift(sales, 7)` becomes `shift(shift(sales, 2), 7)`.

The number is the smallest lag of that source that removes the leak. Inside a total or a `shift_months`,
it can be more or less than the input's. The line is left out if no lag of that source is enough: when
a monthly total's own month is still open, or another source is late on some other forecast day.

## Writing definitions

A file has one statement on each line, and `#` starts a comment. Define a name before you use it.

A name begins with a letter of any script or `_`. After that it can also hold the digits 0 to 9 and any of
Unicode's combining marks, as `बिक्री` and `สินค้า` do. Names are printed as they were typed, and compared
character by character. So case matters, and `café` typed with `é` is a different name from `café` typed
with `e` and a separate accent, though they look the same.

**Every column has a value for each day, and a forecast reads the row of the day that it's for.** If
your rows are dated by the day that the forecast is made, write `forecast 0 days ahead`.

| Statement | Meaning |
|-|-|
| `forecast 7 days ahead` | A forecast is made each day, for 7 days later. If it covers several days, give the furthest |
| `forecast 7 days ahead every Monday` | The same, once a week |
| `forecast 7 days ahead every Monday, Thursday` | The same, on each weekday that's listed, in any order |
| `forecast 7 days ahead on day 5 of each month` | The same, once a month |
| `source sales delay 2 days` | Monday's value can be used from Wednesday |
| `source footfall weekly ending Saturday delay 3 days` | One figure for each week from Sunday to Saturday, which can be used from the Tuesday after |
| `source inflation monthly delay 15 days` | One figure for each month. January's can be used from February 15 |
| `source weather known 5 days ahead` | Saturday's value can be used from the Monday before |
| `source promotions known in advance` | Every value can always be used |
| `source sales delay 2 days released every Tuesday` | Each Tuesday brings the values up to the Sunday before |
| `NAME = FORMULA` | A derived column |
| `input trend, promotions` | The columns that the forecast reads, which are the ones that are checked. It can be repeated |

Any source but one that's `known in advance` can end with `released` and a schedule, written as on the
forecast line: `every Monday, Thursday`, `on day 20 of each month` or `every day`. A value can then be
used from the first release day on or after the day that it would otherwise be available.

| Formula | The days of `x` that it uses |
|-|-|
| `shift(x, 7)` | 7 days earlier. A negative number looks ahead |
| `shift_months(x, 1)` | The same day a month earlier, or that month's last day if it's too short |
| `rolling_mean(x, 28)` | The day itself and the 27 before it |
| `centered_mean(x, 7)` | The day itself and 3 on each side. The size has to be odd |
| `monthly_total(x)` | The day's whole month, which has to have closed. Last month's is `shift_months(monthly_total(x), 1)` |
| `month_to_date_total(x)` | From the 1st to the day itself |
| `weekly_total(x, ending Sunday)` | The day's whole week, here Monday to Sunday. It waits only for those days of `x`, so this week's total of a plan is known in advance |
| `week_to_date_total(x, ending Sunday)` | From the week's first day to the day itself |
| `+ - * /`, `abs(x)`, `log(x)`, `exp(x)`, `sqrt(x)`, `min(x, y)`, `max(x, y)` | The day itself |

Formulas can be nested, and can hold numbers and parentheses. In a function's name, `mean` or `total`
can be any of `total sum mean average median min max std count`.

Weekdays can be in upper or lower case. Any weekday can end a week, and there's no default, so `ending`
is always needed. What's published on the day of a forecast can be used that day.

### Weeks and releases

Here sales are loaded every Tuesday, up to the Sunday before, as in examples/weekly.txt:

    forecast 7 days ahead every Thursday
    source sales delay 2 days released every Tuesday
    source footfall weekly ending Saturday delay 3 days
    source promotions known in advance
    fresh = shift(sales, 9)
    visits = shift(footfall, 14)
    promo_days = weekly_total(promotions, ending Sunday)
    input fresh, visits, promo_days

`fresh` needs this Tuesday's sales, which only come with next Tuesday's load:

    ok    visits
    ok    promo_days

    LEAK  fresh, on every forecast day
          The forecast made on 2027-01-07 for 2027-01-14 can't have it until 2027-01-12:
            line 5: fresh = shift(sales, 9)
              needed for 2027-01-14
            line 2: source sales delay 2 days released every Tuesday
              needed for 2027-01-05
              but that isn't all published until 2027-01-12
          Smallest extra lag: 2 days, as in shift(fresh, 2)

    1 leak in 3 inputs.

A weekly figure counts as its whole week. So `monthly_total(footfall)` draws on, and waits for, the week
that runs into the next month.

### A monthly total waits for its month

It waits for its own month to close, even over planned or lagged figures. There are two ways round:

| For | This waits for the month to close | So write |
|-|-|-|
| This month's plan | `monthly_total(promotions)` | A source of its own: `source monthly_plan known in advance` |
| This month, a year ago | `monthly_total(shift_months(sales, 12))` | The shift outside: `shift_months(monthly_total(sales), 12)` |

## How far to trust it

**Proved,** for the definitions as they were read. With `--on`, "every forecast day" means just the day
that you give, so an input that passes, or takes a suggested lag, may still leak on other days.
- An input that passes has every ingredient available on every forecast day, in any year, for the day
  that's forecast and for any nearer one.
- An input is only found to leak if there's a forecast day on which it isn't available.
- An input's extra lag removes its leak on every forecast day, and one day less doesn't. The days that
  leak are counted exactly. The day that's picked as the worst is the first that needs all of the lag.
- A lag that's suggested for one source also removes the leak on every forecast day, and one day less
  doesn't. That source is never known in advance, and the input draws on it.
- A leak's paragraph ends with that suggestion just when the input has several sources, only one of them
  is late on the worst day, and some lag of that one removes the leak.
- `check` prints each input once, as `ok` or as `LEAK` with its own lag. A run that prints its whole
  report exits with 1 if there's a leak, and with 0 if there's none.
- Nothing counts as available until each figure that it draws on is published, and each month that it
  totals has closed. So a monthly total waits for its month's end plus the delay of each source in it,
  through any arithmetic, renaming or window. A source that's lagged inside the total is waited for
  only on the dates that are used.
- A figure is only published once its day, week or month has ended, its delay has passed, and a release
  day has then come. For a source that's `known N days ahead`, those days count backward. Giving sources
  release days never makes anything available sooner, and `released every day` adds no wait.
- The dates that are worked out for a column are exactly the ones that it draws on. A weekly or monthly
  source's figure counts as its whole week or month.
- `dates` lists every column. A column exists from its "available on" day and not before, and is
  called too late just when `check --on` would call it a leak.
- The columns that are picked for a derivation are just those that the input needs and that are late.
- Months have their Gregorian lengths, leap years included.

**Proved of reading a file:**
- Nothing in a file that's accepted refers to something missing, or to itself. It has an input.
- Once a name has been read in a formula, it counts toward that column. So does each shift, window and
  total, once it's been recorded.
- Each name that's read from an `input` line becomes an input.
- A schedule keeps each weekday that's read from its list, and gains no others.
- Every line is read, up to its comment. No column, input or forecast that a line adds is lost or
  changed by the end of the file.

The proofs are about runs that finish, and don't rule out a crash.

**Only tested:**
- That the text means what the tables above say: finding its lines, words and numbers, what each
  statement adds, and which shift, window or total is recorded for each function.
- That a correct file is accepted, and one with a mistake is refused with exit code 2.
- That a second `--on` is refused.
- Which dates fall on each weekday, for a forecast, a release or the end of a week.
- Writing out dates, the sources under each column in `dates`, and how many days late a column is.
- Writing out a derivation and a share of days. That includes the day that a derivation is shown for,
  and its "but ..." lines.
- The columns that are named as not checked, and the report's last line.

The whole text of both reports is compared with a slow model for one day at a time, on generated files
with nested formulas, weeks, releases and several inputs. For a schedule's whole 400 years, `check` is
compared on small generated files with monthly forecasts, on one file with each kind of schedule, and on
one that mixes weeks, months and releases. A source's suggested shift is also pasted into generated
files, which then have to pass, and unused columns are mixed into them, which has to change no verdict or lag.

Nothing checks that the definitions match the code that really builds your columns.

## Speed

`check` tries every forecast day in the calendar's 400-year cycle. It first leaves out what can't change
an answer: columns that no input uses, how far back windows reach, and all but the newest in a sum of one
value's shifts. Stores with the same formula, whose sources come out on the same days, are worked out
once. That's proved to change no verdict or lag. For a daily forecast:

| File | About |
|-|-|
| 1,000 stores that each average 36 monthly totals or 52 weekdays, even if a few of them leak | 0.5 seconds |
| The same, with a different delay for every store | 2 to 6 seconds |
| 1,000 stores that divide by three years of one shared total, and each get "Or lag one source" | 2 to 5 seconds |
| One input from a catalog of 10,000 columns | 0.05 seconds |
| All 10,000 as inputs, each with a monthly total, a leak and "Or lag one source" | 20 seconds, or 4 with `--on` |
| 3,000 inputs that each total a weekly source with its own release days | 7 seconds |

A long formula that isn't a sum of one value's shifts, such as 52 terms like
`shift(store, 14) * shift(price, 14)`, is only quick where stores share it. 1,000 of those take one to
three minutes if every store has a different delay. They take 20 seconds or more if every store gets
"Or lag one source", since each late source is then followed by itself.

Each leak repeats its whole derivation, so time and memory grow with the report, even with `--on`:
3,000 inputs that leak through one total of 3,000 sources print 1.3 GB, and use 4.5 GB.
