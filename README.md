# hindsight

A forecast can look brilliant in trials because one of its inputs secretly includes next week's sales.
`hindsight` finds such *leaks*: inputs that use information which wasn't there on the day that the
forecast was made. It shows how each leak comes about, and gives the smallest extra lag that removes it.
You describe your sources and columns in a text file, and it needs none of your data.

## Checking a forecast

The file examples/trend.txt describes a forecast that's made each day, for a week later. It reads two
inputs: a smoothed trend of sales, and the planned promotions.

    forecast 7 days ahead
    source sales delay 2 days
    source promotions known in advance
    smooth = centered_mean(sales, 15)
    trend = shift(smooth, 9)
    input trend, promotions

From this folder, build the program and check that file:

    stet build -o tmp/hindsight
    tmp/hindsight check examples/trend.txt

It prints:

    ok    promotions

    LEAK  trend, on every forecast day
          The forecast made on 2027-01-01 for 2027-01-08 can't have it until 2027-01-08:
            line 5: trend = shift(smooth, 9)
              needed for 2027-01-08
            line 4: smooth = centered_mean(sales, 15)
              needed for 2026-12-30
            line 2: source sales delay 2 days
              needed for 2026-12-23 to 2027-01-06
              but that isn't all published until 2027-01-08
          Smallest extra lag: 7 days, as in shift(trend, 7)

    1 leak in 2 inputs.

The lines that lead from `trend` down to `sales` are the leak's *derivation*. They follow one forecast
from the input, through each column that's late, to the figures that it has to wait for.

The extra lag is in days, and is the largest that any forecast day needs. The derivation is for the
*worst day*, which is the first that needs all of that lag. With months, the lag can differ from the
wait: a total that's one day late may take a week's shift to reach the month before.

`check` tries every day on which a forecast is made. To try just one, add `--on 2027-03-01`.

`check` exits with 0 if nothing leaks, and with 1 if something does. Both it and `dates` exit with 2 if
they can't give an answer, as when the file has a mistake, or `--on` is given more than once.

### Seeing which dates a column uses

For the forecast that's made on one day, `dates` lists the dates that every column draws on, and the
day on which its value exists:

    tmp/hindsight dates examples/trend.txt --on 2027-03-01

It prints:

    The forecast made on 2027-03-01 is for 2027-03-08.

    sales: available on 2027-03-10, 9 days too late
      sales for 2027-03-08

    promotions: known in advance
      promotions for 2027-03-08

    smooth: available on 2027-03-17, 16 days too late
      sales for 2027-03-01 to 2027-03-15

    trend: available on 2027-03-08, 7 days too late
      sales for 2027-02-20 to 2027-03-06

examples/furniture.txt is a longer file to try both commands on.

### Lagging only the late source

Shifting a whole input also moves the sources that were right. So if a derivation names just one source,
and the input draws on others too, the leak's paragraph has one more line. With the sources above,
`uplift = shift(sales, 7) * promotions` gets:

          Smallest extra lag: 2 days, as in shift(uplift, 2)
          Or lag one source: put shift(sales, 2) in place of sales

That means every use of `sales` that goes into this input, also through other columns. Here
`shift(sales, 7)` becomes `shift(shift(sales, 2), 7)`.

The number is the smallest lag of that source that removes the leak. Inside a total or a `shift_months`,
it can be more or less than the input's. The line is left out if no lag of that source is enough: when
a monthly total's own month is still open, or another source is late on some other forecast day.

**Lagging one source can change what an input means,** so look at the formula before you take that
suggestion. With `sales` lagged by 2 days, `shift(sales - plan, 7)` takes Wednesday's plan from Monday's
sales. A monthly total stops covering a calendar month: with `sales` lagged by 9 days, February's total
runs from January 23 to February 19. Where that matters, shift the whole input instead.

## Writing definitions

A file has one statement on each line, and `#` starts a comment. Define a name before you use it.

A name begins with a letter of any script or `_`. After that it can also hold the digits 0 to 9 and any of
Unicode's combining marks, as `बिक्री` and `สินค้า` do. Names are printed as they were typed, and compared
character by character. So case matters, and `café` typed with `é` is a different name from `café` typed
with `e` and a separate accent, though they look the same.

**Every column has a value for each day, and a forecast reads the row of the day that it's for.** If
your rows are dated by the day that the forecast is made, write `forecast 0 days ahead`.

| Statement | Meaning |
|-|-|
| `forecast 7 days ahead` | A forecast is made each day, for 7 days later. If it covers several days, give the furthest |
| `forecast 7 days ahead every Monday` | The same, once a week |
| `forecast 7 days ahead every Monday, Thursday` | The same, on each weekday that's listed, in any order |
| `forecast 7 days ahead on day 5 of each month` | The same, once a month |
| `source sales delay 2 days` | Monday's value can be used from Wednesday |
| `source footfall weekly ending Saturday delay 3 days` | One figure for each week from Sunday to Saturday, which can be used from the Tuesday after |
| `source inflation monthly delay 15 days` | One figure for each month. January's can be used from February 15 |
| `source weather known 5 days ahead` | Saturday's value can be used from the Monday before |
| `source promotions known in advance` | Every value can always be used |
| `source sales delay 2 days released every Tuesday` | Each Tuesday brings the values up to the Sunday before |
| `NAME = FORMULA` | A derived column |
| `input trend, promotions` | The columns that the forecast reads, which are the ones that are checked. It can be repeated |

What's published on the day of a forecast can be used that day. So **`delay 0 days` lets a forecast read
its own day's figure.** If that figure arrives after the day's forecast is made, as at the close of
business, write `delay 1 day`.

Any source but one that's `known in advance` can end with `released` and a schedule, written as on the
forecast line: `every Monday, Thursday`, `on day 20 of each month` or `every day`. A value can then be
used from the first release day on or after the day that it would otherwise be available.

| Formula | The days of `x` that it uses |
|-|-|
| `shift(x, 7)` | 7 days earlier. A negative number looks ahead |
| `shift_months(x, 1)` | The same day a month earlier, or that month's last day if it's too short |
| `rolling_mean(x, 28)` | The day itself and the 27 before it |
| `centered_mean(x, 7)` | The day itself and 3 on each side. The size has to be odd |
| `monthly_total(x)` | The day's whole month, which has to have closed. Last month's is `shift_months(monthly_total(x), 1)` |
| `month_to_date_total(x)` | From the 1st to the day itself |
| `weekly_total(x, ending Sunday)` | The day's whole week, here Monday to Sunday. It waits only for those days of `x`, so this week's total of a plan is known in advance |
| `week_to_date_total(x, ending Sunday)` | From the week's first day to the day itself |
| `+ - * /`, `abs(x)`, `log(x)`, `exp(x)`, `sqrt(x)`, `min(x, y)`, `max(x, y)` | The day itself |

Formulas can be nested, and can hold numbers and parentheses. In a function's name, `mean` or `total`
can be any of `total sum mean average median min max std count`.

Weekdays can be in upper or lower case. Any weekday can end a week, and there's no default, so `ending`
is always needed.

### Weeks and releases

In examples/weekly.txt, sales are loaded every Tuesday, up to the Sunday before:

    # Sofa demand, forecast each Thursday from data that's loaded once a week.
    forecast 7 days ahead every Thursday

    source sales delay 2 days released every Tuesday
    source footfall weekly ending Saturday delay 3 days
    source promotions known in advance

    fresh      = shift(sales, 9)
    visits     = shift(footfall, 14)
    promo_days = weekly_total(promotions, ending Sunday)

    input fresh, visits, promo_days

`check` finds that `fresh` needs this Tuesday's sales, which only come with next Tuesday's load:

    ok    visits
    ok    promo_days

    LEAK  fresh, on every forecast day
          The forecast made on 2027-01-07 for 2027-01-14 can't have it until 2027-01-12:
            line 8: fresh = shift(sales, 9)
              needed for 2027-01-14
            line 4: source sales delay 2 days released every Tuesday
              needed for 2027-01-05
              but that isn't all published until 2027-01-12
          Smallest extra lag: 2 days, as in shift(fresh, 2)

    1 leak in 3 inputs.

A weekly figure counts as its whole week. So `monthly_total(footfall)` draws on, and waits for, the week
that runs into the next month.

### A monthly total waits for its month

It waits for its own month to close, even over planned or lagged figures, and otherwise only for the
figures that it uses. So with sales delayed 4 days, March's `monthly_total(shift(sales, 4))` exists on
March 31. There are two ways round the wait:

| For | This waits for the month to close | So write |
|-|-|-|
| This month's plan | `monthly_total(promotions)` | A source of its own: `source monthly_plan known in advance` |
| This month, a year ago | `monthly_total(shift_months(sales, 12))` | The shift outside: `shift_months(monthly_total(sales), 12)` |

## How far to trust it

What's proved holds for every file, on every run that finishes. The proofs don't rule out a crash. What's
only tested has been tried on many files, but could be wrong for another.

Nothing checks that your definitions match the code that really builds your columns.

### What's proved

These hold for your definitions as the program has read them. With `--on`, "every forecast day" means
just the day that you give, so an input that passes, or takes a suggested lag, may still leak on other days.

You can rely on a verdict:
- An input that passes uses nothing that's late, on any forecast day in any year. That holds for the
  day that's forecast, and for any nearer one.
- An input is only called a leak if it really is late on some forecast day. Those days are counted exactly.
- `check` lists each input once, as `ok` or as `LEAK` with its own lag. Once it has printed its whole
  report, it exits with 1 if there's a leak, and with 0 if there's none.
- The worst day is the first that needs all of the lag. The columns that are chosen for a derivation are
  just those that the input needs and that are late.

You can rely on a suggested lag:
- It removes the leak on every forecast day, and one day less doesn't. That's so for a whole input's lag,
  and for one source's.
- You're never told to lag a source that's known in advance, or one that the input doesn't use.
- You get "Or lag one source" exactly when the input has several sources, only one of them is late on
  the worst day, and some lag of that one removes the leak.

Nothing counts as available too soon:
- A value waits until each figure that it uses is published, and each month that it totals has closed.
  So a monthly total waits for its month's end plus the delay of each source in it, through any
  arithmetic, renaming or window. If a source is lagged inside the total, only the dates that are used
  are waited for.
- A figure is only published once its day, week or month has ended, its delay has passed, and a release
  day has then come. For a source that's `known N days ahead`, those days count backward.
- Giving a source release days never makes anything available sooner, and `released every day` adds no wait.

The dates are right:
- The dates that are worked out for a column are exactly the ones that it uses. A weekly or monthly
  figure counts as its whole week or month.
- `dates` lists every column. A column exists from its "available on" day and not before, and is called
  too late exactly when `check --on` would call it a leak.
- Months have their real lengths, leap years included.

Nothing that has been read from your file gets lost:
- Every line is read, up to its comment. No later line drops or changes a column, an input or the forecast.
- Each name that's read in a formula counts toward that column. So does each shift, window and total
  that's been recognized.
- Each name that's read from an `input` line becomes an input.
- A schedule keeps each weekday that's read from its list, and gains no others.
- A file is only accepted if it has an input, and no column refers to itself or to something missing.

### What's only tested

- Your file is understood as the tables above say. That covers finding its lines, words and numbers,
  what each statement adds, and which shift, window or total each function stands for.
- A correct file is accepted, and one with a mistake is refused with exit code 2. So is a second `--on`.
- The right dates fall on each weekday, for a forecast, a release or the end of a week.
- Dates are printed correctly, and so are the sources under each column in `dates`, and how many days
  late a column is.
- A derivation is printed correctly, for the right day and with the right "but ..." lines. So is the
  share of forecast days that leak.
- The right columns are named as not checked, and the report's last line has the right counts.

The tests include a second, slow checker that follows every date one by one. The whole text of both
reports is compared with its answers for one day at a time, on generated files with nested formulas,
weeks, releases and several inputs. For a schedule's whole 400 years, `check` is compared on small
generated files with monthly forecasts, on one file with each kind of schedule, and on one that mixes
weeks, months and releases. A source's suggested shift is also pasted into generated files, which then
have to pass, and unused columns are mixed into them, which has to change no verdict or lag.

## Limits

A number of days or months can be at most 100,000, so a larger lag has to be written as several shifts.
A formula can nest at most 200 deep, counting the formula itself.

## Speed

`check` tries every forecast day in the calendar's 400-year cycle. It first leaves out what can't change
an answer: columns that no input uses, how far back windows reach, and all but the newest in a sum of one
value's shifts. Stores with the same formula, whose sources come out on the same days, are worked out
once. That's proved to change no verdict or lag. These times are for a daily forecast:

| File | About |
|-|-|
| 1,000 stores that each average 36 monthly totals or 52 weekdays, even if a few of them leak | 0.5 seconds |
| The same, with a different delay for every store | 2 to 6 seconds |
| 1,000 stores that divide by three years of one shared total, and each get "Or lag one source" | 2 to 5 seconds |
| One input from a catalog of 10,000 columns | 0.05 seconds |
| All 10,000 as inputs, each with a monthly total, a leak and "Or lag one source" | 15 seconds, or 4 to 7 with `--on` |
| 3,000 inputs that each total a weekly source with its own release days | 7 seconds |

A long formula that isn't a sum of one value's shifts, such as 52 terms like
`shift(store, 14) * shift(price, 14)`, is only quick where stores share it. 1,000 of those take one to
three minutes if every store has a different delay. They take 20 seconds or more if every store gets
"Or lag one source", since each late source is then followed by itself.

Each leak repeats its whole derivation, so time and memory grow with the report, even with `--on`:
3,000 inputs that leak through one total of 3,000 sources print 1.3 GB, and use 4.5 GB.
