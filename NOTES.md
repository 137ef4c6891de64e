# Notes

## Open questions about the spec
- **May a forecast use this month's total of a source that's known in advance?** The spec allows facts
  that are known in advance, but says that a monthly total *never* exists before its month closes. The
  checker takes the stricter reading, so `monthly_total(promotions)` waits for the month's last day. A
  monthly plan can be declared as a source of its own that's known in advance.
- **Can a forecast use what's published on the day that it's made?** The checker says yes, since the
  spec counts whole days. So with a delay of 0, a day's figure is there on that day, and a month's total
  on its last day. If the forecast runs before the day's figures arrive, add a day to the delay.

## Rules that must always hold
1. An input that passes never uses anything that wasn't there on the day of the forecast, however many
   shifts and windows hide it.
2. An input is only called a leak if it really is one. Facts that are known in advance aren't leaks.
3. A monthly total never exists before its month closes and its delay passes.
4. The suggested lag removes the leak on every forecast day, and one day less doesn't.
5. The dates that are shown for a column are exactly the ones that it draws on, and it's available on
   the day that its latest ingredient is.
6. Definitions that the checker can't understand are refused, and never pass.
