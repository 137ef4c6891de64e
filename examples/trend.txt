forecast 7 days ahead
source sales delay 2 days
source promotions known in advance
smooth = centered_mean(sales, 15)
trend = shift(smooth, 9)
input trend, promotions
