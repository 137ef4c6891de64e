# Sofa demand, forecast a week ahead.
forecast 7 days ahead every Monday

source sales delay 2 days
source house_sales monthly delay 20 days
source promotions known in advance

smooth     = centered_mean(sales, 15)
trend      = shift(smooth, 9)
recent     = rolling_mean(shift(sales, 9), 28)
last_month = shift_months(monthly_total(sales), 1)
housing    = shift_months(house_sales, 2)
sale_soon  = rolling_max(shift(promotions, -7), 7)

input trend, recent, last_month, housing, sale_soon
