# Sofa demand, forecast each Thursday from data that's loaded once a week.
forecast 7 days ahead every Thursday

source sales delay 2 days released every Tuesday
source footfall weekly ending Saturday delay 3 days
source promotions known in advance

fresh      = shift(sales, 9)
visits     = shift(footfall, 14)
promo_days = weekly_total(promotions, ending Sunday)

input fresh, visits, promo_days
