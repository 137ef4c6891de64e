part of calendar

spec fn start_by_formula(month: Int) -> Int {
  year = (month - 2).floor_div(12)
  leap_days = year.floor_div(4) - year.floor_div(100) + year.floor_div(400)
  365 * year
    + leap_days
    + (153 * (month - 2).floor_mod(12) + 2) / 5
    - days_from_march_of_year_0_to_1970
}

proof fn formula_gives_lengths(month: Int) {
  claim start_by_formula(month + 1) == start_by_formula(month) + length_of(month)
}

proof fn formula_is_right(month: Int) {
  decreases (month - 1970 * 12).abs()
  claim start_by_formula(month) == start_of(month)

  if month > 1970 * 12 {
    formula_is_right(month - 1)
    formula_gives_lengths(month - 1)
  } else if month < 1970 * 12 {
    formula_is_right(month + 1)
  }
}

pub proof fn months_are_in_order(earlier: Int, later: Int) {
  decreases max(later - earlier, 0)
  claim if earlier < later { start_of(earlier) <= end_of(earlier) < start_of(later) }

  if earlier + 1 < later { months_are_in_order(earlier, later - 1) }
}

// Comparing a day with a month's edges is the same as comparing its month with that month.
pub proof fn compare_with_month(day: Int, month: Int) {
  claim (start_of(month) <= day) == (month <= month_with(day))
  claim (day <= end_of(month)) == (month_with(day) <= month)

  months_are_in_order(month, month_with(day))
}

pub proof fn edges_are_in_order(earlier: Int, later: Int) {
  require earlier <= later
  claim start_of(month_with(earlier)) <= start_of(month_with(later))
  claim end_of(month_with(earlier)) <= end_of(month_with(later))
}

pub proof fn months_repeat(month: Int, cycles: Int) {
  claim start_of(month + cycles * cycle_months) == start_of(month) + cycles * cycle_days

  formula_is_right(month)
  formula_is_right(month + cycles * cycle_months)
}

pub proof fn days_repeat(day: Int, cycles: Int) {
  spec moved = day + cycles * cycle_days
  claim month_with(moved) == month_with(day) + cycles * cycle_months
  claim start_of(month_with(moved)) == start_of(month_with(day)) + cycles * cycle_days
  claim end_of(month_with(moved)) == end_of(month_with(day)) + cycles * cycle_days
  claim days_since_monday(moved) == days_since_monday(day)

  months_repeat(month_with(day), cycles)
  compare_with_month(moved, month_with(day) + cycles * cycle_months)
}
