part of schedule

spec fn nth_of(month: Int, nth: Int) -> Int { min(start_of(month) + nth - 1, end_of(month)) }

// A monthly schedule has one day in each month, so it has none between those of two in a row.
proof fn once_a_month(schedule: Schedule, nth: DayOfMonth, month: Int) {
  spec first = nth_of(month, nth)
  spec next = nth_of(month + 1, nth)

  require schedule == :monthly(nth)

  claim start_of(month) <= first <= end_of(month) < next
  claim is_scheduled(schedule, first) and is_scheduled(schedule, next)
  claim every day in first + 1..next { not is_scheduled(schedule, day) } by {
    calendar.compare_with_month(day, month)
    calendar.compare_with_month(day, month + 1)
  }

  calendar.compare_with_month(first, month)
  calendar.compare_with_month(next, month + 1)
}

// Moving by whole cycles of the calendar keeps a scheduled day within a run of days.
pub proof fn schedule_repeats(schedule: Schedule, first: Int, last: Int, cycles: Int) {
  spec moved = cycles * cycle_days
  claim if falls_within(schedule, first, last) {
    falls_within(schedule, first + moved, last + moved)
  }

  prove every day in first..=last {
    is_scheduled(schedule, day + moved) == is_scheduled(schedule, day)
  } by {
    calendar.days_repeat(day, cycles)
  }
}
