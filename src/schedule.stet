// The days on which forecasts are made.
import ./calendar { Day, cycle_days }

// 2027-01-01. Any day would give the same verdicts, and a recent one gives familiar examples.
const cycle_start = 20_819

// The days of one whole cycle of the calendar, which stand for all days.
pub fn days() -> List<Day> { List.filled_by(cycle_days, day => cycle_start + day) }
