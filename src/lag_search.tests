import ./helpers { daily_source, on }
import ./step { Span }

test "suspects that share a search each get its answer, and one that no lag mends gets none" {
  steps: List<Step> = [
    daily_source(4),
    daily_source(1),
    :window(0, Span { first: -6, last: 0 }),
    :window(0, Span { first: -27, last: 0 }),
    :combine(0, 1),
  ]
  starting_lags = Map.of([2, 3, 4], input => (Suspect { input, source: 0 }, each(1, 4)))
  expect smallest_lags(steps, starting_lags, 0, [on("2027-03-10")]).values() == [4, 4, none]
}
