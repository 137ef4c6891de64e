// Works out how far a source has to be lagged for inputs to read only its published figures. That
// can differ from an input's own lag, since weeks and months on the way round the days off.
import ./calendar { Day }
import ./timing { Step, StepId }

// An input, and a lag of the source that it needs at the least.
pub data Need { input: StepId, lag: Int }

// The search for one input's lag, which is enough for the first `done` forecasts.
data Search { lag: Int, done: Size = 0 }

// The day that a forecast is for, and the newest day of the source that's published when it's made.
data Forecast { target: Day, published: Day }

// Raises each lag until it's enough for all of the forecast days. The inputs are searched together,
// so that a step that they share is only worked out once for each day of the source.
pub fn smallest_lags(
  steps: [Step],
  source: StepId,
  needs: [Need],
  horizon: Size,
  days: [Day],
) -> List<Int> {
  route = route_from(steps, source, timing.used_by(steps, needs.map(need => need.input)))
  forecasts = days.map(today => Forecast {
    target: today + horizon,
    published: last_published(steps[source], today),
  })

  var searches = needs.map(need => Search { lag: need.lag })
  while next_to_try(searches, forecasts) is some(newest) {
    covered = route.covered_by(newest)
    for at, need in needs {
      place = route.places[need.input] else panic("each input draws on the source")
      searches[at].advance(forecasts, newest, covered[place])
    }
  }

  searches.map(search => search.lag)
}

pub fn last_published(source: Step, today: Day) -> Day {
  :through(published) = timing.known_of(source, [], today) else panic("the source can be late")
  published
}

// The oldest day that the lagged source reaches in any search, or none if they've all finished.
fn next_to_try(searches: [Search], forecasts: [Forecast]) -> Day? {
  var oldest: Day? = none
  for search in searches {
    forecast = forecasts.get(search.done) else continue
    newest = forecast.published + search.lag
    oldest = min(oldest else newest, newest)
  }

  oldest
}

// Goes as far as it can, given that the source's days up to `newest` cover the input's days up to
// `covered` and no further.
fn Search.advance(edit self, forecasts: [Forecast], newest: Day, covered: Day) {
  while forecasts.get(@done) is some(forecast) {
    if forecast.target > covered {
      @lag = max(@lag, newest + 1 - forecast.published)
      return
    }

    if forecast.published + @lag < newest { return }
    @done += 1
  }
}

// The steps that lead from one source to some inputs. Arithmetic with other sources is left out, so
// a source's route through a sum of a thousand of them is short.
type Route {
  steps: List<Step> = [],
  places: List<StepId?> = [],  // For each of the file's steps, the one here that stands for it.
}

fn route_from(steps: [Step], source: StepId, is_used: [Bool]) -> Route {
  var route = Route {}
  for id, step in steps {
    place = if id == source {
      route.add(step)
    } else if is_used[id] {
      route.follow(step)
    } else {
      none
    }

    route.places.push(place)
  }

  route
}

// Returns none if the source doesn't go into this step.
fn Route.follow(edit self, step: Step) -> StepId? {
  match step {
    :constant | :source(_) => none
    :window(of, offsets) => @add(:window(try @places[of], offsets))
    :months_ago(of, months) => @add(:months_ago(try @places[of], months))
    :whole(of, period) => @add(:whole(try @places[of], period))
    :to_date(of, period) => @add(:to_date(try @places[of], period))
    :combine(left, right) => match (@places[left], @places[right]) {
      (some(a), some(b)) => @add(:combine(a, b))
      (none, other) | (other, none) => other
    }
  }
}

fn Route.add(edit self, step: Step) -> StepId {
  @steps.push(step)
  @steps.size - 1
}

// For each step, the last day whose value reads no day of the source after `newest`.
fn Route.covered_by(self, newest: Day) -> List<Day> {
  var covered = List<Day>()
  covered.reserve(@steps.size)
  for step in @steps {
    last = match step {
      :constant | :source(_) => newest
      :window(of, offsets) => covered[of] - offsets.last
      :months_ago(of, months) => timing.last_day_looking_back_to(covered[of], months)
      :whole(of, period) => timing.latest_end(period, covered[of])
      :to_date(of, _) => covered[of]
      :combine(left, right) => min(covered[left], covered[right])
    }

    covered.push(last)
  }

  covered
}
