// Works out how far a source has to be lagged for an input to read only its published figures. That
// can differ from the input's own lag, since weeks and months on the way round the days off.
import ./blame { Suspect }
import ./calendar { Day }
import ./timing { Step, StepId }

// Raises each suspect's lag until it's enough for all of the forecast days. They're searched
// together, so that a step that they share is only worked out once for each day of a source.
pub fn smallest_lags(steps: [Step], suspects: [Suspect], horizon: Size, days: [Day]) -> List<Int> {
  var routes = Routes {}, searches = List<Search>()
  for suspect in suspects {
    place = routes.add_route(steps, suspect.source, suspect.input)
    var search = Search { source: steps[suspect.source], place, lag: suspect.lag }
    search.aim(days)
    searches.push(search)
  }

  while next_to_try(searches) is some(newest) {
    covered = routes.covered_by(newest)
    for edit search in searches {
      if search.newest == newest { search.advance(covered[search.place] - horizon, days) }
    }
  }

  searches.map(search => search.lag)
}

// The newest day of a source that's been published by `today`.
pub fn last_published(source: Step, today: Day) -> Day {
  :source(:periodic(period, delay, released)) =
    source else panic("only these sources are ever late")
  timing.latest_end(period, released.last_through(today) - delay)
}

type Search {
  source: Step,
  place: StepId,  // The input's step among the routes.
  lag: Int,
  done: Size = 0,       // How many of the forecast days that lag is known to be enough for.
  newest: Day? = none,  // The newest day that the lagged source has on the next one, if any.
}

fn Search.aim(edit self, days: [Day]) {
  @newest = if days.get(@done) is some(today) {
    last_published(@source, today) + @lag
  } else {
    none
  }
}

// The source's days up to `@newest` are enough for the forecasts up to `last_served`, and no more.
fn Search.advance(edit self, last_served: Day, days: [Day]) {
  today = days[@done]
  if today > last_served { @lag += 1 }
  while @done < days.size and today <= days[@done] <= last_served { @done += 1 }
  @aim(days)
}

// Taking the oldest day first keeps the searches in step.
fn next_to_try(searches: [Search]) -> Day? {
  var oldest: Day? = none
  for search in searches {
    newest = search.newest else continue
    oldest = min(oldest else newest, newest)
  }

  oldest
}

// The steps that lead from sources to inputs. It makes no difference here which source a route
// starts from, and arithmetic with other sources is left out. So a thousand sources that are added
// up all share one route from their sum on.
type Routes { steps: List<Step> = [], ids: Map<Step, StepId> = Map() }

// Stands for the source that a route starts from.
const start: Step = :constant

// Returns the step that stands for the input.
fn Routes.add_route(edit self, steps: [Step], source: StepId, input: StepId) -> StepId {
  is_used = timing.used_by(steps, [input])
  var places = List<StepId?>.filled(input + 1, none)
  for id in 0..input + 1 {
    if not is_used[id] { continue }
    step = if id == source { start } else { moved(steps[id], places) else continue }
    places[id] = @add(step)
  }

  places[input] else panic("the input draws on the source")
}

// A step with its ingredients' places among the routes, or none if the source doesn't go into it.
fn moved(step: Step, places: [StepId?]) -> Step? {
  match step {
    :constant | :source(_) => none
    :window(of, offsets) => :window(try places[of], offsets)
    :months_ago(of, months) => :months_ago(try places[of], months)
    :whole(of, period) => :whole(try places[of], period)
    :to_date(of, period) => :to_date(try places[of], period)
    :combine(left, right) => {
      either = try (places[left] else places[right])
      :combine(either, places[right] else either)
    }
  }
}

fn Routes.add(edit self, step: Step) -> StepId {
  if step is :combine(left, right) and left == right { return left }
  if @ids.get(step) is some(id) { return id }
  @ids[step] = @steps.size
  @steps.push(step)
  @steps.size - 1
}

// For each step, the last day whose value reads no day of the source after `newest`.
fn Routes.covered_by(self, newest: Day) -> List<Day> {
  var covered = List<Day>()
  covered.reserve(@steps.size)
  for step in @steps {
    last = match step {
      :constant | :source(_) => newest
      :window(of, offsets) => covered[of] - offsets.last
      :months_ago(of, months) => timing.last_day_looking_back_to(covered[of], months)
      :whole(of, period) => timing.latest_end(period, covered[of])
      :to_date(of, _) => covered[of]
      :combine(left, right) => min(covered[left], covered[right])
    }

    covered.push(last)
  }

  covered
}
