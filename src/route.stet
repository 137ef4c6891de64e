// Works out how far a source has to be lagged for an input to read only its published figures. That
// can differ from the input's own lag, since weeks and months on the way round the days off.
part proofs/route

import ./blame { Suspect }
import ./calendar { Day }
import ./ingredients
import ./step {
  Step, StepId, are_sound, depends_on, has_ingredients, is_made_before, is_published, last_read,
  older_needs_less, used_by,
}
import ./timing { exists }

// The newest day of `source` that a step's value for `day` reads, if it reads any.
pub spec fn newest_read(steps: [Step], source: Int, id: Int, day: Int) -> Int {
  decreases max(id, 0)

  if id == source or not 0 <= id < steps.size { return day }
  match steps[id] {
    :window(of, _) | :months_ago(of, _) | :whole(of, _) | :to_date(of, _) if 0 <= of < id =>
      newest_read(steps, source, of, last_read(steps[id], day))
    :combine(left, right) if 0 <= left < id and 0 <= right < id => {
      if not depends_on(steps, left, source) { return newest_read(steps, source, right, day) }
      if not depends_on(steps, right, source) { return newest_read(steps, source, left, day) }
      max(newest_read(steps, source, left, day), newest_read(steps, source, right, day))
    }
    else => day
  }
}

// Whether the forecast that's made on `today` reads only published figures of the lagged source.
pub spec fn is_enough(steps: [Step], suspect: Suspect, lag: Int, horizon: Int, today: Int) -> Bool {
  newest = newest_read(steps, suspect.source, suspect.input, today + horizon)
  exists(steps, suspect.source, newest - lag, today)
}

pub spec fn is_smallest(
  steps: [Step],
  suspect: Suspect,
  lag: Int,
  horizon: Int,
  days: [Day],
) -> Bool {
  is_called_for(steps, suspect, lag, horizon, days)
    and every today in days { is_enough(steps, suspect, lag, horizon, today) }
}

// Raises each suspect's lag until it's enough for all of the forecast days. They're searched
// together, so that a step that they share is only worked out once for each day of a source.
pub fn smallest_lags(steps: [Step], suspects: [Suspect], horizon: Size, days: [Day]) -> List<Int> {
  proved require are_sound(steps)
  proved require every suspect in suspects { depends_on(steps, suspect.input, suspect.source) }
  claim result.size == suspects.size
  claim every at, suspect in suspects { is_smallest(steps, suspect, result[at], horizon, days) }

  var routes = Routes {}, searches = List<Search>()
  for at, suspect in suspects {
    invariant searches.size == at

    spec before = routes.steps
    place = routes.add_route(steps, suspect)
    prove every done in 0..at {
      stands_for(routes.steps, searches[done].place, steps, suspects[done])
    } by {
      route_lasts(before, routes.steps, searches[done].place, steps, suspects[done])
    }

    var search = Search { source: steps[suspect.source], place, lag: suspect.lag }
    search.aim(days)
    searches.push(search)
  }

  while next_to_try(searches) is some(newest) {
    invariant are_on_track(searches, routes.steps, steps, suspects, horizon, days)

    covered = routes.covered_by(newest)
    for at in 0..searches.size {
      edit search = searches[at]
      if search.newest != newest { continue }
      last_served = covered[search.place] - horizon
      spec before = search
      search.advance(last_served, days)
      proof stays_on_track(
        before,
        search,
        newest,
        last_served,
        routes.steps,
        steps,
        suspects[at],
        horizon,
        days,
      )
    }
  }

  searches.map(search => search.lag)
}

type Search {
  source: Step,
  place: StepId,  // The input's step among the routes.
  lag: Int,
  done: Size = 0,       // How many of the forecast days that lag is known to be enough for.
  newest: Day? = none,  // The newest day that the lagged source has on the next one, if any.
}

fn Search.aim(edit self, days: [Day]) {
  claim @is_aimed(days)

  @newest = if days.get(@done) is some(today) {
    timing.last_published(@source, today) + @lag
  } else {
    none
  }
}

// The source's days up to `@newest` are enough for the forecasts up to `last_served`, and no more.
fn Search.advance(edit self, last_served: Day, days: [Day]) {
  claim @has_advanced(old self, last_served, days)

  today = days[@done]
  if today > last_served { @lag += 1 }
  while @done < days.size and today <= days[@done] <= last_served { @done += 1 }
  @aim(days)
}

// Taking the oldest day first keeps the searches in step.
fn next_to_try(searches: [Search]) -> Day? {
  claim if result is none {
    every search in searches { search.newest is none }
  }

  var oldest: Day? = none
  for search in searches {
    newest = search.newest else continue
    oldest = min(oldest else newest, newest)
  }

  oldest
}

// The steps that lead from sources to inputs. It makes no difference here which source a route
// starts from, and arithmetic with other sources is left out. So a thousand sources that are added
// up all share one route from their sum on.
type Routes { steps: List<Step> = [], ids: Map<Step, StepId> = Map() }
  claim are_sound(@steps)
  claim every step, id in @ids { @steps.get(id) == step }

// Stands for the source that a route starts from.
const start: Step = :constant

// Returns the step that stands for the input.
fn Routes.add_route(edit self, steps: [Step], suspect: Suspect) -> StepId {
  proved require are_sound(steps)
  claim (old @steps).is_prefix_of(@steps) and stands_for(@steps, result, steps, suspect)

  Suspect { input, source, .. } = suspect
  is_used = used_by(steps, [input])
  var places = List<StepId?>.filled(input + 1, none)
  for id in 0..input + 1 {
    invariant every later in id..places.size { places[later] is none }
    invariant are_placed(places, @steps, steps, is_used, source, id)

    if not is_used[id] { continue }
    step = if id == source { start } else { moved(steps[id], places) else continue }
    places[id] = @add(step)
  }

  place = places[input] else panic("the input draws on the source")
  prove every day: i128 {
    reach(@steps, place, day) == newest_read(steps, source, input, day)
  } by {
    places_are_right(places, @steps, steps, is_used, source, input, day)
  }

  place
}

// A step with its ingredients' places among the routes, or none if the source doesn't go into it.
fn moved(step: Step, places: [StepId?]) -> Step? {
  match step {
    :constant | :source(_) => none
    :window(of, offsets) => :window(try places[of], offsets)
    :months_ago(of, months) => :months_ago(try places[of], months)
    :whole(of, period) => :whole(try places[of], period)
    :to_date(of, period) => :to_date(try places[of], period)
    :combine(left, right) => {
      either = try (places[left] else places[right])
      :combine(either, places[right] else either)
    }
  }
}

fn Routes.add(edit self, step: Step) -> StepId {
  proved require is_made_before(step, @steps.size)
  claim (old @steps).is_prefix_of(@steps) and is_at(@steps, result, step)

  if step is :combine(left, right) and left == right { return left }
  if @ids.get(step) is some(id) { return id }
  @ids[step] = @steps.size
  @steps.push(step)
  @steps.size - 1
}

// For each step, the last day whose value reads no day of the source after `newest`.
fn Routes.covered_by(self, newest: Day) -> List<Day> {
  claim result.size == @steps.size
  claim every id in 0..@steps.size { is_edge(@steps, id, result[id], newest) }

  var covered = List<Day>()
  covered.reserve(@steps.size)
  for id, step in @steps {
    // Each step's answer is built from the answers that are already right.
    invariant covered.size == id
      and every done in 0..id { is_edge(@steps, done, covered[done], newest) }

    last = match step {
      :constant | :source(_) => newest
      :window(of, offsets) => covered[of] - offsets.last
      :months_ago(of, months) => timing.last_day_looking_back_to(covered[of], months)
      :whole(of, period) => timing.latest_end(period, covered[of])
      :to_date(of, _) => covered[of]
      :combine(left, right) => min(covered[left], covered[right])
    }

    proof ingredients_decide(@steps, id, covered, last, newest)
    proof ingredients_decide(@steps, id, covered, last + 1, newest)
    covered.push(last)
  }

  covered
}
