// Works out how far a source has to be lagged for an input to read only its published figures. That
// can differ from the input's own lag, since weeks and months on the way round the days off.
//
// An outline has all that an input waits for. A route has only the steps that lead from one source
// to the input, and forgets which source that was. So a thousand late sources that are added up,
// and that an outline has to keep apart, all share one route from their sum on.
part proofs/route

import ./blame { Suspect }
import ./calendar { Day }
import ./draft { Draft, comes_last, is_at, is_placed, last_reads_newer, moved, timeless }
import ./step {
  Step, StepId, are_sound, depends_on, has_ingredients, is_made_before, is_made_from, is_published,
  last_read, older_needs_less, used_by,
}
import ./timing { exists }

// The newest day of `source` that a step's value for `day` reads, if it reads any.
pub spec fn newest_read(steps: [Step], source: Int, id: Int, day: Int) -> Int {
  decreases max(id, 0)

  if id == source or not 0 <= id < steps.size { return day }
  match steps[id] {
    :window(of, _) | :months_ago(of, _) | :whole(of, _) | :to_date(of, _) if 0 <= of < id =>
      newest_read(steps, source, of, last_read(steps[id], day))
    :combine(left, right) if 0 <= left < id and 0 <= right < id => {
      if not depends_on(steps, left, source) { return newest_read(steps, source, right, day) }
      if not depends_on(steps, right, source) { return newest_read(steps, source, left, day) }
      max(newest_read(steps, source, left, day), newest_read(steps, source, right, day))
    }
    else => day
  }
}

// Whether the forecast that's made on `today` reads only published figures of the lagged source.
pub spec fn is_enough(steps: [Step], suspect: Suspect, lag: Int, horizon: Int, today: Int) -> Bool {
  newest = newest_read(steps, suspect.source, suspect.input, today + horizon)
  exists(steps, suspect.source, newest - lag, today)
}

// Whether some forecast needs all of a lag.
pub spec fn is_called_for(
  steps: [Step],
  suspect: Suspect,
  lag: Int,
  horizon: Int,
  days: [Day],
) -> Bool {
  lag > 0 and any today in days { not is_enough(steps, suspect, lag - 1, horizon, today) }
}

pub spec fn is_smallest(
  steps: [Step],
  suspect: Suspect,
  lag: Int,
  horizon: Int,
  days: [Day],
) -> Bool {
  is_called_for(steps, suspect, lag, horizon, days)
    and every today in days { is_enough(steps, suspect, lag, horizon, today) }
}

// Raises each suspect's lag until it's enough for all of the forecast days. They're searched
// together, so that a step that they share is only worked out once for each day of a source.
pub fn raise_lags(steps: [Step], edit lags: Map<Suspect, Int>, horizon: Size, days: [Day]) {
  proved require are_sound(steps)
  proved require every suspect, lag in lags {
    depends_on(steps, suspect.input, suspect.source)
      and is_called_for(steps, suspect, lag, horizon, days)
  }

  claim every suspect: Suspect { lags.has(suspect) == (old lags).has(suspect) }
  claim every suspect, lag in lags { is_smallest(steps, suspect, lag, horizon, days) }

  suspects = lags.keys()
  var routes = no_routes(), searches = List<Search>()
  for at, suspect in suspects {
    place = add_route(edit routes, steps, suspect)
    prove every done in 0..at {
      stands_for(routes.steps, searches[done].place, steps, suspects[done])
    }

    var search = Search { source: steps[suspect.source], place, lag: lags[suspect] }
    search.aim(days)
    searches.push(search)
  }

  while next_to_try(searches) is some(newest) {
    // Each lag is needed, and is enough for the days that its search has been through.
    invariant are_on_track(searches, routes.steps, steps, suspects, horizon, days)

    covered = covered_by(routes.steps, newest)
    for at in 0..searches.size {
      edit search = searches[at]
      if search.newest != newest { continue }
      last_served = covered[search.place] - horizon
      spec before = search
      search.advance(last_served, days)
      proof stays_on_track(
        before,
        search,
        newest,
        last_served,
        routes.steps,
        steps,
        suspects[at],
        horizon,
        days,
      )
    }
  }

  for at, suspect in suspects { lags[suspect] = searches[at].lag }
}

// How far one suspect's lag has been raised.
type Search {
  source: Step,
  place: StepId,  // The input's step among the routes.
  lag: Int,
  done: Size = 0,       // How many of the forecast days that lag is known to be enough for.
  newest: Day? = none,  // The newest day that the lagged source has on the next one, if any.
}

fn Search.aim(edit self, days: [Day]) {
  claim @is_aimed(days)

  @newest = if days.get(@done) is some(today) {
    timing.last_published(@source, today) + @lag
  } else {
    none
  }
}

// The source's days up to `@newest` are enough for the forecasts up to `last_served`, and no more.
fn Search.advance(edit self, last_served: Day, days: [Day]) {
  claim @has_advanced(old self, last_served, days)

  today = days[@done]
  if today > last_served { @lag += 1 }
  while @done < days.size and today <= days[@done] <= last_served { @done += 1 }
  @aim(days)
}

// Taking the oldest day first keeps the searches in step.
fn next_to_try(searches: [Search]) -> Day? {
  claim if result is none {
    every search in searches { search.newest is none }
  }

  var oldest: Day? = none
  for search in searches {
    newest = search.newest else continue
    oldest = min(oldest else newest, newest)
  }

  oldest
}

// Every route starts here, whichever source it's for.
const late_source: StepId = 1

fn no_routes() -> Draft {
  claim are_routes(result.steps)

  // Nothing reads this delay, since each search asks when its own source is published.
  var routes = Draft()
  _ = routes.add_apart(:source(:periodic(:day, 0, :daily)))
  routes
}

// Returns the step that stands for the input.
fn add_route(edit routes: Draft, steps: [Step], suspect: Suspect) -> StepId {
  proved require are_sound(steps) and depends_on(steps, suspect.input, suspect.source)
  proved require are_routes(routes.steps)
  claim are_routes(routes.steps) and (old routes.steps).is_prefix_of(routes.steps)
  claim stands_for(routes.steps, result, steps, suspect)

  Suspect { input, source } = suspect
  is_used = used_by(steps, [input])
  var places = List<StepId>()
  places.reserve(input + 1)
  for id in 0..input + 1 {
    invariant places.size == id and are_routes(routes.steps)
    invariant follow_source(places, routes.steps, steps, is_used, source)

    // What the source doesn't go into makes no difference to its lag.
    place = if id == source {
      late_source
    } else if is_used[id] and continues_route(steps[id], places) {
      routes.add(steps[id], places)
    } else {
      timeless
    }

    places.push(place)
  }

  proof route_is_right(places, routes.steps, steps, is_used, suspect)
  places[input]
}

fn continues_route(step: Step, places: [StepId]) -> Bool {
  match step {
    :constant | :source(_) => false
    :window(of, _) | :months_ago(of, _) | :whole(of, _) | :to_date(of, _) => places[of] != timeless
    :combine(left, right) => places[left] != timeless or places[right] != timeless
  }
}

// For each step, the last day whose value reads no day of the source after `newest`.
fn covered_by(routes: [Step], newest: Day) -> List<Day> {
  proved require are_routes(routes)
  claim result.size == routes.size
  claim every id in late_source..routes.size { is_edge(routes, id, result[id], newest) }

  var covered = List<Day>()
  covered.reserve(routes.size)
  for id, step in routes {
    // Each step's answer is built from the answers that are already right.
    invariant covered.size == id
      and every done in late_source..id { is_edge(routes, done, covered[done], newest) }

    last = match step {
      :constant => Int.max_value()
      :source(_) => newest
      :window(of, offsets) => covered[of] - offsets.last
      :months_ago(of, months) => timing.last_day_looking_back_to(covered[of], months)
      :whole(of, period) => timing.latest_end(period, covered[of])
      :to_date(of, _) => covered[of]
      :combine(left, right) => min(covered[left], covered[right])
    }

    proof ingredients_decide(routes, id, covered, last, newest)
    proof ingredients_decide(routes, id, covered, last + 1, newest)
    covered.push(last)
  }

  covered
}
