part of route

// The newest day of the source that a route's step reads for `day`.
spec fn reach(routes: [Step], id: Int, day: Int) -> Int {
  decreases max(id, 0)

  if not 0 <= id < routes.size { return day }
  match routes[id] {
    :window(of, _) | :months_ago(of, _) | :whole(of, _) | :to_date(of, _) if 0 <= of < id =>
      reach(routes, of, last_read(routes[id], day))
    :combine(left, right) if 0 <= left < id and 0 <= right < id =>
      max(reach(routes, left, day), reach(routes, right, day))
    else => day
  }
}

proof fn older_reaches_less(routes: [Step], id: Int, older: Int, newer: Int) {
  decreases max(id, 0)
  claim if older <= newer { reach(routes, id, older) <= reach(routes, id, newer) }

  if not 0 <= id < routes.size { return }
  step = routes[id]
  older_needs_less(step, older, newer, 0)
  match step {
    :window(of, _) | :months_ago(of, _) | :whole(of, _) | :to_date(of, _) if 0 <= of < id =>
      older_reaches_less(routes, of, last_read(step, older), last_read(step, newer))
    :combine(left, right) if 0 <= left < id and 0 <= right < id => {
      older_reaches_less(routes, left, older, newer)
      older_reaches_less(routes, right, older, newer)
    }
    else => {}
  }
}

// Whether `last` is the last day that reaches no further than `newest`.
spec fn is_edge(routes: [Step], id: Int, last: Int, newest: Int) -> Bool {
  reach(routes, id, last) <= newest < reach(routes, id, last + 1)
}

proof fn edge_decides(routes: [Step], id: Int, last: Int, day: Int, newest: Int) {
  require is_edge(routes, id, last, newest)
  claim (reach(routes, id, day) <= newest) == (day <= last)

  older_reaches_less(routes, id, day, last)
  older_reaches_less(routes, id, last + 1, day)
}

proof fn ingredients_decide(routes: [Step], id: Int, covered: [Day], day: Int, newest: Int) {
  require are_sound(routes) and 0 <= id < routes.size and covered.size == id
  require every done in 0..id { is_edge(routes, done, covered[done], newest) }
  claim (reach(routes, id, day) <= newest) == match routes[id] {
    :constant | :source(_) => day <= newest
    :window(of, _) | :months_ago(of, _) | :whole(of, _) | :to_date(of, _) =>
      last_read(routes[id], day) <= covered[of]
    :combine(left, right) => day <= min(covered[left], covered[right])
  }

  match routes[id] {
    :constant | :source(_) | :combine(_, _) => {}
    :window(of, _) | :months_ago(of, _) | :whole(of, _) | :to_date(of, _) =>
      edge_decides(routes, of, covered[of], last_read(routes[id], day), newest)
  }
}

// Whether a route's step reads the same days of the source as a suspect's input does. An i128 holds
// any day plus any horizon.
spec fn stands_for(routes: [Step], place: Int, steps: [Step], suspect: Suspect) -> Bool {
  0 <= place < routes.size and every day: i128 {
    reach(routes, place, day) == newest_read(steps, suspect.source, suspect.input, day)
  }
}

proof fn route_lasts(before: [Step], after: [Step], place: Int, steps: [Step], suspect: Suspect) {
  require before.is_prefix_of(after) and stands_for(before, place, steps, suspect)
  claim stands_for(after, place, steps, suspect)
}

spec fn is_at(routes: [Step], place: Int, step: Step) -> Bool {
  0 <= place < routes.size
    and (routes[place] == step or (step is :combine(left, right) and left == place == right))
}

// Whether a step's place among the routes follows from its ingredients' places.
spec fn is_placed(places: [StepId?], routes: [Step], step: Step, source: Int, id: Int) -> Bool {
  if not (0 <= id < places.size and is_made_before(step, id)) { return false }
  wanted =
    (if id == source { some(start) } else { moved(step, places) }) else return places[id] is none
  places[id] is some(place) and is_at(routes, place, wanted)
}

spec fn are_placed(
  places: [StepId?],
  routes: [Step],
  steps: [Step],
  is_used: [Bool],
  source: Int,
  next: Int,
) -> Bool {
  next <= steps.size and is_used.size == steps.size and every id in 0..next {
    if is_used[id] { is_placed(places, routes, steps[id], source, id) }
  }
}

proof fn places_are_right(
  places: [StepId?],
  routes: [Step],
  steps: [Step],
  is_used: [Bool],
  source: Int,
  id: Int,
  day: Int,
) {
  require are_placed(places, routes, steps, is_used, source, places.size)
  require are_sound(routes) and has_ingredients(is_used, steps, 0)
  require 0 <= id < places.size and is_used[id]
  decreases id

  claim (places[id] is not none) == depends_on(steps, id, source)
  claim if places[id] is some(place) {
    0 <= place < routes.size and reach(routes, place, day) == newest_read(steps, source, id, day)
  }

  step = steps[id]
  match step {
    :constant | :source(_) => {}
    :window(of, _) | :months_ago(of, _) | :whole(of, _) | :to_date(of, _) => {
      places_are_right(places, routes, steps, is_used, source, of, last_read(step, day))
    }
    :combine(left, right) => {
      places_are_right(places, routes, steps, is_used, source, left, day)
      places_are_right(places, routes, steps, is_used, source, right, day)
    }
  }
}

// Whether a lag has only been raised as far as some forecast needs.
pub spec fn is_called_for(
  steps: [Step],
  suspect: Suspect,
  lag: Int,
  horizon: Int,
  days: [Day],
) -> Bool {
  lag == suspect.lag
    or (lag > suspect.lag
      and any today in days { not is_enough(steps, suspect, lag - 1, horizon, today) })
}

spec fn Search.is_aimed(self, days: [Day]) -> Bool {
  newest = @newest else return @done >= days.size
  @done < days.size
    and @source is :source(publication)
    and is_published(publication, newest - @lag, days[@done])
    and not is_published(publication, newest - @lag + 1, days[@done])
}

spec fn Search.has_advanced(self, before: Search, last_served: Int, days: [Day]) -> Bool {
  @source == before.source
    and @place == before.place
    and @is_aimed(days)
    and before.done < days.size
    and before.done <= @done <= days.size
    and if days[before.done] > last_served {
      @lag == before.lag + 1 and @done == before.done
    } else {
      @lag == before.lag
        and every at in before.done..@done { days[before.done] <= days[at] <= last_served }
    }
}

spec fn Search.is_on_track(
  self,
  steps: [Step],
  suspect: Suspect,
  horizon: Int,
  days: [Day],
) -> Bool {
  steps.get(suspect.source) == @source
    and @is_aimed(days)
    and is_called_for(steps, suspect, @lag, horizon, days)
    and @done <= days.size
    and every at in 0..@done { is_enough(steps, suspect, @lag, horizon, days[at]) }
}

spec fn are_on_track(
  searches: [Search],
  routes: [Step],
  steps: [Step],
  suspects: [Suspect],
  horizon: Int,
  days: [Day],
) -> Bool {
  searches.size == suspects.size and every at in 0..searches.size {
    stands_for(routes, searches[at].place, steps, suspects[at])
      and searches[at].is_on_track(steps, suspects[at], horizon, days)
  }
}

proof fn stays_on_track(
  before: Search,
  after: Search,
  newest: Int,
  last_served: Int,
  routes: [Step],
  steps: [Step],
  suspect: Suspect,
  horizon: Size,
  days: [Day],
) {
  require before.is_on_track(steps, suspect, horizon, days)
  require before.newest is some(aimed_at) and aimed_at == newest
  require stands_for(routes, before.place, steps, suspect)
  require is_edge(routes, before.place, last_served + horizon, newest)
  require every day in days { Int.min_value() <= day <= Int.max_value() }
  require after.has_advanced(before, last_served, days)
  claim after.is_on_track(steps, suspect, horizon, days)

  Suspect { input, source, .. } = suspect
  today = days[before.done]
  published = newest - before.lag
  prove exists(steps, source, published, today) and not exists(steps, source, published + 1, today)
  if today > last_served {
    edge_decides(routes, before.place, last_served + horizon, today + horizon, newest)
  }

  prove every at in 0..after.done { is_enough(steps, suspect, after.lag, horizon, days[at]) } by {
    used = newest_read(steps, source, input, days[at] + horizon)
    if at >= before.done {
      edge_decides(routes, before.place, last_served + horizon, days[at] + horizon, newest)
      timing.older_exists(steps, source, used - after.lag, published, today)
    }
  }
}
