part of route

// Whether every step that's been copied leads back to the late source, and to nothing else.
spec fn are_routes(routes: [Step]) -> Bool {
  are_sound(routes)
    and routes.get(timeless) is some(:constant)
    and routes.get(late_source) is some(:source(_))
    and every id in late_source + 1..routes.size {
      routes[id] is not :constant | :source(_) and not is_made_from(routes[id], timeless)
    }
}

// The newest day of the source that a route's step reads for `day`.
spec fn reach(routes: [Step], id: Int, day: Int) -> Int {
  decreases max(id, 0)

  if not 0 <= id < routes.size { return day }
  match routes[id] {
    :window(of, _) | :months_ago(of, _) | :whole(of, _) | :to_date(of, _) if 0 <= of < id =>
      reach(routes, of, last_read(routes[id], day))
    :combine(left, right) if 0 <= left < id and 0 <= right < id =>
      max(reach(routes, left, day), reach(routes, right, day))
    else => day
  }
}

proof fn older_reaches_less(routes: [Step], id: Int, older: Int, newer: Int) {
  decreases max(id, 0)
  claim if older <= newer { reach(routes, id, older) <= reach(routes, id, newer) }

  if not 0 <= id < routes.size { return }
  step = routes[id]
  older_needs_less(step, older, newer, 0)
  match step {
    :window(of, _) | :months_ago(of, _) | :whole(of, _) | :to_date(of, _) if 0 <= of < id =>
      older_reaches_less(routes, of, last_read(step, older), last_read(step, newer))
    :combine(left, right) if 0 <= left < id and 0 <= right < id => {
      older_reaches_less(routes, left, older, newer)
      older_reaches_less(routes, right, older, newer)
    }
    else => {}
  }
}

// Whether `last` is the last day that reaches no further than `newest`.
spec fn is_edge(routes: [Step], id: Int, last: Int, newest: Int) -> Bool {
  reach(routes, id, last) <= newest < reach(routes, id, last + 1)
}

proof fn edge_decides(routes: [Step], id: Int, last: Int, day: Int, newest: Int) {
  require is_edge(routes, id, last, newest)
  claim (reach(routes, id, day) <= newest) == (day <= last)

  older_reaches_less(routes, id, day, last)
  older_reaches_less(routes, id, last + 1, day)
}

proof fn ingredients_decide(routes: [Step], id: Int, covered: [Day], day: Int, newest: Int) {
  require are_routes(routes) and 0 <= id < routes.size and covered.size == id
  require every done in late_source..id { is_edge(routes, done, covered[done], newest) }
  claim (reach(routes, id, day) <= newest) == match routes[id] {
    :constant | :source(_) => day <= newest
    :window(of, _) | :months_ago(of, _) | :whole(of, _) | :to_date(of, _) =>
      last_read(routes[id], day) <= covered[of]
    :combine(left, right) => day <= min(covered[left], covered[right])
  }

  match routes[id] {
    :constant | :source(_) | :combine(_, _) => {}
    :window(of, _) | :months_ago(of, _) | :whole(of, _) | :to_date(of, _) =>
      edge_decides(routes, of, covered[of], last_read(routes[id], day), newest)
  }
}

// Whether a route's step reads the same days of the source as a suspect's input does. An i128 holds
// any day plus any horizon.
spec fn stands_for(routes: [Step], place: Int, steps: [Step], suspect: Suspect) -> Bool {
  late_source <= place < routes.size and every day: i128 {
    reach(routes, place, day) == newest_read(steps, suspect.source, suspect.input, day)
  }
}

proof fn last_reaches_furthest(routes: [Step], id: StepId, other: StepId, day: Int) {
  require are_routes(routes) and 0 <= id < routes.size and 0 <= other < routes.size
  claim if other != timeless and comes_last(id, other, routes) {
    id != timeless and reach(routes, other, day) <= reach(routes, id, day)
  }

  if other == timeless or not comes_last(id, other, routes) { return }
  last_reads_newer(routes, id, other, day)
  if routes[other] is :window(of, _) | :months_ago(of, _) {
    newer = if of == id { day } else { last_read(routes[id], day) }
    older_reaches_less(routes, of, last_read(routes[other], day), newer)
  }
}

// A step's place reads just as far as the step would, even if something stands in for it.
proof fn place_reaches_as_far(routes: [Step], place: Int, step: Step, day: Int) {
  require are_routes(routes) and is_at(routes, place, step)
  claim match step {
    :constant | :source(_) => true
    :window(of, _) | :months_ago(of, _) | :whole(of, _) | :to_date(of, _) => if of != timeless {
      place != timeless and reach(routes, place, day) == reach(routes, of, last_read(step, day))
    }
    :combine(left, right) if left == timeless => place == right
    :combine(left, right) if right == timeless => place == left
    :combine(left, right) => place != timeless
      and reach(routes, place, day) == max(reach(routes, left, day), reach(routes, right, day))
  }

  // Either side may stand in for both.
  if step is :combine(left, right) {
    last_reaches_furthest(routes, left, right, day)
    last_reaches_furthest(routes, right, left, day)
  }
}

// What `add_route` keeps true of the places that it has given out.
spec fn follow_source(
  places: [StepId],
  routes: [Step],
  steps: [Step],
  is_used: [Bool],
  source: Int,
) -> Bool {
  places.size <= steps.size and is_used.size == steps.size and every id, place in places {
    0 <= place < routes.size
      and is_made_before(steps[id], id)
      and if id == source {
        place == late_source
      } else if is_used[id] and continues_route(steps[id], places) {
        is_placed(places, routes, steps[id], id)
      } else {
        place == timeless
      }
  }
}

proof fn places_are_right(
  places: [StepId],
  routes: [Step],
  steps: [Step],
  is_used: [Bool],
  source: Int,
  id: Int,
  day: Int,
) {
  require follow_source(places, routes, steps, is_used, source)
  require are_routes(routes) and has_ingredients(is_used, steps, 0)
  require 0 <= id < places.size and is_used[id]
  decreases id

  claim (places[id] != timeless) == depends_on(steps, id, source)
  claim if places[id] != timeless {
    reach(routes, places[id], day) == newest_read(steps, source, id, day)
  }

  if id == source { return }
  step = steps[id]
  if continues_route(step, places) {
    place_reaches_as_far(routes, places[id], moved(step, places), day)
  }

  match step {
    :constant | :source(_) => {}
    :window(of, _) | :months_ago(of, _) | :whole(of, _) | :to_date(of, _) => {
      places_are_right(places, routes, steps, is_used, source, of, last_read(step, day))
    }
    :combine(left, right) => {
      places_are_right(places, routes, steps, is_used, source, left, day)
      places_are_right(places, routes, steps, is_used, source, right, day)
    }
  }
}

proof fn route_is_right(
  places: [StepId],
  routes: [Step],
  steps: [Step],
  is_used: [Bool],
  suspect: Suspect,
) {
  require follow_source(places, routes, steps, is_used, suspect.source)
  require are_routes(routes) and has_ingredients(is_used, steps, 0)
  require depends_on(steps, suspect.input, suspect.source)
  require suspect.input < places.size and is_used[suspect.input]
  claim stands_for(routes, places[suspect.input], steps, suspect)

  Suspect { input, source } = suspect
  prove every day: i128 {
    reach(routes, places[input], day) == newest_read(steps, source, input, day)
  } by {
    places_are_right(places, routes, steps, is_used, source, input, day)
  }
}

spec fn Search.is_aimed(self, days: [Day]) -> Bool {
  newest = @newest else return @done >= days.size
  @done < days.size
    and @source is :source(publication)
    and is_published(publication, newest - @lag, days[@done])
    and not is_published(publication, newest - @lag + 1, days[@done])
}

spec fn Search.has_advanced(self, before: Search, last_served: Int, days: [Day]) -> Bool {
  @source == before.source
    and @place == before.place
    and @is_aimed(days)
    and before.done < days.size
    and before.done <= @done <= days.size
    and if days[before.done] > last_served {
      @lag == before.lag + 1 and @done == before.done
    } else {
      @lag == before.lag
        and every at in before.done..@done { days[before.done] <= days[at] <= last_served }
    }
}

spec fn Search.is_on_track(
  self,
  steps: [Step],
  suspect: Suspect,
  horizon: Int,
  days: [Day],
) -> Bool {
  steps.get(suspect.source) == @source
    and @is_aimed(days)
    and is_called_for(steps, suspect, @lag, horizon, days)
    and @done <= days.size
    and every at in 0..@done { is_enough(steps, suspect, @lag, horizon, days[at]) }
}

spec fn are_on_track(
  searches: [Search],
  routes: [Step],
  steps: [Step],
  suspects: [Suspect],
  horizon: Int,
  days: [Day],
) -> Bool {
  searches.size == suspects.size and every at in 0..searches.size {
    stands_for(routes, searches[at].place, steps, suspects[at])
      and searches[at].is_on_track(steps, suspects[at], horizon, days)
  }
}

proof fn stays_on_track(
  before: Search,
  after: Search,
  newest: Int,
  last_served: Int,
  routes: [Step],
  steps: [Step],
  suspect: Suspect,
  horizon: Size,
  days: [Day],
) {
  require before.is_on_track(steps, suspect, horizon, days)
  require before.newest is some(aimed_at) and aimed_at == newest
  require stands_for(routes, before.place, steps, suspect)
  require is_edge(routes, before.place, last_served + horizon, newest)
  require every day in days { Int.min_value() <= day <= Int.max_value() }
  require after.has_advanced(before, last_served, days)
  claim after.is_on_track(steps, suspect, horizon, days)

  Suspect { input, source } = suspect
  today = days[before.done]
  published = newest - before.lag
  prove exists(steps, source, published, today) and not exists(steps, source, published + 1, today)
  if today > last_served {
    edge_decides(routes, before.place, last_served + horizon, today + horizon, newest)
  }

  prove every at in 0..after.done { is_enough(steps, suspect, after.lag, horizon, days[at]) } by {
    used = newest_read(steps, source, input, days[at] + horizon)
    if at >= before.done {
      edge_decides(routes, before.place, last_served + horizon, days[at] + horizon, newest)
      timing.older_exists(steps, source, used - after.lag, published, today)
    }
  }
}
