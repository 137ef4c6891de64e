// Boils steps down to the few that decide when some of them exist. A check goes over its steps for
// each of 146,097 days, so it goes over an outline of them, and not over the whole file.
part proofs/outline

import ./calendar { Day }
import ./draft { Draft, comes_last, is_at, is_placed, last_reads_newer, moved, timeless }
import ./lagged { exists_if_lagged }
import ./step {
  Step, StepId, are_sound, depends_on, has_ingredients, is_made_from, last_read, used_by,
}
import ./timing { exists }

pub data Outline { steps: List<Step>, places: Map<StepId, StepId> }

// The step that stands for one of those that were wanted.
pub fn Outline.place_of(self, id: StepId) -> StepId {
  @places.get(id) else panic("that step was wanted")
}

// Whether a step's place in an outline has values on just the days that the step does. An i128
// holds any day plus any horizon or lag.
pub spec fn are_alike(short: [Step], place: Int, steps: [Step], id: Int) -> Bool {
  0 <= place < short.size and every day: i128, today: Day {
    exists(short, place, day, today) == exists(steps, id, day, today)
  }
}

// The same, however far a source is lagged. `twin` is that source's place.
pub spec fn lag_alike(
  short: [Step],
  twin: Int,
  place: Int,
  steps: [Step],
  source: Int,
  id: Int,
) -> Bool {
  short.get(twin) is some(:source(_))
    and (depends_on(short, place, twin) or not depends_on(steps, id, source))
    and every lag: i128, day: i128, today: Day {
      exists_if_lagged(short, twin, lag, place, day, today)
        == exists_if_lagged(steps, source, lag, id, day, today)
    }
}

pub spec fn Outline.stands_for(self, steps: [Step], wanted: [StepId]) -> Bool {
  are_sound(@steps)
    and every id in wanted {
      @places.get(id) is some(place) and are_alike(@steps, place, steps, id)
    }
    and every source in wanted, id in wanted {
      if steps.get(source) is some(:source(_)) {
        @places.get(source) is some(twin)
          and @places.get(id) is some(place)
          and lag_alike(@steps, twin, place, steps, source, id)
      }
    }
}

// Sources that come out on the same days become one, so stores with the same formula share all of
// its steps. But a source that's `wanted` stays apart, so that it can be lagged by itself.
pub fn of(steps: [Step], wanted: [StepId]) -> Outline {
  proved require are_sound(steps)
  claim result.stands_for(steps, wanted)

  // The second pass drops the steps that the first one found no use for.
  rough = simplified(steps, wanted)
  fine = simplified(rough.steps, wanted.map(id => rough.place_of(id)))
  places = Map.of(wanted, id => (id, fine.place_of(rough.place_of(id))))
  Outline { steps: fine.steps, places }
}

fn simplified(steps: [Step], wanted: [StepId]) -> Outline {
  proved require are_sound(steps)
  claim result.stands_for(steps, wanted)

  is_used = used_by(steps, wanted)
  apart = Set.of(wanted)
  var draft = Draft(), places = List<StepId>()
  for id, step in steps {
    invariant places.size == id and are_placed(places, draft.steps, steps, is_used)
    invariant every source in 0..id {
      if is_used[source] and steps[source] is :source(_) and apart.has(source) {
        is_apart(places, draft.steps, steps, source)
          and draft.ids.get(steps[source]) != places[source]
      }
    }

    place = if not is_used[id] {
      timeless
    } else if step is :source(_) and apart.has(id) {
      draft.add_apart(step)
    } else {
      draft.add(step, places)
    }

    places.push(place)
  }

  prove every id in wanted { are_alike(draft.steps, places[id], steps, id) } by {
    timing_is_kept(places, draft.steps, steps, is_used, id)
  }

  prove every source in wanted, id in wanted {
    if steps[source] is :source(_) {
      lag_alike(draft.steps, places[source], places[id], steps, source, id)
    }
  } by {
    lags_are_kept(places, draft.steps, steps, is_used, source, id)
  }

  Outline { steps: draft.steps, places: Map.of(wanted, id => (id, places[id])) }
}
