// Boils steps down to the few that decide when some of them exist. A check goes over its steps for
// each of 146,097 days, so it goes over an outline of them, and not over the whole file.
part proofs/outline

import ./blame
import ./calendar { Day }
import ./ingredients
import ./lagged { exists_if_lagged }
import ./step {
  Span, Step, StepId, are_sound, depends_on, has_ingredients, is_made_before, is_made_from,
  last_read, used_by,
}
import ./timing { exists }

// `places` has the step that stands for each of those that were asked for.
pub data Outline { steps: List<Step>, places: List<StepId> }

// Whether a step's place in an outline has values on just the days that the step does. An i128
// holds any day plus any horizon or lag.
pub spec fn are_alike(short: [Step], place: Int, steps: [Step], id: Int) -> Bool {
  0 <= place < short.size and every day: i128, today: Day {
    exists(short, place, day, today) == exists(steps, id, day, today)
  }
}

// The same, however far a source is lagged. `twin` is that source's place.
pub spec fn lag_alike(
  short: [Step],
  twin: Int,
  place: Int,
  steps: [Step],
  source: Int,
  id: Int,
) -> Bool {
  short.get(twin) is some(:source(_))
    and (depends_on(short, place, twin) or not depends_on(steps, id, source))
    and every lag: i128, day: i128, today: Day {
      exists_if_lagged(short, twin, lag, place, day, today)
        == exists_if_lagged(steps, source, lag, id, day, today)
    }
}

pub spec fn Outline.stands_for(self, steps: [Step], wanted: [StepId]) -> Bool {
  are_sound(@steps)
    and @places.size == wanted.size
    and every at, id in wanted { are_alike(@steps, @places[at], steps, id) }
    and every other, source in wanted, at, id in wanted {
      if steps.get(source) is some(:source(_)) {
        lag_alike(@steps, @places[other], @places[at], steps, source, id)
      }
    }
}

// Sources that come out on the same days become one, so stores with the same formula share all of
// its steps. But a source that's `wanted` stays apart, so that it can be lagged by itself.
pub fn of(steps: [Step], wanted: [StepId]) -> Outline {
  proved require are_sound(steps)
  claim result.stands_for(steps, wanted)

  // The second pass drops the steps that the first one found no use for.
  rough = simplified(steps, wanted)
  simplified(rough.steps, rough.places)
}

fn simplified(steps: [Step], wanted: [StepId]) -> Outline {
  proved require are_sound(steps)
  claim result.stands_for(steps, wanted)

  is_used = used_by(steps, wanted)
  apart = Set.of(wanted)
  var draft = Draft {}, places = List<StepId>()
  for id, step in steps {
    invariant places.size == id and are_placed(places, draft.steps, steps, is_used)
    invariant every source in 0..id {
      if is_used[source] and steps[source] is :source(_) and apart.has(source) {
        is_apart(places, draft.steps, steps, source)
          and draft.ids.get(steps[source]) != places[source]
      }
    }

    place = if not is_used[id] {
      timeless
    } else if step is :source(_) and apart.has(id) {
      draft.push(step)
    } else {
      draft.add(moved(step, places))
    }

    places.push(place)
  }

  prove every id in wanted { are_alike(draft.steps, places[id], steps, id) } by {
    timing_is_kept(places, draft.steps, steps, is_used, id)
  }

  prove every source in wanted, id in wanted {
    if steps[source] is :source(_) {
      lag_alike(draft.steps, places[source], places[id], steps, source, id)
    }
  } by {
    lags_are_kept(places, draft.steps, steps, is_used, source, id)
  }

  Outline { steps: draft.steps, places: wanted.map(id => places[id]) }
}

// A step with its ingredients' places in the outline. A window only waits for its last day.
fn moved(step: Step, places: [StepId]) -> Step {
  match step {
    :constant | :source(_) => step
    :window(of, offsets) => :window(places[of], Span { ..offsets, first: offsets.last })
    :months_ago(of, months) => :months_ago(places[of], months)
    :whole(of, period) => :whole(places[of], period)
    :to_date(of, period) => :to_date(places[of], period)
    :combine(left, right) => :combine(places[left], places[right])
  }
}

// The place of everything that's known in advance.
const timeless: StepId = 0

// `ids` has the place of each step that may stand for several.
type Draft { steps: List<Step> = [:constant], ids: Map<Step, StepId> = Map() }
  claim are_sound(@steps) and @steps.get(timeless) is some(:constant)
  claim every step, id in @ids { @steps.get(id) == step }

fn Draft.add(edit self, step: Step) -> StepId {
  proved require is_made_before(step, @steps.size)
  claim (old @steps).is_prefix_of(@steps) and is_at(@steps, result, step)

  if (stand_in(step, @steps) else @ids.get(step)) is some(id) { return id }
  id = @push(step)
  @ids[step] = id
  id
}

fn Draft.push(edit self, step: Step) -> StepId {
  proved require is_made_before(step, @steps.size)

  @steps.push(step)
  @steps.size - 1
}

// An earlier step whose values exist just when this one's do, if there plainly is one.
fn stand_in(step: Step, earlier: [Step]) -> StepId? {
  match step {
    :constant | :source(:in_advance) => timeless
    :source(_) | :whole(_, :month) => none
    :window(of, offsets) if offsets.last == 0 => of
    :window(of, _) | :months_ago(of, _) | :whole(of, _) => if of == timeless { of } else { none }
    :to_date(of, _) => of
    :combine(left, right) if comes_last(left, right, earlier) => left
    :combine(left, right) => if comes_last(right, left, earlier) { right } else { none }
  }
}

// Whether one step's value for a day plainly never exists before another's.
fn comes_last(id: StepId, other: StepId, steps: [Step]) -> Bool {
  id == other or other == timeless or match (steps[id], steps[other]) {
    (:window(a, nearer), :window(b, further)) if a == b => further.last <= nearer.last
    (:months_ago(a, nearer), :months_ago(b, further)) if a == b => nearer <= further
    (_, :window(of, offsets)) => of == id and offsets.last <= 0
    (_, :months_ago(of, months)) => of == id and months >= 0
    else => false
  }
}
