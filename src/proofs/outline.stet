part of outline

spec fn are_placed(places: [StepId], draft: [Step], steps: [Step], is_used: [Bool]) -> Bool {
  places.size <= steps.size and is_used.size == steps.size and every id in 0..places.size {
    0 <= places[id] < draft.size and if is_used[id] { is_placed(places, draft, steps[id], id) }
  }
}

// Whether a source has a place that no other source shares.
spec fn is_apart(places: [StepId], draft: [Step], steps: [Step], source: Int) -> Bool {
  0 <= source < places.size <= steps.size
    and steps[source] is :source(_)
    and draft.get(places[source]) == steps[source]
    and every other in 0..places.size {
      if other != source and steps[other] is :source(_) { places[other] != places[source] }
    }
}

// Stands for no source, where none is lagged.
const no_source = -1

spec fn can_lag(draft: [Step], source: Int) -> Bool {
  are_sound(draft)
    and draft.get(timeless) is some(:constant)
    and (source == no_source or draft.get(source) is some(:source(_)))
}

proof fn last_decides(
  draft: [Step],
  source: Int,
  lag: Int,
  id: StepId,
  other: StepId,
  day: Int,
  today: Int,
) {
  require can_lag(draft, source) and 0 <= id < draft.size and 0 <= other < draft.size
  require comes_last(id, other, draft)
  claim if exists_if_lagged(draft, source, lag, id, day, today) {
    exists_if_lagged(draft, source, lag, other, day, today)
  }

  claim if depends_on(draft, other, source) { depends_on(draft, id, source) }

  lagged.last_read_decides(draft, source, lag, other, day, today)
  if id == other or other == timeless { return }
  last_reads_newer(draft, id, other, day)
  if draft[other] is :window(of, _) | :months_ago(of, _)
      and exists_if_lagged(draft, source, lag, id, day, today) {
    newer = if of == id { day } else { last_read(draft[id], day) }
    lagged.older_exists_if_lagged(
      draft,
      source,
      lag,
      of,
      last_read(draft[other], day),
      newer,
      today,
    )
  }
}

proof fn place_is_exact(
  draft: [Step],
  source: Int,
  lag: Int,
  place: Int,
  step: Step,
  day: Int,
  today: Int,
) {
  require can_lag(draft, source) and is_at(draft, place, step)
  require place != source or step is not :source(_)
  claim exists_if_lagged(draft, source, lag, place, day, today)
    == lagged.is_ready_if_lagged(draft, source, lag, step, day, today)
  claim every of in 0..draft.size {
    if is_made_from(step, of) and depends_on(draft, of, source) { depends_on(draft, place, source) }
  }

  lagged.last_read_decides(draft, source, lag, place, day, today)
  if step is :combine(left, right) {
    if comes_last(left, right, draft) { last_decides(draft, source, lag, left, right, day, today) }
    if comes_last(right, left, draft) { last_decides(draft, source, lag, right, left, day, today) }
  }
}

spec fn place_of(source: Int, places: [StepId]) -> Int { places.get(source) else no_source }

proof fn places_are_exact(
  places: [StepId],
  draft: [Step],
  steps: [Step],
  is_used: [Bool],
  source: Int,
  lag: Int,
  id: Int,
  day: Int,
  today: Int,
) {
  spec twin = place_of(source, places)

  require are_placed(places, draft, steps, is_used) and can_lag(draft, twin)
  require are_sound(steps) and has_ingredients(is_used, steps, 0)
  require source == no_source or is_apart(places, draft, steps, source)
  require 0 <= id < places.size and is_used[id]
  decreases id

  claim exists_if_lagged(draft, twin, lag, places[id], day, today)
    == exists_if_lagged(steps, source, lag, id, day, today)
  claim if depends_on(steps, id, source) { depends_on(draft, places[id], twin) }

  if id == source { return }
  step = steps[id]
  lagged.last_read_decides(steps, source, lag, id, day, today)
  place_is_exact(draft, twin, lag, places[id], moved(step, places), day, today)
  match step {
    :constant | :source(_) => {}
    :window(of, _) | :months_ago(of, _) | :whole(of, _) | :to_date(of, _) =>
      places_are_exact(places, draft, steps, is_used, source, lag, of, last_read(step, day), today)
    :combine(left, right) => {
      places_are_exact(places, draft, steps, is_used, source, lag, left, day, today)
      places_are_exact(places, draft, steps, is_used, source, lag, right, day, today)
    }
  }
}

proof fn timing_is_kept(places: [StepId], draft: [Step], steps: [Step], is_used: [Bool], id: Int) {
  require are_placed(places, draft, steps, is_used) and can_lag(draft, no_source)
  require are_sound(steps) and has_ingredients(is_used, steps, 0)
  require 0 <= id < places.size and is_used[id]
  claim are_alike(draft, places[id], steps, id)

  prove every day: i128, today: Day {
    exists(draft, places[id], day, today) == exists(steps, id, day, today)
  } by {
    places_are_exact(places, draft, steps, is_used, no_source, 0, id, day, today)
    lagged.no_lag_changes_nothing(steps, no_source, id, day, today)
  }
}

proof fn lags_are_kept(
  places: [StepId],
  draft: [Step],
  steps: [Step],
  is_used: [Bool],
  source: Int,
  id: Int,
) {
  require are_placed(places, draft, steps, is_used) and can_lag(draft, no_source)
  require are_sound(steps) and has_ingredients(is_used, steps, 0)
  require 0 <= id < places.size and is_used[id] and is_apart(places, draft, steps, source)
  claim lag_alike(draft, places[source], places[id], steps, source, id)

  places_are_exact(places, draft, steps, is_used, source, 0, id, 0, 0)
  prove every lag: i128, day: i128, today: Day {
    exists_if_lagged(draft, places[source], lag, places[id], day, today)
      == exists_if_lagged(steps, source, lag, id, day, today)
  } by {
    places_are_exact(places, draft, steps, is_used, source, lag, id, day, today)
  }
}
