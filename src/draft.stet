// Boils steps down as they're copied into a new list. Steps that are alike share one place in it,
// and one that makes nothing later is left out. An outline and a route are both written this way,
// and differ in which steps they copy.
import ./calendar
import ./step { Span, Step, StepId, are_sound, is_made_before, is_made_from, last_read }

// The place of everything that's known in advance.
pub const timeless: StepId = 0

// `ids` has the place of each step that may stand for several.
pub type Draft { pub readonly steps: List<Step>, pub readonly ids: Map<Step, StepId> }
  claim are_sound(@steps) and @steps.get(timeless) is some(:constant)
  claim every step, id in @ids { @steps.get(id) == step }

pub fn Draft.new() -> Draft { Draft { steps: [:constant], ids: Map() } }

// Copies the step that comes after those in `places`, and returns its place.
pub fn Draft.add(edit self, original: Step, places: [StepId]) -> StepId {
  proved require is_made_before(original, places.size)
  proved require every place in places { 0 <= place < @steps.size }
  claim is_at(@steps, result, moved(original, places))
  claim (old @steps).is_prefix_of(@steps)

  step = moved(original, places)
  if (stand_in(step, @steps) else @ids.get(step)) is some(id) { return id }
  id = @add_apart(step)
  @ids[step] = id
  id
}

// Gives a step a new place, even if there's one like it.
pub fn Draft.add_apart(edit self, step: Step) -> StepId {
  proved require is_made_before(step, @steps.size)

  @steps.push(step)
  @steps.size - 1
}

// A step with its ingredients' places in the draft. A window only waits for its last day.
pub fn moved(step: Step, places: [StepId]) -> Step {
  match step {
    :constant | :source(_) => step
    :window(of, offsets) => :window(places[of], Span { ..offsets, first: offsets.last })
    :months_ago(of, months) => :months_ago(places[of], months)
    :whole(of, period) => :whole(places[of], period)
    :to_date(of, period) => :to_date(places[of], period)
    :combine(left, right) => :combine(places[left], places[right])
  }
}

// An earlier step whose values exist just when this one's do, if there plainly is one.
pub fn stand_in(step: Step, earlier: [Step]) -> StepId? {
  match step {
    :constant | :source(:in_advance) => timeless
    :source(_) | :whole(_, :month) => none
    :window(of, offsets) if offsets.last == 0 => of
    :window(of, _) | :months_ago(of, _) | :whole(of, _) => if of == timeless { of } else { none }
    :to_date(of, _) => of
    :combine(left, right) if comes_last(left, right, earlier) => left
    :combine(left, right) => if comes_last(right, left, earlier) { right } else { none }
  }
}

// Whether one step's value for a day plainly never exists before another's.
pub fn comes_last(id: StepId, other: StepId, steps: [Step]) -> Bool {
  id == other or other == timeless or match (steps[id], steps[other]) {
    (:window(a, nearer), :window(b, further)) if a == b => further.last <= nearer.last
    (:months_ago(a, nearer), :months_ago(b, further)) if a == b => nearer <= further
    (_, :window(of, offsets)) => of == id and offsets.last <= 0
    (_, :months_ago(of, months)) => of == id and months >= 0
    else => false
  }
}

// Whether `place` has what stands in for a step, or else the step itself. Only a source is ever
// kept apart from its stand-in.
pub spec fn is_at(draft: [Step], place: Int, step: Step) -> Bool {
  if not (0 <= place < draft.size and is_made_before(step, draft.size)) { return false }
  id = stand_in(step, draft) else return draft[place] == step
  id == place or (step is :source(_) and draft[place] == step)
}

// Whether a step's place follows from its ingredients' places.
pub spec fn is_placed(places: [StepId], draft: [Step], step: Step, id: Int) -> Bool {
  0 <= id < places.size
    and is_made_before(step, id)
    and is_at(draft, places[id], moved(step, places))
}

// Of two shifts of one value, the one that comes last reads the newer day.
pub proof fn last_reads_newer(steps: [Step], id: StepId, other: StepId, day: Int) {
  require 0 <= id < steps.size and 0 <= other < steps.size and other != timeless
  require comes_last(id, other, steps)
  claim if steps[other] is :window(of, _) | :months_ago(of, _) {
    (of == id and last_read(steps[other], day) <= day)
      or (is_made_from(steps[id], of) and last_read(steps[other], day) <= last_read(steps[id], day))
  }

  if steps[other] is :months_ago(_, further) {
    month = calendar.month_with(day)
    calendar.months_are_in_order(month - further, month)
    if steps[id] is :months_ago(_, nearer) {
      calendar.months_are_in_order(month - further, month - nearer)
    }
  }
}
