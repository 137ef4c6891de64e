part of blame

// Whether a step has its value for `day`, given what's known of its ingredient.
spec fn can_be_derived(step: Step, ingredient: Known, day: Int, today: Int) -> Bool {
  own_wait_is_over(step, day, today) and includes(ingredient, last_read(step, day))
}

// Whether `known` marks the edge of the days that a step can be derived for.
spec fn follows(known: Known, step: Step, ingredient: Known, today: Int) -> Bool {
  opaque

  match known {
    :through(newest) => can_be_derived(step, ingredient, newest, today)
      and not can_be_derived(step, ingredient, newest + 1, today)
    :every_day =>
      ingredient is :every_day and step is not :source(:periodic(_, _, _)) | :whole(_, :month)
  }
}

proof fn edge_decides(known: Known, step: Step, ingredient: Known, day: Int, today: Int) {
  require follows(known, step, ingredient, today)
  claim includes(known, day) == can_be_derived(step, ingredient, day, today)

  if known is :through(newest) {
    older_needs_less(step, day, newest, today)
    older_needs_less(step, newest + 1, day, today)
  }
}

spec fn Blame.has(self, id: Int) -> Bool {
  0 <= id < @known.size and @slowest.size == @known.size and @without_slowest.size == @known.size
}

// Whether the answers for the steps before `id` are unchanged.
spec fn Blame.keeps(self, before: Blame, id: Int) -> Bool {
  @has(id) and before.has(id) and @known.size == before.known.size and every done in 0..id {
    @known[done] == before.known[done]
      and @slowest[done] == before.slowest[done]
      and @without_slowest[done] == before.without_slowest[done]
  }
}

// Whether a step's answers follow from those of its ingredients.
spec fn Blame.is_worked_out(self, id: Int, step: Step, today: Int) -> Bool {
  @has(id) and is_made_before(step, id) and match step {
    :constant | :source(_) => follows(@known[id], step, :every_day, today)
      and @slowest[id] == id
      and @without_slowest[id] is :every_day
    :window(of, _) | :months_ago(of, _) | :whole(of, _) | :to_date(of, _) => follows(
      @known[id],
      step,
      @known[of],
      today,
    )
      and @slowest[id] == @slowest[of]
      and follows(@without_slowest[id], step, @without_slowest[of], today)
    :combine(left, right) => {
      slower = if is_behind(@known[left], @known[right]) { left } else { right }
      (a, b) = (@known_without(left, @slowest[id]), @known_without(right, @slowest[id]))
      @known[id] == @known[slower]
        and @slowest[id] == @slowest[slower]
        and @without_slowest[id] == if is_behind(a, b) { a } else { b }
    }
  }
}

spec fn Blame.is_done_before(self, next: Int, steps: [Step], today: Int) -> Bool {
  next <= steps.size
    and @known.size == steps.size
    and @slowest.size == steps.size
    and @without_slowest.size == steps.size
    and every id in 0..next { @is_worked_out(id, steps[id], today) }
}

proof fn blame_is_exact(blame: Blame, steps: [Step], source: Int, id: Int, day: Int, today: Int) {
  require blame.is_done_before(steps.size, steps, today)
  require 0 <= id < steps.size
  require 0 <= source < steps.size and steps[source] is :source(_)
  decreases id

  spec is_there = exists_without(steps, source, id, day, today)
  claim includes(blame.known_without(id, source), day) == is_there
  claim if includes(blame.known[id], day) { is_there }

  step = steps[id]
  match step {
    :constant | :source(_) => edge_decides(blame.known[id], step, :every_day, day, today)
    :window(of, _) | :months_ago(of, _) | :whole(of, _) | :to_date(of, _) => {
      edge_decides(blame.known[id], step, blame.known[of], day, today)
      edge_decides(blame.without_slowest[id], step, blame.without_slowest[of], day, today)
      blame_is_exact(blame, steps, source, of, last_read(step, day), today)
    }
    :combine(left, right) => {
      blame_is_exact(blame, steps, source, left, day, today)
      blame_is_exact(blame, steps, source, right, day, today)
    }
  }
}

proof fn still_exists(steps: [Step], source: Int, id: Int, day: Int, today: Int, later: Int) {
  require today <= later and exists_without(steps, source, id, day, today)
  decreases max(id, 0)
  claim exists_without(steps, source, id, day, later)

  if id == source { return }
  used = last_read(steps[id], day)
  prove every of in 0..id {
    if is_made_from(steps[id], of) { exists_without(steps, source, of, used, later) }
  } by {
    still_exists(steps, source, of, used, today, later)
  }
}

// One day's blame settles that day, and each later one whose value it already includes.
proof fn blame_decides(blame: Blame, steps: [Step], suspect: Suspect, horizon: Int, today: Day) {
  require blame.is_done_before(steps.size, steps, today)
  require suspect.is_within(steps)

  spec known = blame.known_without(suspect.input, suspect.source)
  claim includes(known, today + horizon) == suspect.is_sole_cause(steps, horizon, today)
  claim every later in today..=Int.max_value() {
    if includes(known, later + horizon) { suspect.is_sole_cause(steps, horizon, later) }
  } by {
    blame_is_exact(blame, steps, suspect.source, suspect.input, later + horizon, today)
    still_exists(steps, suspect.source, suspect.input, later + horizon, today, later)
  }

  blame_is_exact(blame, steps, suspect.source, suspect.input, today + horizon, today)
}

// What `are_sole_causes` keeps true once it has been through the first `done` days.
spec fn holds_so_far(
  is_sole: [Bool],
  steps: [Step],
  suspects: [Suspect],
  horizon: Int,
  days: [Day],
  done: Int,
) -> Bool {
  is_sole.size == suspects.size and done <= days.size and every at, suspect in suspects {
    if is_sole[at] {
      every past in 0..done { suspect.is_sole_cause(steps, horizon, days[past]) }
    } else {
      any today in days { not suspect.is_sole_cause(steps, horizon, today) }
    }
  }
}
