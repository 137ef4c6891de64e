part of step

// An older value of a step reads no later day than a newer one, and waits no longer.
pub proof fn older_needs_less(step: Step, older: Int, newer: Int, today: Int) {
  claim if older <= newer { last_read(step, older) <= last_read(step, newer) }
  claim if older <= newer and own_wait_is_over(step, newer, today) {
    own_wait_is_over(step, older, today)
  }

  if older > newer { return }
  calendar.edges_are_in_order(older, newer)
  calendar.months_are_in_order(month_with(newer), month_with(older))
  if step is :months_ago(_, months) {
    calendar.months_are_in_order(month_with(older) - months, month_with(newer) - months)
  }
}

// Adding steps doesn't change what the earlier ones depend on.
pub proof fn dependence_lasts(before: [Step], after: [Step], id: Int, ingredient: Int) {
  decreases max(id, 0)

  about before.is_prefix_of(after), depends_on(before, id, ingredient)
  claim if before.is_prefix_of(after) and depends_on(before, id, ingredient) {
    depends_on(after, id, ingredient)
  }

  prove every of in 0..id {
    if before.is_prefix_of(after) and depends_on(before, of, ingredient) {
      depends_on(after, of, ingredient)
    }
  } by {
    dependence_lasts(before, after, of, ingredient)
  }
}

// Whether each step that's used, from `first` on, has its ingredients used too.
pub spec fn has_ingredients(is_used: [Bool], steps: [Step], first: Int) -> Bool {
  is_used.size == steps.size and every id in max(first, 0)..steps.size {
    every of in 0..id {
      if is_used[id] and is_made_from(steps[id], of) { is_used[of] }
    }
  }
}

proof fn has_deep_ingredients(is_used: [Bool], steps: [Step], id: Int, ingredient: Int) {
  require has_ingredients(is_used, steps, 0) and depends_on(steps, id, ingredient) and is_used[id]
  decreases max(id, 0)
  claim is_used[ingredient]

  prove every of in 0..id {
    if is_made_from(steps[id], of) and depends_on(steps, of, ingredient) { is_used[ingredient] }
  } by {
    has_deep_ingredients(is_used, steps, of, ingredient)
  }
}

proof fn depends_through(steps: [Step], id: Int, middle: Int, ingredient: Int) {
  require depends_on(steps, id, middle) and depends_on(steps, middle, ingredient)
  decreases max(id, 0)
  claim depends_on(steps, id, ingredient)

  prove every of in 0..id {
    if depends_on(steps, of, middle) { depends_on(steps, of, ingredient) }
  } by {
    depends_through(steps, of, middle, ingredient)
  }
}
