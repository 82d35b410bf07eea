// The rules that every change to the stored data follows.
part of state

pub State is saved_state.Stored {
  fn rules(before: State, after: State, edit tx: Tx) {
    never_remove_a_reading(before, after, edit tx)
    revise_windows_for_readings(before, after, edit tx)
    revise_every_window_for_setup(before, after, edit tx)
    keep_readings_as_sent(before, after, edit tx)
    never_reuse_a_revision(before, after, edit tx)

    // This is what those rules are for. See proofs/revisions.stet.
    if not tx.skips_proof {
      proved require after.follows(before)
      proved require after.revises_only_what_differs(before)
    }

    keep_pairs_in_order(before, after, edit tx)
    keep_within_limits(after, edit tx)
  }
}

inline fn never_remove_a_reading(before: State, after: State, edit tx: Tx) {
  none_removed = after.readings.all_changes(before.readings, (_, _, saved) => saved is not none)
  kept = tx.keeps_rule("a reading is never removed", none_removed)
  proved require kept
}

inline fn revise_windows_for_readings(before: State, after: State, edit tx: Tx) {
  windows_revised = after.readings.all_changes(before.readings, ((zone, at, sensor), _, _) => {
    time = Time.of(corrected(at, after.offset_of(zone, sensor))) else return false
    after.window_revisions.get(after.tuning.grid().window_of(time).start) is some(revision)
      and revision > before.last_revision
  })

  kept = tx.keeps_rule("a new reading gives its window a new revision", windows_revised)
  proved require kept
}

inline fn revise_every_window_for_setup(before: State, after: State, edit tx: Tx) {
  // A new table won't compile until it's listed here. Give it a rule, or write `name: _`.
  State {
    tuning,
    neighbors,
    offsets,
    ignored,
    last_revision,
    setup_revision,
    readings: _,
    window_revisions: _,
  } = after

  is_same_setup = tuning == before.tuning
    and neighbors.all_changes(before.neighbors, (_, _, _) => false)
    and offsets.all_changes(before.offsets, (_, _, _) => false)
    and ignored.all_changes(before.ignored, (_, _, _) => false)
  setup_revised = before.last_revision < setup_revision <= last_revision
    or (is_same_setup and setup_revision == before.setup_revision)
  kept = tx.keeps_rule(
    "a new map, setting, offset or ignored sensor gives every window a new revision",
    setup_revised,
  )
  proved require kept
}

inline fn keep_readings_as_sent(before: State, after: State, edit tx: Tx) {
  has_same_sensors = after.offsets.all_changes(before.offsets, (_, _, _) => false)
    and after.ignored.all_changes(before.ignored, (_, _, _) => false)
  left_alone = has_same_sensors or after.readings.all_changes(before.readings, (_, _, _) => false)
  kept = tx.keeps_rule("a new offset or ignored sensor changes no reading", left_alone)
  proved require kept
}

inline fn never_reuse_a_revision(before: State, after: State, edit tx: Tx) {
  only_new = after.window_revisions.all_changes(before.window_revisions, (_, _, saved) => {
    saved is some(revision) and before.last_revision < revision <= after.last_revision
  })

  kept = tx.keeps_rule(
    "a revision is never used again",
    only_new and before.last_revision <= after.last_revision,
  )
  proved require kept
}

fn keep_pairs_in_order(before: State, after: State, edit tx: Tx) {
  in_order = after.neighbors.all_changes(before.neighbors, ((first, second), _, border) => {
    border is none or first < second
  })

  tx.guard_rule("a pair is two different zones, in the order of their names", in_order)
}

fn keep_within_limits(after: State, edit tx: Tx) {
  // Each pair adds to the work of every window's answer.
  tx.guard_rule(
    "there are at most 1,000 pairs",
    after.neighbors.size() <= 1_000,
    message: "There can be at most 1,000 pairs of neighbors.",
  )

  tx.guard_rule(
    "there are at most 1,000 offsets",
    after.offsets.size() <= 1_000,
    message: "There can be at most 1,000 sensors whose offset isn't 0.",
  )

  tx.guard_rule(
    "there are at most 1,000 ignored sensors",
    after.ignored.size() <= 1_000,
    message: "There can be at most 1,000 ignored sensors.",
  )
}
