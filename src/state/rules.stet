// The rules that every change to the stored data follows.
part of state

pub State is saved_state.Stored {
  fn rules(before: State, after: State, edit tx: Tx) {
    // A new table won't compile until it's listed here. Give it a rule, or write `name: _`.
    State {
      readings,
      neighbors,
      offsets,
      ignored,
      tuning,
      last_revision,
      setup_revision,
      window_revisions,
    } = after

    none_removed = readings.all_changes(before.readings, (_, _, saved) => saved is not none)
    kept_readings = tx.keeps_rule("a reading is never removed", none_removed)
    proved require kept_readings

    windows_revised = readings.all_changes(before.readings, ((zone, at, sensor), _, _) => {
      time = Time.of(corrected(at, after.offset_of(zone, sensor))) else return false
      window_revisions.get(tuning.grid().window_of(time).start) is some(revision)
        and revision > before.last_revision
    })

    kept_windows = tx.keeps_rule("a new reading gives its window a new revision", windows_revised)
    proved require kept_windows

    has_same_offsets = offsets.all_changes(before.offsets, (_, _, _) => false)
    ignores_the_same = ignored.all_changes(before.ignored, (_, _, _) => false)
    is_same_setup = tuning == before.tuning
      and neighbors.all_changes(before.neighbors, (_, _, _) => false)
      and has_same_offsets
      and ignores_the_same
    setup_revised = before.last_revision < setup_revision <= last_revision
      or (is_same_setup and setup_revision == before.setup_revision)
    kept_setup = tx.keeps_rule(
      "a new map, setting, offset or ignored sensor gives every window a new revision",
      setup_revised,
    )
    proved require kept_setup

    readings_left_alone = (has_same_offsets and ignores_the_same)
      or readings.all_changes(before.readings, (_, _, _) => false)
    kept_as_sent =
      tx.keeps_rule("a new offset or ignored sensor changes no reading", readings_left_alone)
    proved require kept_as_sent

    only_new = window_revisions.all_changes(before.window_revisions, (_, _, saved) => {
      saved is some(revision) and before.last_revision < revision <= last_revision
    })

    kept_rising = tx.keeps_rule(
      "a revision is never used again",
      only_new and before.last_revision <= last_revision,
    )
    proved require kept_rising

    // This is what those rules are for. See proofs/revisions.stet.
    if not tx.skips_proof {
      proved require after.follows(before)
      proved require after.revises_only_what_differs(before)
    }

    in_order = neighbors.all_changes(before.neighbors, ((first, second), _, border) => {
      border is none or first < second
    })

    tx.guard_rule("a pair is two different zones, in the order of their names", in_order)

    // Each pair adds to the work of every window's answer.
    tx.guard_rule(
      "there are at most 1,000 pairs",
      neighbors.size() <= 1_000,
      message: "There can be at most 1,000 pairs of neighbors.",
    )

    tx.guard_rule(
      "there are at most 1,000 offsets",
      offsets.size() <= 1_000,
      message: "There can be at most 1,000 sensors whose offset isn't 0.",
    )

    tx.guard_rule(
      "there are at most 1,000 ignored sensors",
      ignored.size() <= 1_000,
      message: "There can be at most 1,000 ignored sensors.",
    )
  }
}
