// What setting an offset changes, and what it leaves alone.
part of state

// Whether this sensor has this offset, and all else but the revisions is as in `before`.
pub spec fn State.has_set_offset(
  self,
  zone: Text,
  sensor: Text,
  offset: Offset,
  before: State,
) -> Bool {
  @has_same_data(State { ..before, offsets: @offsets })
    and (every key: SensorKey {
      @offset(key.0, key.1)
        == if key == (zone, sensor) { offset } else { before.offset(key.0, key.1) }
    })
}

// An offset that's set, and later set back to 0, leaves no trace, whatever was posted in between.
// `same_inputs_give_same_answer` then gives each window the answer that it has in `never_set`.
pub proof fn an_offset_can_be_undone(
  start: State,
  set: State,
  posted: State,
  undone: State,
  never_set: State,
  zone: Text,
  sensor: Text,
  offset: Offset,
  arrivals: [Arrival],
) {
  require start.offset(zone, sensor) == 0
  require set.has_set_offset(zone, sensor, offset, start)
  require posted.has_received(arrivals, set), posted.has_same_setup(set)
  require undone.has_set_offset(zone, sensor, 0, posted)
  require never_set.has_received(arrivals, start), never_set.has_same_setup(start)

  claim every window: Window { undone.agrees_on(never_set, window) }
}
