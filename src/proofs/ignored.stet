// What ignoring a sensor changes, and what it leaves alone.
part of state

// Whether this sensor is ignored or not, as given, and all else that an answer depends on is as in
// `before`.
pub spec fn State.has_set_ignored(
  self,
  zone: Text,
  sensor: Text,
  is_ignored: Bool,
  before: State,
) -> Bool {
  @has_same_readings(before)
    and @has_same_offsets(before)
    and @tuning == before.tuning
    and identical(@neighbors, before.neighbors)
    and (every key: SensorKey {
      @ignores(key.0, key.1)
        == if key == (zone, sensor) { is_ignored } else { before.ignores(key.0, key.1) }
    })
}
