// What ignoring a sensor changes, and what it leaves alone.
part of state

// Whether this sensor is ignored or not, as given, and all else but the revisions is as in
// `before`.
pub spec fn State.has_set_ignored(
  self,
  zone: Text,
  sensor: Text,
  is_ignored: Bool,
  before: State,
) -> Bool {
  @has_same_data(State { ..before, ignored: @ignored })
    and (every key: SensorKey {
      @ignores(key.0, key.1)
        == if key == (zone, sensor) { is_ignored } else { before.ignores(key.0, key.1) }
    })
}

// Whether both states have the same settings and ignore the same sensors, and every other sensor
// has the same readings and offset in both.
pub spec fn State.differs_only_in_ignored_sensors(self, other: State) -> Bool {
  @tuning == other.tuning
    and (every zone: Text { @agrees_on_sensors(other, zone) })
    and (every key: ReadingKey {
      @ignores(key.0, key.2) or @readings.row(key) == other.readings.row(key)
    })
}

// A sensor that's ignored, and later brought back, leaves no trace, whatever was posted in between.
// `same_inputs_give_same_answer` then gives each window the answer that it has in `never_ignored`.
pub proof fn ignoring_can_be_undone(
  start: State,
  ignored: State,
  posted: State,
  undone: State,
  never_ignored: State,
  zone: Text,
  sensor: Text,
  arrivals: [Arrival],
) {
  require not start.ignores(zone, sensor)
  require ignored.has_set_ignored(zone, sensor, true, start)
  require posted.has_received(arrivals, ignored), posted.has_same_setup(ignored)
  require undone.has_set_ignored(zone, sensor, false, posted)
  require never_ignored.has_received(arrivals, start), never_ignored.has_same_setup(start)

  claim every window: Window { undone.agrees_on(never_ignored, window) }
}
