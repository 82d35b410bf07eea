// The stored data, and the rules that every change to it follows.
import server/saved_state { Tx }
import server/store
import ./series { Humidity, Name, Time }

// A reading's zone, time and sensor. One zone's readings in a window are next to each other.
pub type ReadingKey = (Text, Moment, Text)

pub type State {
  pub readonly readings: store.Table<ReadingKey, Humidity, store.OnDisk> = store.Table(),
}

pub State is store.Tables

pub const database = saved_state.Database<State>.new()

// Saves a reading, in place of any that this sensor sent for the same time. Returns false if it was
// already saved, as it is when a sensor sends a batch again.
pub fn State.record(edit self, zone: Name, sensor: Name, at: Time, humidity: Humidity) -> Bool {
  key: ReadingKey = (zone, at, sensor)
  if @readings.get(key) == humidity { return false }
  @readings.put(key, humidity)
  true
}

pub State is saved_state.Stored {
  fn rules(before: State, after: State, edit tx: Tx) {
    // A new table won't compile until it's listed here. Give it a rule, or write `name: _`.
    State { readings } = after

    none_removed = readings.all_changes(before.readings, (_, _, saved) => saved is not none)
    kept_readings = tx.keeps_rule("a reading is never removed", none_removed)
    proved require kept_readings
  }
}
