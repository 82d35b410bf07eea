// The stored data, and the rules that every change to it follows.
import server/saved_state { Tx }
import server/store
import ./series { Humidity, Name, Pair, Time }
import ./tuning { Tuning }

// A reading's zone, time and sensor. One zone's readings in a window are next to each other.
pub type ReadingKey = (Text, Moment, Text)

// A row that only says that its key's two zones are neighbors.
data Border {}

pub type State {
  readings: store.Table<ReadingKey, Humidity, store.OnDisk> = store.Table(),
  neighbors: store.Table<(Text, Text), Border> = store.Table(),  // by `border_key`
  pub readonly tuning: Tuning = Tuning {},
}

pub State is store.Tables

pub const database = saved_state.Database<State>.new()

// Saves a reading, in place of any that this sensor sent for the same time. Returns false if it was
// already saved, as it is when a sensor sends a batch again.
pub fn State.record(edit self, zone: Name, sensor: Name, at: Time, humidity: Humidity) -> Bool {
  key: ReadingKey = (zone, at, sensor)
  if @readings.get(key) == humidity { return false }
  @readings.put(key, humidity)
  true
}

// A zone's readings from `from` until just before `to`, in the order of their times.
pub fn State.series(
  self,
  zone: Str,
  from: Moment,
  to: Moment,
) -> store.Iter<ReadingKey, Humidity, store.OnDisk> {
  claim not result.has_started

  @readings.all().under(zone).from((zone, from)).before((zone, to))
}

// The key is the same whichever zone is named first.
fn border_key(pair: Pair) -> (Text, Text) {
  if pair.first < pair.second { (pair.first, pair.second) } else { (pair.second, pair.first) }
}

// Each pair of neighbors once, in the order of their names.
pub fn State.pairs(self) -> List<Pair> {
  @neighbors.all().keys().map(((first, second)) => Pair { first, second })
}

pub fn State.are_neighbors(self, pair: Pair) -> Bool { @neighbors.has(border_key(pair)) }

pub fn State.add_neighbors(edit self, pair: Pair) {
  if @are_neighbors(pair) { return }
  @neighbors.insert(border_key(pair), Border {})
}

// Returns false if they weren't neighbors.
pub fn State.remove_neighbors(edit self, pair: Pair) -> Bool {
  if not @are_neighbors(pair) { return false }
  @neighbors.remove(border_key(pair))
  true
}

pub fn State.retune(edit self, tuning: Tuning) { @tuning = tuning }

pub State is saved_state.Stored {
  fn rules(before: State, after: State, edit tx: Tx) {
    // A new table won't compile until it's listed here. Give it a rule, or write `name: _`.
    State { readings, neighbors, tuning: _ } = after

    none_removed = readings.all_changes(before.readings, (_, _, saved) => saved is not none)
    kept_readings = tx.keeps_rule("a reading is never removed", none_removed)
    proved require kept_readings

    in_order = neighbors.all_changes(before.neighbors, ((first, second), _, border) => {
      border is none or first < second
    })

    tx.guard_rule("a pair is two different zones, in the order of their names", in_order)

    // Each pair adds to the work of every window's answer.
    tx.guard_rule(
      "there are at most 1,000 pairs",
      neighbors.size() <= 1_000,
      message: "There can be at most 1,000 pairs of neighbors.",
    )
  }
}
