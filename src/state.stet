// The stored data. The folder state/ has what reads and changes it, and the rules for every change.
part state/map_and_settings, state/readings, state/revisions, state/rules, state/sensors
part proofs/arrivals, proofs/ignored, proofs/offsets, proofs/revisions

import server/saved_state { Tx }
import server/store
import ./clocks { corrected, Offset, Span }
import ./sensors { Counting, Sensors }
import ./series { Humidity, Name, Pair, Reading, ReadingTime, Time }
import ./tuning { Tuning }
import ./windows { Window }

// A reading's zone, time as it was sent, and sensor. A zone's readings are in the order of those
// times, whatever their offsets.
pub type ReadingKey = (Text, Moment, Text)

// A row that only says that its key's two zones are neighbors.
data Border {}

// A sensor's zone and name.
pub type SensorKey = (Text, Text)

// A sensor whose offset is 0 has no row.
pub type SavedOffset = Offset where it != 0

// A row that only says that its key's sensor is ignored.
data Ignored {}

pub type State {
  readings: store.Table<ReadingKey, Humidity, store.OnDisk> = store.Table(),
  neighbors: store.Table<(Text, Text), Border> = store.Table(),  // by `border_key`
  offsets: store.Table<SensorKey, SavedOffset> = store.Table(),
  ignored: store.Table<SensorKey, Ignored> = store.Table(),
  pub readonly tuning: Tuning = Tuning {},
  pub readonly last_revision: Int = 0,
  // The revision of the last change to the map, the settings, an offset or which sensors are
  // ignored. It's every window's.
  pub readonly setup_revision: Int = 0,
  // The revision of the last change to a window's readings, by the window's start.
  window_revisions: store.Table<Moment, Int, store.OnDisk, RevisionIndexes> = store.Table(),
}

pub State is store.Tables

data RevisionIndexes { revision: store.Index<Int> }

RevisionIndexes is store.Indexes<Moment, Int> {
  fn add_keys(edit self, _start: Moment, revision: Int) { @revision.add_unique(revision) }
}

pub const database = saved_state.Database<State>.new()

// Whether the two states are the same in all but their revisions. To say that a change only touched
// one table, pass `State { ..before, table: @table }`, which covers any table that's added later.
spec fn State.has_same_data(self, other: State) -> Bool {
  identical(self, State {
    ..other,
    last_revision: @last_revision,
    setup_revision: @setup_revision,
    window_revisions: @window_revisions,
  })
}
