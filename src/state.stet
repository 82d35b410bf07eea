// The stored data, and the rules that every change to it follows.
//
// Each window has a revision, which is how a kept answer is known to be out of date. Whatever could
// change a window's answer gives it a revision that's higher than any before, in the same change.
part proofs/arrivals, proofs/ignored, proofs/offsets, proofs/revisions

import server/saved_state { Tx }
import server/store
import ./clocks { corrected, Offset, Span }
import ./sensors { Counting, Sensors }
import ./series { Humidity, Name, Pair, Reading, ReadingTime, Time }
import ./tuning { Tuning }
import ./windows { Window }

// A reading's zone, time as it was sent, and sensor. A zone's readings are in the order of those
// times, whatever their offsets.
pub type ReadingKey = (Text, Moment, Text)

// A row that only says that its key's two zones are neighbors.
data Border {}

// A sensor's zone and name.
pub type SensorKey = (Text, Text)

// A sensor whose offset is 0 has no row.
pub type SavedOffset = Offset where it != 0

// A row that only says that its key's sensor is ignored.
data Ignored {}

pub type State {
  readings: store.Table<ReadingKey, Humidity, store.OnDisk> = store.Table(),
  neighbors: store.Table<(Text, Text), Border> = store.Table(),  // by `border_key`
  offsets: store.Table<SensorKey, SavedOffset> = store.Table(),
  ignored: store.Table<SensorKey, Ignored> = store.Table(),
  pub readonly tuning: Tuning = Tuning {},
  pub readonly last_revision: Int = 0,
  // The revision of the last change to the map, the settings, an offset or which sensors are
  // ignored. It's every window's.
  pub readonly setup_revision: Int = 0,
  // The revision of the last change to a window's readings, by the window's start.
  window_revisions: store.Table<Moment, Int, store.OnDisk, RevisionIndexes> = store.Table(),
}

pub State is store.Tables

data RevisionIndexes { revision: store.Index<Int> }

RevisionIndexes is store.Indexes<Moment, Int> {
  fn add_keys(edit self, _start: Moment, revision: Int) { @revision.add_unique(revision) }
}

pub const database = saved_state.Database<State>.new()

// Whether the two states are the same in all but their revisions. To say that a change only touched
// one table, pass `State { ..before, table: @table }`, which covers any table that's added later.
spec fn State.has_same_data(self, other: State) -> Bool {
  identical(self, State {
    ..other,
    last_revision: @last_revision,
    setup_revision: @setup_revision,
    window_revisions: @window_revisions,
  })
}

pub spec fn State.revision(self, window: Window) -> Int {
  max(@setup_revision, @window_revisions.row(window.start) else 0)
}

pub fn State.revision_of(self, window: Window) -> Int {
  claim result == @revision(window)

  max(@setup_revision, @window_revisions.get(window.start) else 0)
}

// The windows whose readings have changed since a revision, each with its own, lowest first.
pub fn State.windows_revised_after(self, after: Int, limit: Int) -> List<(Window, Int)> {
  require after >= @setup_revision  // An earlier window may have had another length.

  length = Duration.from_seconds(@tuning.grid().window_seconds())
  rows = @window_revisions.all_by(it => it.revision).after(after).limit(limit).to_list()
  rows.map(((start, revision)) => (Window { start, end: start + length }, revision))
}

fn State.revise_every_window(edit self) {
  @last_revision += 1
  @setup_revision = @last_revision
}

// Saves each reading, in place of any that this sensor sent for the same time. Returns how many
// changed anything, which is none of them when a sensor sends a batch again.
pub fn State.record(edit self, zone: Name, sensor: Name, batch: [Reading]) -> Int {
  claim @only_adds_readings_to(old self)
  claim @revises_only_what_differs(old self)
  claim @has_received(arrivals_of(zone, sensor, batch), old self)

  // A reading is there afterward, just as it was sent, unless a later one in the batch corrects it.
  claim every i, reading in batch {
    @readings.row((zone, reading.at, sensor)) == reading.humidity
      or any later in i + 1..batch.size { batch[later].at == reading.at }
  }

  values = last_values(zone, sensor, batch)
  offset = @offset_of(zone, sensor)
  var changed = 0
  for key, humidity in values {
    invariant every other: ReadingKey {
      is_done = values.has(other) and not _rest.has(other)
      @readings.row(other)
        == if is_done { values.get(other) } else { (old self).readings.row(other) }
    }

    if @readings.get(key) == humidity { continue }
    @readings.put(key, humidity)
    @last_revision += 1
    @window_revisions.put(@tuning.grid().window_of(corrected(key.1, offset)).start, @last_revision)
    changed += 1
  }

  changed
}

// A batch's last value for each key. One that the batch itself corrects is never saved.
fn last_values(zone: Name, sensor: Name, batch: [Reading]) -> Map<ReadingKey, Humidity> {
  claim every key: ReadingKey {
    result.get(key) == latest(arrivals_of(zone, sensor, batch), key)
  }

  claim every key, _ in result {
    key.0 == zone and ReadingTime.of(key.1) is not none and key.2 == sensor
  }

  claim every i, reading in batch {
    result.get((zone, reading.at, sensor)) == reading.humidity
      or any later in i + 1..batch.size { batch[later].at == reading.at }
  }

  Map.of(batch, reading => ((zone, reading.at, sensor), reading.humidity))
}

// A reading as the server receives it.
pub spec data Arrival { key: ReadingKey, humidity: Humidity }

pub spec fn arrivals_of(zone: Text, sensor: Text, batch: [Reading]) -> [Arrival] {
  batch.map(reading => Arrival { key: (zone, reading.at, sensor), humidity: reading.humidity })
}

spec fn latest(arrivals: [Arrival], key: ReadingKey) -> Humidity? {
  last = try arrivals.last()
  if last.key == key { last.humidity } else { latest(arrivals[..arrivals.size - 1], key) }
}

// Whether the readings are those of `before` with these added, the later in place of the earlier.
pub spec fn State.has_received(self, arrivals: [Arrival], before: State) -> Bool {
  every key: ReadingKey {
    @readings.row(key) == (latest(arrivals, key) else before.readings.row(key))
  }
}

// What `State.rules` needs to know about a batch.
spec fn State.only_adds_readings_to(self, before: State) -> Bool {
  @has_same_data(State { ..before, readings: @readings })
    and @setup_revision == before.setup_revision
    and @uses_only_new_revisions(before)
    and @revises_changed_windows(before)
    and (every key: ReadingKey {
      if before.readings.row(key) is not none { @readings.row(key) is not none }
    })
}

// A zone's readings from `from` until just before `to`, in order, by the times that were sent.
pub fn State.series(
  self,
  zone: Str,
  from: Moment,
  to: Moment,
) -> store.Iter<ReadingKey, Humidity, store.OnDisk> {
  // A longer claim would hide this code from `same_inputs_have_same_readings`, so use a lemma.
  claim not result.has_started

  @readings.all().under(zone).from((zone, from)).before((zone, to))
}

pub type Readings = SpecMap<ReadingKey, Humidity>

// The rows that `series` gives for a span of times. It's only none if that call wouldn't return.
pub spec fn State.readings_in(self, zone: Text, span: Span) -> Readings? {
  @series_if_it_returns(zone, span)?.rows_left()
}

// The prover doesn't know how keys of three parts are ordered, so the range is left to tests.
pub proof fn finds_only_saved_readings(state: State, zone: Text, span: Span, key: ReadingKey) {
  claim if state.readings_in(zone, span) is some(found) and found.get(key) is some(humidity) {
    key.0 == zone and state.readings.row(key) == humidity
  }
}

// A spec function can only rely on a call of code whose result is optional.
fn State.series_if_it_returns(
  self,
  zone: Str,
  span: Span,
) -> store.Iter<ReadingKey, Humidity, store.OnDisk>? {
  @series(zone, span.start, span.end)
}

// The key is the same whichever zone is named first.
fn border_key(pair: Pair) -> (Text, Text) {
  if pair.first < pair.second { (pair.first, pair.second) } else { (pair.second, pair.first) }
}

pub spec fn State.saved_pairs(self) -> [Pair] {
  @neighbors.entries().map(((key, _)) => Pair { first: key.0, second: key.1 })
}

// Each pair of neighbors once, in the order of their names.
pub fn State.pairs(self) -> List<Pair> {
  claim result == @saved_pairs()

  @neighbors.all().keys().map(((first, second)) => Pair { first, second })
}

// Whether the map has this pair, with its zones in this order.
pub spec fn State.lists(self, pair: Pair) -> Bool {
  @neighbors.row((pair.first, pair.second)) is not none
}

pub fn State.are_neighbors(self, pair: Pair) -> Bool { @neighbors.has(border_key(pair)) }

pub fn State.add_neighbors(edit self, pair: Pair) {
  if @are_neighbors(pair) { return }
  @neighbors.insert(border_key(pair), Border {})
  @revise_every_window()
}

// Returns false if they weren't neighbors.
pub fn State.remove_neighbors(edit self, pair: Pair) -> Bool {
  if not @are_neighbors(pair) { return false }
  @neighbors.remove(border_key(pair))
  @revise_every_window()
  true
}

pub fn State.retune(edit self, tuning: Tuning) {
  if tuning == @tuning { return }
  @tuning = tuning
  @revise_every_window()
}

// Each offset that isn't 0, by zone and then sensor.
pub fn State.all_offsets(self) -> List<(SensorKey, SavedOffset)> {
  claim every (key, offset) in result { @offset(key.0, key.1) == offset }
  claim every key: SensorKey {
    @offset(key.0, key.1) == 0 or any row in result { row.0 == key }
  }

  claim every i in 1..result.size { result[i - 1].0 < result[i].0 }

  @offsets.all().to_list()
}

pub spec fn State.offset(self, zone: Text, sensor: Text) -> Offset {
  @offsets.row((zone, sensor)) else 0
}

// When a reading counts as taken.
pub spec fn State.taken_at(self, key: ReadingKey) -> Moment {
  corrected(key.1, @offset(key.0, key.2))
}

fn State.offset_of(self, zone: Str, sensor: Str) -> Offset { @offsets.get((zone, sensor)) else 0 }

pub fn State.set_offset(edit self, zone: Name, sensor: Name, offset: Offset) {
  claim @has_set_offset(zone, sensor, offset, old self)
  claim if offset == (old self).offset(zone, sensor) { identical(self, old self) }

  if offset == @offset_of(zone, sensor) { return }
  if offset == 0 { @offsets.remove((zone, sensor)) } else { @offsets.put((zone, sensor), offset) }
  @revise_every_window()
}

pub spec fn State.ignores(self, zone: Text, sensor: Text) -> Bool {
  @ignored.row((zone, sensor)) is not none
}

// Each sensor that's ignored, by zone and then sensor.
pub fn State.all_ignored(self) -> List<SensorKey> { @ignored.all().keys() }

pub spec fn State.counting(self, zone: Text, sensor: Text) -> Counting {
  if @ignores(zone, sensor) { :ignored } else { :with_offset(@offset(zone, sensor)) }
}

pub fn State.sensors_in(self, zone: Str) -> Sensors {
  claim every sensor: Text { result.counting(sensor) == @counting(zone, sensor) }

  rows = @offsets.all().under(zone).to_list()
  var listed: Map<Text, Counting> =
    Map.of(rows, ((key, offset)) => (key.1, Counting.with_offset(offset)))
  keys = @ignored.all().under(zone).keys()
  for done, key in keys {
    invariant every sensor: Text {
      listed.get(sensor)
        == if keys[..done].has((zone, sensor)) {
          some(Counting.ignored)
        } else {
          @offsets.row((zone, sensor)).map(offset => Counting.with_offset(offset))
        }
    }

    listed[key.1] = :ignored
  }

  Sensors { listed }
}

pub fn State.ignore(edit self, zone: Name, sensor: Name) {
  claim @has_set_ignored(zone, sensor, true, old self)
  claim if (old self).ignores(zone, sensor) { identical(self, old self) }

  if @ignored.has((zone, sensor)) { return }
  @ignored.insert((zone, sensor), Ignored {})
  @revise_every_window()
}

// Returns false if it wasn't ignored.
pub fn State.bring_back(edit self, zone: Name, sensor: Name) -> Bool {
  claim @has_set_ignored(zone, sensor, false, old self)
  claim result == (old self).ignores(zone, sensor)

  if not @ignored.has((zone, sensor)) { return false }
  @ignored.remove((zone, sensor))
  @revise_every_window()
  true
}

pub State is saved_state.Stored {
  fn rules(before: State, after: State, edit tx: Tx) {
    // A new table won't compile until it's listed here. Give it a rule, or write `name: _`.
    State {
      readings,
      neighbors,
      offsets,
      ignored,
      tuning,
      last_revision,
      setup_revision,
      window_revisions,
    } = after

    none_removed = readings.all_changes(before.readings, (_, _, saved) => saved is not none)
    kept_readings = tx.keeps_rule("a reading is never removed", none_removed)
    proved require kept_readings

    windows_revised = readings.all_changes(before.readings, ((zone, at, sensor), _, _) => {
      time = Time.of(corrected(at, after.offset_of(zone, sensor))) else return false
      window_revisions.get(tuning.grid().window_of(time).start) is some(revision)
        and revision > before.last_revision
    })

    kept_windows = tx.keeps_rule("a new reading gives its window a new revision", windows_revised)
    proved require kept_windows

    has_same_offsets = offsets.all_changes(before.offsets, (_, _, _) => false)
    ignores_the_same = ignored.all_changes(before.ignored, (_, _, _) => false)
    is_same_setup = tuning == before.tuning
      and neighbors.all_changes(before.neighbors, (_, _, _) => false)
      and has_same_offsets
      and ignores_the_same
    setup_revised = before.last_revision < setup_revision <= last_revision
      or (is_same_setup and setup_revision == before.setup_revision)
    kept_setup = tx.keeps_rule(
      "a new map, setting, offset or ignored sensor gives every window a new revision",
      setup_revised,
    )
    proved require kept_setup

    readings_left_alone = (has_same_offsets and ignores_the_same)
      or readings.all_changes(before.readings, (_, _, _) => false)
    kept_as_sent =
      tx.keeps_rule("a new offset or ignored sensor changes no reading", readings_left_alone)
    proved require kept_as_sent

    only_new = window_revisions.all_changes(before.window_revisions, (_, _, saved) => {
      saved is some(revision) and before.last_revision < revision <= last_revision
    })

    kept_rising = tx.keeps_rule(
      "a revision is never used again",
      only_new and before.last_revision <= last_revision,
    )
    proved require kept_rising

    // This is what those rules are for. See proofs/revisions.stet.
    if not tx.skips_proof {
      proved require after.follows(before)
      proved require after.revises_only_what_differs(before)
    }

    in_order = neighbors.all_changes(before.neighbors, ((first, second), _, border) => {
      border is none or first < second
    })

    tx.guard_rule("a pair is two different zones, in the order of their names", in_order)

    // Each pair adds to the work of every window's answer.
    tx.guard_rule(
      "there are at most 1,000 pairs",
      neighbors.size() <= 1_000,
      message: "There can be at most 1,000 pairs of neighbors.",
    )

    tx.guard_rule(
      "there are at most 1,000 offsets",
      offsets.size() <= 1_000,
      message: "There can be at most 1,000 sensors whose offset isn't 0.",
    )

    tx.guard_rule(
      "there are at most 1,000 ignored sensors",
      ignored.size() <= 1_000,
      message: "There can be at most 1,000 ignored sensors.",
    )
  }
}
