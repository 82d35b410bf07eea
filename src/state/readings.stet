// Saving a batch of readings, and finding a zone's series.
part of state

// Saves each reading, in place of any that this sensor sent for the same time. Returns how many
// changed anything, which is none of them when a sensor sends a batch again.
pub fn State.record(edit self, zone: Name, sensor: Name, batch: [Reading]) -> Int {
  claim @only_adds_readings_to(old self)
  claim @revises_only_what_differs(old self)
  claim @has_received(arrivals_of(zone, sensor, batch), old self)

  // A reading is there afterward, just as it was sent, unless a later one in the batch corrects it.
  claim every i, reading in batch {
    @readings.row((zone, reading.at, sensor)) == reading.humidity
      or any later in i + 1..batch.size { batch[later].at == reading.at }
  }

  values = last_values(zone, sensor, batch)
  offset = @offset_of(zone, sensor)
  var changed = 0
  for key, humidity in values {
    invariant every other: ReadingKey {
      is_done = values.has(other) and not _rest.has(other)
      @readings.row(other)
        == if is_done { values.get(other) } else { (old self).readings.row(other) }
    }

    if @readings.get(key) == humidity { continue }
    @readings.put(key, humidity)
    @last_revision += 1
    @window_revisions.put(@tuning.grid().window_of(corrected(key.1, offset)).start, @last_revision)
    changed += 1
  }

  changed
}

// A batch's last value for each key. One that the batch itself corrects is never saved.
fn last_values(zone: Name, sensor: Name, batch: [Reading]) -> Map<ReadingKey, Humidity> {
  claim every key: ReadingKey {
    result.get(key) == latest(arrivals_of(zone, sensor, batch), key)
  }

  claim every key, _ in result {
    key.0 == zone and ReadingTime.of(key.1) is not none and key.2 == sensor
  }

  claim every i, reading in batch {
    result.get((zone, reading.at, sensor)) == reading.humidity
      or any later in i + 1..batch.size { batch[later].at == reading.at }
  }

  Map.of(batch, reading => ((zone, reading.at, sensor), reading.humidity))
}

// A reading as the server receives it.
pub spec data Arrival { key: ReadingKey, humidity: Humidity }

pub spec fn arrivals_of(zone: Text, sensor: Text, batch: [Reading]) -> [Arrival] {
  batch.map(reading => Arrival { key: (zone, reading.at, sensor), humidity: reading.humidity })
}

spec fn latest(arrivals: [Arrival], key: ReadingKey) -> Humidity? {
  last = try arrivals.last()
  if last.key == key { last.humidity } else { latest(arrivals[..arrivals.size - 1], key) }
}

// Whether the readings are those of `before` with these added, the later in place of the earlier.
pub spec fn State.has_received(self, arrivals: [Arrival], before: State) -> Bool {
  every key: ReadingKey {
    @readings.row(key) == (latest(arrivals, key) else before.readings.row(key))
  }
}

// What `State.rules` needs to know about a batch.
spec fn State.only_adds_readings_to(self, before: State) -> Bool {
  @has_same_data(State { ..before, readings: @readings })
    and @setup_revision == before.setup_revision
    and @uses_only_new_revisions(before)
    and @revises_changed_windows(before)
    and (every key: ReadingKey {
      if before.readings.row(key) is not none { @readings.row(key) is not none }
    })
}

// A zone's readings from `from` until just before `to`, in order, by the times that were sent.
pub fn State.series(
  self,
  zone: Str,
  from: Moment,
  to: Moment,
) -> store.Iter<ReadingKey, Humidity, store.OnDisk> {
  // A longer claim would hide this code from `same_inputs_have_same_readings`, so use a lemma.
  claim not result.has_started

  @readings.all().under(zone).from((zone, from)).before((zone, to))
}

pub type Readings = SpecMap<ReadingKey, Humidity>

// The rows that `series` gives for a span of times. It's only none if that call wouldn't return.
pub spec fn State.readings_in(self, zone: Text, span: Span) -> Readings? {
  @series_if_it_returns(zone, span)?.rows_left()
}

// The prover doesn't know how keys of three parts are ordered, so the range is left to tests.
pub proof fn finds_only_saved_readings(state: State, zone: Text, span: Span, key: ReadingKey) {
  claim if state.readings_in(zone, span) is some(found) and found.get(key) is some(humidity) {
    key.0 == zone and state.readings.row(key) == humidity
  }
}

// A spec function can only rely on a call of code whose result is optional.
fn State.series_if_it_returns(
  self,
  zone: Str,
  span: Span,
) -> store.Iter<ReadingKey, Humidity, store.OnDisk>? {
  @series(zone, span.start, span.end)
}
