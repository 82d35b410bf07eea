// Each sensor's offset, whether it's ignored, and so how it counts.
part of state

// Each offset that isn't 0, by zone and then sensor.
pub fn State.all_offsets(self) -> List<(SensorKey, SavedOffset)> {
  claim every (key, offset) in result { @offset(key.0, key.1) == offset }
  claim every key: SensorKey {
    @offset(key.0, key.1) == 0 or any row in result { row.0 == key }
  }

  claim every i in 1..result.size { result[i - 1].0 < result[i].0 }

  @offsets.all().to_list()
}

pub spec fn State.offset(self, zone: Text, sensor: Text) -> Offset {
  @offsets.row((zone, sensor)) else 0
}

// When a reading counts as taken.
pub spec fn State.taken_at(self, key: ReadingKey) -> Moment {
  corrected(key.1, @offset(key.0, key.2))
}

fn State.offset_of(self, zone: Str, sensor: Str) -> Offset { @offsets.get((zone, sensor)) else 0 }

pub fn State.set_offset(edit self, zone: Name, sensor: Name, offset: Offset) {
  claim @has_set_offset(zone, sensor, offset, old self)
  claim if offset == (old self).offset(zone, sensor) { identical(self, old self) }

  if offset == @offset_of(zone, sensor) { return }
  if offset == 0 { @offsets.remove((zone, sensor)) } else { @offsets.put((zone, sensor), offset) }
  @revise_every_window()
}

pub spec fn State.ignores(self, zone: Text, sensor: Text) -> Bool {
  @ignored.row((zone, sensor)) is not none
}

// Each sensor that's ignored, by zone and then sensor.
pub fn State.all_ignored(self) -> List<SensorKey> { @ignored.all().keys() }

pub fn State.ignore(edit self, zone: Name, sensor: Name) {
  claim @has_set_ignored(zone, sensor, true, old self)
  claim if (old self).ignores(zone, sensor) { identical(self, old self) }

  if @ignored.has((zone, sensor)) { return }
  @ignored.insert((zone, sensor), Ignored {})
  @revise_every_window()
}

// Returns false if it wasn't ignored.
pub fn State.bring_back(edit self, zone: Name, sensor: Name) -> Bool {
  claim @has_set_ignored(zone, sensor, false, old self)
  claim result == (old self).ignores(zone, sensor)

  if not @ignored.has((zone, sensor)) { return false }
  @ignored.remove((zone, sensor))
  @revise_every_window()
  true
}

pub spec fn State.counting(self, zone: Text, sensor: Text) -> Counting {
  if @ignores(zone, sensor) { :ignored } else { :with_offset(@offset(zone, sensor)) }
}

pub fn State.sensors_in(self, zone: Str) -> Sensors {
  claim every sensor: Text { result.counting(sensor) == @counting(zone, sensor) }

  rows = @offsets.all().under(zone).to_list()
  var listed: Map<Text, Counting> =
    Map.of(rows, ((key, offset)) => (key.1, Counting.with_offset(offset)))
  keys = @ignored.all().under(zone).keys()
  for done, key in keys {
    invariant every sensor: Text {
      listed.get(sensor)
        == if keys[..done].has((zone, sensor)) {
          some(Counting.ignored)
        } else {
          @offsets.row((zone, sensor)).map(offset => Counting.with_offset(offset))
        }
    }

    listed[key.1] = :ignored
  }

  Sensors { listed }
}
