// Why a window's revision stands for its readings and the setup, which is the map, the settings,
// the offsets and which sensors are ignored.
part of state

// This goes row by row, since a table that was changed and then changed back has the same rows as
// before, but isn't known to be `identical`, which `has_same_data` asks for.
pub spec fn State.has_same_setup(self, other: State) -> Bool {
  // A new table won't compile until it's listed here. If no answer depends on it, write `name: _`.
  State {
    tuning,
    neighbors,
    offsets,
    ignored,
    readings: _,
    last_revision: _,
    setup_revision: _,
    window_revisions: _,
  } = self

  tuning == other.tuning
    and (every key: (Text, Text) { neighbors.row(key) == other.neighbors.row(key) })
    and (every key: SensorKey { offsets.row(key) == other.offsets.row(key) })
    and (every key: SensorKey { ignored.row(key) == other.ignored.row(key) })
}

// Whether all but the settings, the map and the revisions is the same in both states.
pub spec fn State.has_same_sensor_data(self, other: State) -> Bool {
  @has_same_data(State { ..other, tuning: @tuning, neighbors: @neighbors })
}

// All that a window's revision covers is the same in both states.
pub spec fn State.agrees_on(self, other: State, window: Window) -> Bool {
  @has_same_setup(other)
    and (every key: ReadingKey {
      if window.contains(@taken_at(key)) { @readings.row(key) == other.readings.row(key) }
    })
}

// `State.rules` proves this of each change: whatever differs has a revision that's new since then.
pub spec fn State.follows(self, earlier: State) -> Bool {
  @uses_only_new_revisions(earlier)
    and (earlier.last_revision < @setup_revision <= @last_revision
      or (@setup_revision == earlier.setup_revision
        and @has_same_setup(earlier)
        and @revises_changed_windows(earlier)))
}

// Whether each window has the revision that it had, or one that has been given out since.
spec fn State.uses_only_new_revisions(self, earlier: State) -> Bool {
  earlier.last_revision <= @last_revision
    and (every start: Moment {
      @window_revisions.row(start) == earlier.window_revisions.row(start)
        or (@window_revisions.row(start) is some(revision)
          and earlier.last_revision < revision <= @last_revision)
    })
}

// Whether each reading that differs is in a window whose revision is new.
spec fn State.revises_changed_windows(self, earlier: State) -> Bool {
  every key: ReadingKey {
    @readings.row(key) == earlier.readings.row(key)
      or (Time.of(@taken_at(key)) is some(at)
        and @window_revisions.row(@tuning.grid().window_of(at).start) is some(revision)
        and revision > earlier.last_revision)
  }
}

// So it's also true across any number of changes, including none.
pub proof fn changes_add_up(first: State, second: State, third: State) {
  claim first.follows(first)
  claim if second.follows(first) and third.follows(second) { third.follows(first) }
}

// `State.rules` proves the converse too, so no answer is dropped and no event is sent for nothing.
spec fn State.revises_only_what_differs(self, earlier: State) -> Bool {
  not @has_same_setup(earlier)
    or (@setup_revision == earlier.setup_revision
      and (@last_revision == earlier.last_revision
        or any key: ReadingKey { @readings.row(key) != earlier.readings.row(key) })
      and (every start: Moment {
        @window_revisions.row(start) == earlier.window_revisions.row(start) or any key: ReadingKey {
          @readings.row(key) != earlier.readings.row(key)
            and Time.of(@taken_at(key)) is some(at)
            and @tuning.grid().window_of(at).start == start
        }
      }))
}

// Whether changes that keep the rules could have led here from an empty store.
pub spec fn State.follows_the_rules(self) -> Bool { @follows(State {}) }

pub proof fn same_revision_means_same_inputs(earlier: State, later: State, at: Time) {
  require earlier.follows_the_rules(), later.follows(earlier)

  spec window = later.tuning.grid().window_of(at)
  claim if later.revision(window) == earlier.revision(window) { later.agrees_on(earlier, window) }
}

pub proof fn same_setup_has_same_pairs(one: State, other: State) {
  require one.has_same_setup(other)

  claim one.saved_pairs() == other.saved_pairs()

  same_members_sorted(one.neighbors.entries(), other.neighbors.entries(), (a, b) => a.0 < b.0)
}

// All that a zone's samples come from is the same in both states, for the window from `start`.
pub spec fn State.agrees_on_zone(self, other: State, zone: Text, start: Moment) -> Bool {
  @tuning.grid() == other.tuning.grid()
    and @agrees_on_sensors(other, zone)
    and (every key: ReadingKey {
      if key.0 == zone and @counts_in(start, key) { @readings.row(key) == other.readings.row(key) }
    })
}

// Whether the same sensors count in this zone, and they have the same offsets.
pub spec fn State.agrees_on_sensors(self, other: State, zone: Text) -> Bool {
  every sensor: Text { @counting(zone, sensor) == other.counting(zone, sensor) }
}

pub spec fn State.counts_in(self, start: Moment, key: ReadingKey) -> Bool {
  not @ignores(key.0, key.2)
    and 0 <= @taken_at(key).micros() - start.micros() < @tuning.grid().window_micros()
}

pub proof fn same_inputs_have_same_readings(
  one: State,
  other: State,
  zone: Text,
  start: Moment,
  span: Span,
) {
  require one.agrees_on_zone(other, zone, start)

  claim if one.readings_in(zone, span) is some(ones)
      and other.readings_in(zone, span) is some(others) {
    every key: ReadingKey {
      if key.0 != zone or one.counts_in(start, key) { ones.get(key) == others.get(key) }
    }
  }
}
