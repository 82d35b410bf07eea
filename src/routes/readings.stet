// The routes for a zone's readings.
import json { Json }
import server/http { Request, Response, SignedIn, Staff }
import server/saved_state
import server/verbs { Verbs }
import ../periods { Period }
import ../series { Humidity, Name, Percent, Reading, ReadingTime, Time }
import ../state { arrivals_of, database, State }

pub fn add_routes(edit router: http.Router<Text>) {
  // A sensor may not wait for the reply, so its readings are saved even if it has hung up.
  router.with(http.Options { max_body: 1 << 20, slow: :finish }, group => {
    group.write("POST /zones/:zone/readings", add)
  })

  router.read("GET /zones/:zone/readings", list)
}

// Sensors send floats such as 71.300003, so this takes any number of places.
type Measured = F64 where 0.0 <= it <= 100.0, "must be 0 to 100"

fn to_humidity(measured: Measured) -> Humidity {
  rounded = Percent.from_float(measured, :half_even) else panic("a percentage fits a Decimal")
  Humidity.of(rounded) else panic("rounding keeps a number from 0 to 100")
}

data NewReading is Json { at: ReadingTime, humidity: Measured }

type NewReadings = List<NewReading> where it.size <= 5_000, "can have at most 5,000 readings"

data Batch is Json { sensor: Name = "main", readings: NewReadings }
data Receipt is Json { accepted: Int, changed: Int }

fn add(caller: SignedIn<Text>, request: Request, zone: Name, batch: Batch) -> Response {
  // What's recorded is what was sent, and there's no receipt without it.
  claim before State.record(_, saved_zone, sensor, saved) {
    saved_zone == zone
      and sensor == batch.sensor
      and saved.size == batch.readings.size
      and every i, sent in batch.readings {
        saved[i].at == sent.at and saved[i].humidity == to_humidity(sent.humidity)
      }
  }

  claim if succeeds {
    any saved_state.Database<State>.write returned reply { identical(reply, result) }
  }

  readings = batch.readings.map(new => Reading { at: new.at, humidity: to_humidity(new.humidity) })
  database.write(request, caller, (state, _) => {
    // However it replies, the batch is in the state that's saved.
    claim if succeeds { State.record called }
    claim if succeeds {
      state.has_received(arrivals_of(zone, batch.sensor, readings), old state)
    }

    changed = state.record(zone, batch.sensor, readings)
    http.json_of(200, Receipt { accepted: readings.size, changed })
  })
}

expect to_humidity(71.300003) == 71.3 and to_humidity(99.999) == 100 and to_humidity(0.0) == 0

test "a humidity is rounded to the nearest hundredth" {
  for hundredths in 1..10_000 {
    for drift in [-0.49, 0.0, 0.49] {
      expect to_humidity((F64(hundredths) + drift) / 100.0).units == hundredths
    }
  }
}

type PageSize = Int where 1 <= it <= 5_000
data Wanted is http.Query { from: Time, to: Time, cursor: Text = "", limit: PageSize = 1_000 }

data ReadingView is Json { at: Moment, sensor: Text, humidity: Humidity }
data ReadingsView { readings: List<ReadingView>, next: Text? }
ReadingsView is Json { writes_null = true }

fn list(_: Staff<Text>, request: Request, zone: Name, wanted: Wanted) -> ReadingsView {
  Period { from: wanted.from, to: wanted.to }.check_order()

  // The store's cursor doesn't say which range it's from, so ours begin with the list's own tag.
  tag = "{zone}.{wanted.from.micros()}.{wanted.to.micros()}."
  cursor = wanted.cursor.strip_prefix(tag) else ""
  database.read(request, state => {
    rows = state.series(zone, wanted.from, wanted.to)
    page = rows.page(cursor, wanted.limit, ((_, at, sensor), humidity) => {
      ReadingView { at, sensor, humidity }
    })

    ReadingsView { readings: page.items, next: page.next.map(next => tag + next) }
  })
}
