// The routes for the offsets of sensors' clocks.
import json { Json }
import server/http { Request, Response, Staff }
import server/saved_state
import server/verbs { Verbs }
import ../clocks { Offset }
import ../series { Name }
import ../state { database, State }

pub fn add_routes(edit router: http.Router<Text>) {
  router.read("GET /clocks", list)
  router.write("PUT /zones/:zone/sensors/:sensor/clock", set)
}

data ClockView is Json { zone: Text, sensor: Text, offset_seconds: Offset }
data ClocksView is Json { clocks: List<ClockView> }

fn list(_: Staff<Text>, request: Request) -> ClocksView {
  offsets = database.read(request, state => state.all_offsets())
  clocks = offsets.map(((key, offset_seconds)) => {
    ClockView { zone: key.0, sensor: key.1, offset_seconds }
  })

  ClocksView { clocks }
}

data NewClock is Json { offset_seconds: Offset }

fn set(
  caller: Staff<Text>,
  request: Request,
  zone: Name,
  sensor: Name,
  clock: NewClock,
) -> Response {
  claim if succeeds {
    any saved_state.Database<State>.write returned reply { identical(reply, result) }
  }

  database.write(request, caller, (state, _) => {
    claim if succeeds {
      state.has_set_offset(zone, sensor, clock.offset_seconds, old state)
    }

    state.set_offset(zone, sensor, clock.offset_seconds)
    http.empty(204)
  })
}
