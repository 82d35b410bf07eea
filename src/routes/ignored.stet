// The routes for the sensors that are left out of their zones' samples.
import error
import json { Json }
import server/http { Request, Response, Staff }
import server/saved_state
import server/verbs { Verbs }
import ../series { Name }
import ../state { database, State }

pub fn add_routes(edit router: http.Router<Text>) {
  router.read("GET /ignored", list)
  router.write("PUT /zones/:zone/sensors/:sensor/ignored", ignore)
  router.write("DELETE /zones/:zone/sensors/:sensor/ignored", bring_back)
}

data SensorView is Json { zone: Text, sensor: Text }
data IgnoredView is Json { sensors: List<SensorView> }

fn list(_: Staff<Text>, request: Request) -> IgnoredView {
  keys = database.read(request, state => state.all_ignored())
  IgnoredView { sensors: keys.map(((zone, sensor)) => SensorView { zone, sensor }) }
}

fn ignore(caller: Staff<Text>, request: Request, zone: Name, sensor: Name) -> Response {
  claim if succeeds {
    any saved_state.Database<State>.write returned reply { identical(reply, result) }
  }

  database.write(request, caller, (state, _) => {
    claim if succeeds { state.has_set_ignored(zone, sensor, true, old state) }

    state.ignore(zone, sensor)
    http.empty(204)
  })
}

fn bring_back(caller: Staff<Text>, request: Request, zone: Name, sensor: Name) -> Response {
  claim if succeeds {
    any saved_state.Database<State>.write returned reply { identical(reply, result) }
  }

  database.write(request, caller, (state, _) => {
    claim if succeeds { state.has_set_ignored(zone, sensor, false, old state) }

    if not state.bring_back(zone, sensor) { fail error.not_found() }
    http.empty(204)
  })
}
