// The routes for the settings.
import server/http { Request, Response, Staff }
import server/verbs { Verbs }
import ./state { database }
import ./tuning { Tuning }

pub fn add_routes(edit router: http.Router<Text>) {
  router.read("GET /settings", show)
  router.write("PATCH /settings", change)
}

fn show(_: Staff<Text>) -> Tuning { database.state().tuning }

fn change(caller: Staff<Text>, request: Request, patch: http.Patch<Tuning>) -> Response {
  database.write(request, caller, (state, _) => {
    // allow(mass-assignment): a grower may set every one of the settings.
    state.retune(patch.applied_to(state.tuning))
    http.json_of(200, state.tuning)
  })
}
