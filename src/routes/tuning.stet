// The routes for the settings.
import server/http { Request, Response, Staff }
import server/saved_state
import server/verbs { Verbs }
import ../state { database, State }
import ../tuning { Tuning }

pub fn add_routes(edit router: http.Router<Text>) {
  router.read("GET /settings", show)
  router.write("PATCH /settings", change)
}

fn show(_: Staff<Text>) -> Tuning { database.state().tuning }

fn change(caller: Staff<Text>, request: Request, patch: http.Patch<Tuning>) -> Response {
  claim if succeeds {
    any saved_state.Database<State>.write returned reply { identical(reply, result) }
  }

  database.write(request, caller, (state, _) => {
    claim if succeeds {
      any http.Patch<Tuning>.applied_to(_, current) returned wanted {
        current == (old state).tuning and state.tuning == wanted
      }
    }

    // allow(mass-assignment): a grower may set every one of the settings.
    state.retune(patch.applied_to(state.tuning))
    http.json_of(200, state.tuning)
  })
}
