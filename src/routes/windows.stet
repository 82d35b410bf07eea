// The route for one window's lags and likely sources.
import server/http { Staff }
import server/saved_state
import server/verbs { Verbs }
import ../series { Time }
import ../state { database, State }
import ../views { window_view, WindowView }

pub fn add_routes(edit router: http.Router<Text>) {
  // Working out a large window can take seconds.
  router.with(http.Options { slow: :finish }, group => group.read("GET /windows/:at", show_window))
}

fn show_window(_: Staff<Text>, at: Time) -> WindowView {
  claim if succeeds { result.start <= at < result.end }

  // The answer that's sent is for the window that has this time, from what's saved now.
  claim before window_view(state, window) {
    window == state.tuning.grid().window_of(at)
      and any saved_state.Database<State>.state returned saved { identical(saved, state) }
  }

  claim if succeeds {
    any window_view returned view { view == result }
  }

  state = database.state()
  window_view(state, state.tuning.grid().window_of(at))
}
