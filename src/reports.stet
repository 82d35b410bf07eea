// The routes that report lags and likely sources.
import json { Json }
import server/http { Staff }
import server/verbs { Verbs }
import ./answers
import ./correlation { Correlation }
import ./series { Time }
import ./sources { likely_sources, Link }
import ./state { database }
import ./windows { StepSeconds }

pub fn add_routes(edit router: http.Router<Text>) {
  // Working out a large window can take seconds.
  router.with(http.Options { slow: :finish }, group => {
    group.read("GET /windows/:at", show_window)
  })
}

data LagView {
  first: Text,
  second: Text,
  lag_steps: Int?,
  lag_seconds: Int?,
  correlation: Correlation?,
  leader: Text?,
}

LagView is Json { writes_null = true }

fn lag_view(link: Link, step_seconds: StepSeconds) -> LagView {
  // The sign that's sent is the one that was found, and it agrees with the leader that's named.
  claim result.first == link.pair.first and result.second == link.pair.second
  claim result.lag_steps == link.fit?.lag and result.correlation == link.fit?.correlation
  claim if result.lag_steps is some(lag) and lag > 0 { result.leader == result.first }
  claim if result.lag_steps is some(lag) and lag < 0 { result.leader == result.second }

  LagView {
    first: link.pair.first,
    second: link.pair.second,
    lag_steps: link.fit?.lag,
    lag_seconds: link.fit?.lag.map(lag => lag * step_seconds),
    correlation: link.fit?.correlation,
    leader: link.leader(),
  }
}

data WindowView is Json {
  start: Moment,
  end: Moment,
  revision: Int,
  pairs: List<LagView>,
  likely_sources: List<Text>,
}

fn show_window(_: Staff<Text>, at: Time) -> WindowView {
  state = database.state()
  window = state.tuning.grid().window_of(at)
  answer = answers.for_window(state, window)
  WindowView {
    start: window.start,
    end: window.end,
    revision: answer.revision,
    pairs: answer.links.map(link => lag_view(link, state.tuning.step_seconds)),
    likely_sources: likely_sources(answer.links, state.tuning.min_correlation),
  }
}
