// A window's answer, as a grower is shown it.
import json { Json }
import ./answers
import ./correlation { Correlation }
import ./sources { likely_sources, Link }
import ./state { State }
import ./tuning { Tuning }
import ./windows { Window }

pub data LagView {
  first: Text,
  second: Text,
  lag_steps: Int?,
  lag_seconds: Int?,
  correlation: Correlation?,
  leader: Text?,
  zero_lag_correlation: Correlation?,
  clear: Bool,
  reverse_correlation: Correlation?,
}

pub LagView is Json { writes_null = true }

pub fn lag_view(link: Link, tuning: Tuning) -> LagView {
  // The sign that's sent is the one that was found, and it agrees with the leader that's named.
  claim result.first == link.pair.first and result.second == link.pair.second
  claim result.lag_steps == link.fit?.lag and result.correlation == link.fit?.correlation
  claim result.zero_lag_correlation == link.zero_lag_correlation
  claim result.reverse_correlation == link.fit?.reverse_correlation
  claim result.clear == link.is_clear(tuning.thresholds())
  claim if result.lag_steps is some(lag) and lag > 0 { result.leader == result.first }
  claim if result.lag_steps is some(lag) and lag < 0 { result.leader == result.second }
  claim if result.lag_steps is none | some(0) { result.leader is none }

  // It's the same lag in either unit.
  claim match result.lag_steps {
    some(lag) => result.lag_seconds is some(seconds) and seconds == lag * tuning.step_seconds
    none => result.lag_seconds is none
  }

  LagView {
    first: link.pair.first,
    second: link.pair.second,
    lag_steps: link.fit?.lag,
    lag_seconds: link.fit?.lag.map(lag => lag * tuning.step_seconds),
    correlation: link.fit?.correlation,
    leader: link.leader(),
    zero_lag_correlation: link.zero_lag_correlation,
    clear: link.is_clear(tuning.thresholds()),
    reverse_correlation: link.fit?.reverse_correlation,
  }
}

pub data WindowView is Json {
  start: Moment,
  end: Moment,
  revision: Int,
  pairs: List<LagView>,
  likely_sources: List<Text>,
}

pub fn window_view(state: Frozen<State>, window: Window) -> WindowView {
  // The answer is the one for this state and window, and is shown whole, by that state's settings.
  claim before answers.for_window(seen, wanted) { identical(seen, state) and wanted == window }
  claim if succeeds {
    any answers.for_window returned answer {
      result.start == window.start
        and result.end == window.end
        and result.revision == answer.revision
        and result.pairs.size == answer.links.size
        and (every i, link in answer.links { result.pairs[i] == lag_view(link, state.tuning) })
        and result.likely_sources == likely_sources(answer.links, state.tuning.thresholds())
    }
  }

  answer = answers.for_window(state, window)
  WindowView {
    start: window.start,
    end: window.end,
    revision: answer.revision,
    pairs: answer.links.map(link => lag_view(link, state.tuning)),
    likely_sources: likely_sources(answer.links, state.tuning.thresholds()),
  }
}
