// The route for the report, which sums up the windows of a period.
import backoff
import error
import json { Json }
import server/http { Staff }
import server/saved_state
import server/verbs { Verbs }
import ../periods { max_windows, Period }
import ../state { database, State }
import ../tally { consistent_sources, PairTally, tally_pairs, tally_zones, ZoneTally }
import ../views { window_view, WindowView }
import ../windows { Grid, Window }

pub fn add_routes(edit router: http.Router<Text>) {
  // The largest report takes about a minute, and `slow` doesn't cover the work of filling the
  // cache. That's done in time slices, and may use 40 times `cpu` in all, which makes it two
  // minutes.
  router.with(http.Options { time_limit: 2m, cpu: 3s }, group => {
    group.read("GET /sources", report_sources)
  })
}

data Report is Json {
  windows: Int,
  revision: Int,
  zones: List<ZoneTally>,
  consistent_sources: List<Text>,
  pairs: List<PairTally>,
}

fn report_sources(_: Staff<Text>, period: Period) -> Report {
  // The report that's sent is for this period, from a state that was read after it was asked for.
  claim before report_on(state, wanted) {
    wanted == period
      and any saved_state.Database<State>.state returned saved { identical(saved, state) }
  }

  claim if succeeds {
    any report_on returned report { report == result }
  }

  period.check_order()

  // When the store merges its files, it may drop a state that later changes have replaced, and
  // reading that fails. The answers so far are kept, so starting again from a new one costs little.
  backoff.retry(() => report_on(database.state(), period))
}

// Every window is read from this one state, whatever is saved while they're worked out.
fn report_on(state: Frozen<State>, period: Period) -> Report {
  claim before window_view(seen, _) { identical(seen, state) }
  claim if succeeds { result.revision == state.last_revision }

  // What's counted is the answer of each window that the range touches, once, and nothing else.
  claim before views_of(_, windows) {
    state.tuning.grid().are_windows_between(windows, period.from, period.to)
  }

  claim if succeeds {
    any views_of returned views {
      result.windows == views.size
        and result.zones == tally_zones(state.pairs(), views)
        and result.pairs == tally_pairs(state.pairs(), views)
    }
  }

  claim if succeeds {
    result.consistent_sources == consistent_sources(result.zones)
  }

  pairs = state.pairs()
  windows = reported_windows(state.tuning.grid(), period, pairs.size) else fail error.bad_request(
    "a report can have at most 3,000 windows, and at most 15,000 windows times pairs",
    code: "too_many_windows",
  )

  views = views_of(state, windows)
  zones = tally_zones(pairs, views)
  Report {
    windows: views.size,
    revision: state.last_revision,
    zones,
    consistent_sources: consistent_sources(zones),
    pairs: tally_pairs(pairs, views),
  }
}

fn views_of(state: Frozen<State>, windows: [Window]) -> List<WindowView> {
  claim if succeeds { result.size == windows.size }
  claim if succeeds {
    every i, view in result {
      any window_view(seen, window) returned found {
        identical(seen, state) and window == windows[i] and found == view
      }
    }
  }

  windows.map(window => window_view(state, window))
}

const max_windows_times_pairs = 15_000

// Returns none if there would be too many.
fn reported_windows(grid: Grid, period: Period, pair_count: Size) -> List<Window>? {
  claim result == match grid.windows_between(period.from, period.to, 3_000) {
    some(windows) if windows.size * pair_count <= 15_000 => some(windows)
    else => none
  }

  windows = try grid.windows_between(period.from, period.to, max_windows)
  if windows.size * pair_count > max_windows_times_pairs { return none }
  windows
}
