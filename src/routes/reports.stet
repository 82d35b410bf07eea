// The routes that report lags and likely sources.
import backoff
import csv
import error
import json { Json }
import server/http { Request, Response, Staff }
import server/saved_state
import server/sheets
import server/verbs { Verbs }
import ../answers { link_for }
import ../series { Name, Pair, Time }
import ../sources { likely_sources }
import ../state { database, State }
import ../tally { consistent_sources, PairTally, tally_pairs, tally_zones, ZoneTally }
import ../views { lag_view, LagView, window_view, WindowView }
import ../windows { Grid, Window }

pub fn add_routes(edit router: http.Router<Text>) {
  // Working out a large window, or many small ones, can take seconds.
  router.with(http.Options { slow: :finish }, group => {
    group.read("GET /windows/:at", show_window)
    group.read("GET /neighbors/:first/:second/lags.csv", export_lags)
  })

  // The largest report takes about a minute, and `slow` doesn't cover the work of filling the
  // cache. That's done in time slices, and may use 40 times `cpu` in all, which makes it two
  // minutes.
  router.with(http.Options { time_limit: 2m, cpu: 3s }, group => {
    group.read("GET /sources", report_sources)
  })
}

fn show_window(_: Staff<Text>, at: Time) -> WindowView {
  claim if succeeds { result.start <= at < result.end }

  // The answer that's sent is for the window that has this time, from what's saved now.
  claim before window_view(state, window) {
    window == state.tuning.grid().window_of(at)
      and any saved_state.Database<State>.state returned saved { identical(saved, state) }
  }

  claim if succeeds {
    any window_view returned view { view == result }
  }

  state = database.state()
  window_view(state, state.tuning.grid().window_of(at))
}

data Period is http.Query { from: Time, to: Time }

fn Period.check_order(self) {
  error.check(@from <= @to, "`from` can't be after `to`", code: "bad_range")
}

const max_windows = 3_000  // That's a year, with the default settings.

fn export_lags(
  _: Staff<Text>,
  request: Request,
  first: Name,
  second: Name,
  period: Period,
) -> Response {
  // The sheet that's sent has the rows for the zones and the period that were asked for.
  claim before lag_rows(_, pair, wanted) {
    pair.first == first and pair.second == second and wanted == period
  }

  claim before lag_table(rows) {
    any lag_rows returned found { found == rows }
  }

  claim before sheets.download(_, sheet) {
    any lag_table returned table { identical(table, sheet) }
  }

  claim if succeeds {
    any sheets.download returned reply { identical(reply, result) }
  }

  period.check_order()
  pair = Pair { first, second }
  database.read(request, state => {
    if not state.are_neighbors(pair) { fail error.not_found() }
    rows = lag_rows(state, pair, period) else fail error.bad_request(
      "an export can have at most 3,000 windows",
      code: "too_many_windows",
    )

    sheets.download("lags.{first}.{second}.csv", lag_table(rows))
  })
}

data LagRow { window: Window, lag: LagView }

// Returns none if there would be too many. This doesn't use the kept answers, since filling one
// would work out every other pair too.
fn lag_rows(state: State, pair: Pair, period: Period) -> List<LagRow>? {
  spec grid = state.tuning.grid()
  claim (result is none) == (grid.windows_between(period.from, period.to, 3_000) is none)
  claim if result is some(rows) {
    grid.are_windows_between(rows.map(row => row.window), period.from, period.to)
  }

  claim if result is some(rows) {
    every row in rows {
      link_for(state, row.window, pair) is some(link) and row.lag == lag_view(link, state.tuning)
    }
  }

  claim if result is some(rows) {
    every row in rows {
      if row.lag.lag_steps is some(lag) { lag.abs() <= state.tuning.max_lag_steps }
    }
  }

  windows = try state.tuning.grid().windows_between(period.from, period.to, max_windows)
  var rows = List<LagRow>()
  for done, window in windows {
    invariant rows.map(row => row.window) == windows[..done]

    link = answers.work_out(state, window, [pair])[0]
    rows.push(LagRow { window, lag: lag_view(link, state.tuning) })
  }

  rows
}

fn lag_table(rows: [LagRow]) -> csv.Writer {
  claim add_row.calls.size == rows.size
  claim before add_row(_, row) { rows.get(add_row.calls.size) == row }

  // The zones' columns come first, as words, or a spreadsheet would take the name 3-4 for a date.
  var sheet = csv.Writer.for_people(',', [:words, :words, :words])
  sheet.write_row([
    "first", "second", "leader", "start", "end", "lag_steps", "lag_seconds", "correlation",
    "zero_lag_correlation", "clear", "reverse_correlation",
  ])
  for row in rows { add_row(edit sheet, row) }

  sheet
}

fn add_row(edit sheet: csv.Writer, row: LagRow) {
  LagRow { window, lag } = row
  sheet.write_row([
    lag.first,
    lag.second,
    lag.leader else "",
    "{window.start}",
    "{window.end}",
    lag.lag_steps.map(steps => "{steps}") else "",
    lag.lag_seconds.map(seconds => "{seconds}") else "",
    lag.correlation.map(correlation => "{correlation}") else "",
    lag.zero_lag_correlation.map(correlation => "{correlation}") else "",
    "{lag.clear}",
    lag.reverse_correlation.map(correlation => "{correlation}") else "",
  ])
}

data Report is Json {
  windows: Int,
  revision: Int,
  zones: List<ZoneTally>,
  consistent_sources: List<Text>,
  pairs: List<PairTally>,
}

fn report_sources(_: Staff<Text>, period: Period) -> Report {
  // The report that's sent is for this period, from a state that was read after it was asked for.
  claim before report_on(state, wanted) {
    wanted == period
      and any saved_state.Database<State>.state returned saved { identical(saved, state) }
  }

  claim if succeeds {
    any report_on returned report { report == result }
  }

  period.check_order()

  // When the store merges its files, it may drop a state that later changes have replaced, and
  // reading that fails. The answers so far are kept, so starting again from a new one costs little.
  backoff.retry(() => report_on(database.state(), period))
}

// Every window is read from this one state, whatever is saved while they're worked out.
fn report_on(state: Frozen<State>, period: Period) -> Report {
  claim before window_view(seen, _) { identical(seen, state) }
  claim if succeeds { result.revision == state.last_revision }

  // What's counted is the answer of each window that the range touches, once, and nothing else.
  claim before views_of(_, windows) {
    state.tuning.grid().are_windows_between(windows, period.from, period.to)
  }

  claim if succeeds {
    any views_of returned views {
      result.windows == views.size
        and result.zones == tally_zones(state.pairs(), views)
        and result.pairs == tally_pairs(state.pairs(), views)
    }
  }

  claim if succeeds {
    result.consistent_sources == consistent_sources(result.zones)
  }

  pairs = state.pairs()
  windows = reported_windows(state.tuning.grid(), period, pairs.size) else fail error.bad_request(
    "a report can have at most 3,000 windows, and at most 15,000 windows times pairs",
    code: "too_many_windows",
  )

  views = views_of(state, windows)
  zones = tally_zones(pairs, views)
  Report {
    windows: views.size,
    revision: state.last_revision,
    zones,
    consistent_sources: consistent_sources(zones),
    pairs: tally_pairs(pairs, views),
  }
}

fn views_of(state: Frozen<State>, windows: [Window]) -> List<WindowView> {
  claim if succeeds { result.size == windows.size }
  claim if succeeds {
    every i, view in result {
      any window_view(seen, window) returned found {
        identical(seen, state) and window == windows[i] and found == view
      }
    }
  }

  windows.map(window => window_view(state, window))
}

const max_windows_times_pairs = 15_000

// Returns none if there would be too many.
fn reported_windows(grid: Grid, period: Period, pair_count: Size) -> List<Window>? {
  claim result == match grid.windows_between(period.from, period.to, 3_000) {
    some(windows) if windows.size * pair_count <= 15_000 => some(windows)
    else => none
  }

  windows = try grid.windows_between(period.from, period.to, max_windows)
  if windows.size * pair_count > max_windows_times_pairs { return none }
  windows
}
