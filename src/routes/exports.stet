// The route that exports a pair's lags as a spreadsheet, with a row for each window.
import csv
import error
import server/http { Request, Response, Staff }
import server/sheets
import server/verbs { Verbs }
import ../answers { link_for }
import ../periods { max_windows, Period }
import ../series { Name, Pair }
import ../state { database, State }
import ../views { lag_view, LagView }
import ../windows { Window }

pub fn add_routes(edit router: http.Router<Text>) {
  // Working out many windows can take seconds.
  router.with(http.Options { slow: :finish }, group => {
    group.read("GET /neighbors/:first/:second/lags.csv", export_lags)
  })
}

fn export_lags(
  _: Staff<Text>,
  request: Request,
  first: Name,
  second: Name,
  period: Period,
) -> Response {
  // The sheet that's sent has the rows for the zones and the period that were asked for.
  claim before lag_rows(_, pair, wanted) {
    pair.first == first and pair.second == second and wanted == period
  }

  claim before lag_table(rows) {
    any lag_rows returned found { found == rows }
  }

  claim before sheets.download(_, sheet) {
    any lag_table returned table { identical(table, sheet) }
  }

  claim if succeeds {
    any sheets.download returned reply { identical(reply, result) }
  }

  period.check_order()
  pair = Pair { first, second }
  database.read(request, state => {
    if not state.are_neighbors(pair) { fail error.not_found() }
    rows = lag_rows(state, pair, period) else fail error.bad_request(
      "an export can have at most 3,000 windows",
      code: "too_many_windows",
    )

    sheets.download("lags.{first}.{second}.csv", lag_table(rows))
  })
}

data LagRow { window: Window, lag: LagView }

// Returns none if there would be too many. This doesn't use the kept answers, since filling one
// would work out every other pair too.
fn lag_rows(state: State, pair: Pair, period: Period) -> List<LagRow>? {
  spec grid = state.tuning.grid()
  claim (result is none) == (grid.windows_between(period.from, period.to, 3_000) is none)
  claim if result is some(rows) {
    grid.are_windows_between(rows.map(row => row.window), period.from, period.to)
  }

  claim if result is some(rows) {
    every row in rows {
      link_for(state, row.window, pair) is some(link) and row.lag == lag_view(link, state.tuning)
    }
  }

  claim if result is some(rows) {
    every row in rows {
      if row.lag.lag_steps is some(lag) { lag.abs() <= state.tuning.max_lag_steps }
    }
  }

  windows = try state.tuning.grid().windows_between(period.from, period.to, max_windows)
  var rows = List<LagRow>()
  for done, window in windows {
    invariant rows.map(row => row.window) == windows[..done]

    link = answers.work_out(state, window, [pair])[0]
    rows.push(LagRow { window, lag: lag_view(link, state.tuning) })
  }

  rows
}

fn lag_table(rows: [LagRow]) -> csv.Writer {
  claim add_row.calls.size == rows.size
  claim before add_row(_, row) { rows.get(add_row.calls.size) == row }

  // The zones' columns come first, as words, or a spreadsheet would take the name 3-4 for a date.
  var sheet = csv.Writer.for_people(',', [:words, :words, :words])
  sheet.write_row([
    "first", "second", "leader", "start", "end", "lag_steps", "lag_seconds", "correlation",
    "zero_lag_correlation", "clear", "reverse_correlation",
  ])
  for row in rows { add_row(edit sheet, row) }

  sheet
}

fn add_row(edit sheet: csv.Writer, row: LagRow) {
  LagRow { window, lag } = row
  sheet.write_row([
    lag.first,
    lag.second,
    lag.leader else "",
    "{window.start}",
    "{window.end}",
    lag.lag_steps.map(steps => "{steps}") else "",
    lag.lag_seconds.map(seconds => "{seconds}") else "",
    lag.correlation.map(correlation => "{correlation}") else "",
    lag.zero_lag_correlation.map(correlation => "{correlation}") else "",
    "{lag.clear}",
    lag.reverse_correlation.map(correlation => "{correlation}") else "",
  ])
}
