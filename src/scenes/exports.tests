// Exporting a pair's lags.
import server/scenarios
import ./helpers { connect, export, minute, post_series, rows_of, verdict, with_server }
import ./set_ups { set_up_leader, spell, spell_at, use_ten_minute_windows }

with scenarios

test "a pair's lags are exported with a row for each window, in the order that the pair is named" {
  with_server(() => {
    set_up_leader()
    sheet = export("a", "b", 5, 13)
    expect sheet.header("content-type") == "text/csv; charset=utf-8"
    expect sheet.header("content-disposition").contains("lags.a.b.csv")
    expect sheet.body.starts_with("\u{feff}")  // Excel needs this mark.
    expect rows_of(sheet) == [
      "first,second,leader,start,end,lag_steps,lag_seconds,correlation,zero_lag_correlation,clear,reverse_correlation",
      "a,b,a,2027-01-07T09:00:00.000Z,2027-01-07T09:12:00.000Z,2,120,1.000000,0.204081,true,-0.307692",
      "a,b,,2027-01-07T09:12:00.000Z,2027-01-07T09:24:00.000Z,,,,,false,",
    ]

    expect rows_of(export("b", "a", 0, 12))[1]
      == "b,a,a,2027-01-07T09:00:00.000Z,2027-01-07T09:12:00.000Z,-2,-120,1.000000,0.204081,true,-0.307692"

    _ = post_series("b", 0, spell_at(3))
    expect rows_of(export("a", "b", 0, 12))[1].ends_with(",-1,-60,1.000000,0.730612,true,0.166666")
  })
}

test "a name that a spreadsheet would take for a number or a formula is only marked in an export" {
  with_server(() => {
    use_ten_minute_windows()
    cells = [("3-4", "'3-4"), ("007", "'007"), ("-a", "'-a"), ("mar12", "mar12")]
    expect post_series("b", 3, spell).status() == 200
    for (zone, cell) in cells {
      connect(zone, "b")
      expect post_series(zone, 2, spell).status() == 200
      expect rows_of(export(zone, "b", 0, 10))[1]
        .starts_with("{cell},b,{cell},{minute(0)},{minute(10)},1,60,")
    }

    expect verdict().sources == ["-a", "007", "3-4", "mar12"]
  })
}

test "an export is refused for zones that aren't neighbors, or a bad range" {
  with_server(() => {
    set_up_leader()
    expect export("a", "c", 0, 12).status() == 404
    expect export("a", "b", 12, 0).text_at("error") == "bad_range"
    expect export("a", "b", 0, 12 * 3_000 + 1).text_at("error") == "too_many_windows"
  })
}
