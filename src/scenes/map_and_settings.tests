// Changing the map of neighbors, and the settings.
import server/scenarios { kill, start }
import ./helpers { connect, grower, retune, with_server }

with scenarios

test "two zones are neighbors whichever is named first" {
  with_server(() => {
    connect("b", "a")
    connect("a", "b")
    connect("c", "b")
    expect grower().get("/neighbors").json_at("pairs")
      == `[{"first":"a","second":"b"},{"first":"b","second":"c"}]`

    expect grower().delete("/neighbors/b/a").status() == 204
    expect grower().delete("/neighbors/a/b").status() == 404
    expect grower().put("/neighbors/a/a", "").status() == 400
    expect grower().get("/neighbors").json_at("pairs") == `[{"first":"b","second":"c"}]`
  })
}

test "a change to the settings keeps those that it leaves out, and survives a crash" {
  with_server(() => {
    retune(`{"max_lag_steps":5}`)
    retune(`{"min_correlation":0.85}`)
    kill()
    start([])
    settings = grower().get("/settings")
    expect settings.int_at("max_lag_steps") == 5 and settings.int_at("window_steps") == 180
    expect settings.json_at("min_correlation") == "0.850000"
  })
}

test "settings that are out of range, or leave no room for the longest lag, are refused" {
  with_server(() => {
    before = grower().get("/settings").body
    for bad in [
      `{"step_seconds":0}`,
      `{"window_steps":1441}`,
      `{"window_steps":59}`,
      `{"max_lag_steps":-1}`,
      `{"min_overlap_steps":2}`,
      `{"min_correlation":0}`,
      `{"min_correlation":1.1}`,
      `{"min_gain":-0.1}`,
      `{"min_gain":1.1}`,
      `{"min_gain":0.1234567}`,
    ] {
      expect grower().patch("/settings", bad).status() == 400
    }

    expect grower().get("/settings").body == before
  })
}
