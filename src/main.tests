// Who may call, and searches that try every route. The scenes for each feature are in scenes/.
import server/access_test { Customer }
import server/request_search
import server/scenarios { anonymous }
import ./scenes/helpers {
  client, connect, export, get_series, grower, ignore, post_series, report, sensor, set_offset,
  tokens, window_at, with_server,
}

with scenarios

test "a caller needs a token" {
  with_server(() => {
    for stranger in [anonymous(), client("eve")] {
      expect stranger.post("/zones/a/readings", `{"readings":[]}`).status() == 401
    }
  })
}

test "the server won't start if a sensor could pass for a grower" {
  scenarios.run(
    main,
    autostart: false,
    settings: [
      tokens[0],
      each("SENSOR_TOKENS=probe:ann-0123456789abcdef", "SENSOR_TOKENS=ann:probe-0123456789abcdef"),
    ],
    () => {
      expect scenarios.run_command("").stderr.contains("can't share a name or a token")
    },
  )
}

// Creates a pair of neighbors with readings. Every grower shares them.
fn set_up_customer(name: Str) -> Customer {
  connect("{name}-a", "{name}-b")
  expect post_series("{name}-a", 0, [50, 60]).status() == 200
  set_offset("{name}-a", "main", 60)
  ignore("{name}-a", "stray")
  expect get_series("{name}-a", 0, 2).status() == 200
  expect window_at(0).status() == 200
  expect export("{name}-a", "{name}-b", 0, 2).status() == 200
  expect report(0, 2).status() == 200
  Customer {
    people: [grower(), sensor()],
    refused: [(sensor(), "GET PUT PATCH DELETE /* except /healthz")],
  }
}

// This finds each route by itself, including any that's added later.
test "a stranger can't use any route, and a sensor can only post readings" {
  set_time_limit(5m)
  access_test.run(with_server, set_up_customer, [:shared("/*")])
}

test "no sequence of requests breaks a rule or gets a 500" (seed: request_search.Seed) {
  set_time_limit(5m)
  request_search.run(with_server, seed, set_up_customer)
}
