// Who may call, and searches that try every route. The scenes for each feature are in scenes/.
import csv
import tasks
import server/access_test { Customer }
import server/request_search
import server/scenarios { anonymous, kill, start }
import ./scenes/helpers {
  changes_after, client, connect, each_minute, export, get_series, grower, ignore, ignored_path,
  is_worked_out, items_of, last_revision, listed_clocks, pairs_in, post_at, post_from, post_series,
  put_clock, put_ignored, put_offset, report, retune, rows_of, sensor, set_offset, starts_in,
  tokens, Verdict, verdict, window_at, with_server, zones_in,
}
import ./scenes/set_ups { set_up_pair, spell, spell_0 }

with scenarios

test "a caller needs a token" {
  with_server(() => {
    for stranger in [anonymous(), client("eve")] {
      expect stranger.post("/zones/a/readings", `{"readings":[]}`).status() == 401
    }
  })
}

test "the server won't start if a sensor could pass for a grower" {
  scenarios.run(
    main,
    autostart: false,
    settings: [
      tokens[0],
      each("SENSOR_TOKENS=probe:ann-0123456789abcdef", "SENSOR_TOKENS=ann:probe-0123456789abcdef"),
    ],
    () => {
      expect scenarios.run_command("").stderr.contains("can't share a name or a token")
    },
  )
}

test "offsets are listed by zone and then sensor, replace earlier ones, and survive a crash" {
  with_server(() => {
    expect grower().get("/clocks").body == `{"clocks":[]}`
    set_offset("b", "main", 1)
    expect grower().get("/clocks").body
      == `{"clocks":[{"zone":"b","sensor":"main","offset_seconds":1}]}`

    set_offset("a-1", "main", 2)
    set_offset("a", "spare", 3)
    set_offset("a", "main", 4)
    set_offset("a", "spare", -5)
    set_offset("b", "main", 0)
    kill()
    start([])
    expect listed_clocks() == ["a main 4", "a spare -5", "a-1 main 2"]
  })
}

test "a dashboard is told of a new offset, and not of one that a sensor already has" {
  with_server(() => {
    dashboard = grower().stream("/events")
    expect dashboard.next(2s).header("event") == "changed"
    set_offset("b", "main", 0)
    expect dashboard.read_for(5s).is_empty() and last_revision() == "0"

    for seconds in [120, -120, 0] {
      seen = last_revision()
      set_offset("b", "main", seconds)
      expect dashboard.next(2s).header("event") == "changed"
      expect changes_after(seen).json_at("all") == "true"

      revised = last_revision()
      set_offset("b", "main", seconds)
      expect dashboard.read_for(5s).is_empty() and last_revision() == revised
    }
  })
}

// Zone a's damp spell starts at 09:02, and b's seems to start at 09:01.
fn post_spells(minutes_later: Int = 0) {
  expect post_series("a", minutes_later + 2, spell).status() == 200
  expect post_series("b", minutes_later + 1, spell).status() == 200
}

test "an offset is a whole number of seconds up to an hour, and is only for growers" {
  with_server(() => {
    set_up_pair()
    post_spells()
    seen = last_revision()
    for bad in ["3601", "-3601", "1.5", `"60"`, "null"] {
      expect put_clock("b", "main", "\{\"offset_seconds\":{bad}}").status() == 400
    }

    expect put_clock("b", "main", `{}`).status() == 400
    expect sensor().put("/zones/b/sensors/main/clock", `{"offset_seconds":60}`).status() == 403
    expect sensor().get("/clocks").status() == 403
    expect put_offset("b", "Main", 60).status() == 404
    expect put_offset("B", "main", 60).status() == 404
    expect listed_clocks() == [] and last_revision() == seen

    for seconds in [3_600, -3_600] {
      set_offset("c", "main", seconds)
      expect listed_clocks() == ["c main {seconds}"] and verdict().lag == -1
    }
  })
}

test "there can be 1,000 offsets that aren't 0" {
  set_time_limit(2m)
  with_server(() => {
    for i in 0..1_000 { set_offset("z{i % 7}", "s{i}", 1) }
    seen = last_revision()
    expect put_offset("b", "main", 1).status() == 409
    set_offset("b", "main", 0)
    expect last_revision() == seen and grower().get("/clocks").int_at("clocks.size") == 1_000

    set_offset("z0", "s0", 2)
    set_offset("z0", "s0", 0)
    set_offset("b", "main", 1)

    // Of growers who ask for the last place at once, just one gets it.
    set_offset("b", "main", 0)
    statuses = tasks.map_index(3, i => put_offset("c", "s{i}", 1).status())
    expect statuses.sorted() == [204, 409, 409]
  })
}

const b_leads = Verdict {
  lag: -1,
  leader: "b",
  correlations: [1, 0.10415, -0.858263],
  clear: true,
  sources: ["b"],
}

const a_leads = Verdict { ..b_leads, lag: 1, leader: "a", sources: ["a"] }

// The same, once the peak of b's spell has been corrected to 80.
const after_correction = Verdict { ..a_leads, correlations: [0.992023, 0.045505, -0.902632] }

test "a slow clock names the wrong source, until it's given an offset" {
  with_server(() => {
    set_up_pair()
    post_spells()
    expect verdict() == b_leads

    seen = last_revision()
    set_offset("b", "main", 120)
    for _ in 0..2 {
      expect verdict() == a_leads
      expect changes_after(seen).json_at("all") == "true" and listed_clocks() == ["b main 120"]
      kill()
      start([])
    }

    set_offset("b", "main", 0)
    expect verdict() == b_leads and listed_clocks() == []
  })
}

test "an offset moves each reading to the step that has its corrected time" {
  with_server(() => {
    set_up_pair()
    post_spells()
    for (seconds, lag) in [(59, -1), (60, 0), (119, 0), (-1, -2)] {
      set_offset("b", "main", seconds)
      expect verdict().lag == lag
      if lag == 0 { expect verdict().sources == [] }
    }

    set_offset("b", "main", 0)
    set_offset("a", "main", -120)
    expect verdict().lag == 1
    set_offset("b", "main", 60)
    set_offset("a", "main", 60)
    expect verdict().lag == -1 and listed_clocks() == ["a main 60", "b main 60"]
  })
}

test "an offset moves just its own sensor's readings" {
  with_server(() => {
    set_up_pair()
    post_spells()
    expect post_from("b", "spare", each_minute(3, spell)).status() == 200
    expect verdict() == Verdict {
      lag: 1,
      leader: "a",
      correlations: [0.533562, 0.362682, 0.533462],
      clear: false,
      sources: [],
    }

    set_offset("b", "main", 120)
    expect verdict() == a_leads
    set_offset("b", "main", 0)
    set_offset("b", "spare", -120)
    expect verdict() == b_leads
  })
}

test "an offset covers later readings, which are still listed and corrected by their own times" {
  with_server(() => {
    set_up_pair()
    set_offset("b", "main", 120)
    post_spells()
    expect verdict() == a_leads
    expect items_of(get_series("b", 1, 3), "readings", ["at", "humidity"])
      == ["2027-01-07T09:01:00.000Z 60.00", "2027-01-07T09:02:00.000Z 60.00"]

    revision = window_at(0).int_at("revision")
    set_offset("b", "main", 120)
    expect window_at(0).int_at("revision") == revision

    expect post_series("b", 3, [80]).int_at("changed") == 1
    expect get_series("b", 0, 10).int_at("readings.size") == 6
    expect verdict() == after_correction
  })
}

test "an offset applies to reports and exports" {
  with_server(() => {
    set_up_pair()
    for minutes_later in [0, 10, 20] { post_spells(minutes_later) }
    expect report(0, 30).json_at("consistent_sources") == `["b"]`
    expect pairs_in(report(0, 30)) == ["a b 0 3 0 -60"]

    set_offset("b", "main", 120)
    expect report(0, 30).json_at("consistent_sources") == `["a"]`
    expect zones_in(report(0, 30)) == ["a 3 0", "b 0 3"]
    expect pairs_in(report(0, 30)) == ["a b 3 0 0 60"]
    rows = csv.rows(export("b", "a", 0, 30).body, ',')[1..]
    expect rows.map(row => "{row[2]} {row[5]}") == ["a -1", "a -1", "a -1"]
  })
}

test "a late reading changes the window that its offset puts it in, and no other" {
  with_server(() => {
    off = each(-60, -10, 10, 60)  // in minutes
    set_up_pair()
    set_offset("b", "main", 60 * off)
    _ = post_series("a", 2, spell)
    _ = post_series("b", 3 - off, spell)
    expect verdict() == a_leads and is_worked_out(-off)

    seen = last_revision()
    _ = post_series("b", 5 - off, [80])
    expect starts_in(changes_after(seen)) == ["2027-01-07T09:00:00.000Z"]
    expect verdict() == after_correction and not is_worked_out(-off)
  })
}

test "an offset may move a reading out of the years 1 to 9998, and its window can still be read" {
  with_server(() => {
    retune(each(`{"window_steps":60}`, `{"window_steps":1440,"step_seconds":3600}`))
    connect("a", "b")
    (at, seconds) = each(("0001-01-01T00:00:00Z", -3_600), ("9998-12-31T23:59:59.999999Z", 3_600))
    set_offset("a", "main", seconds)
    expect post_at("a", at).status() == 200

    changes = changes_after("3")
    (from, to) = (changes.text_at("windows.0.start"), changes.text_at("windows.0.end"))
    expect grower().get("/windows/{from}").int_at("revision") == 4
    expect grower().get("/sources?from={from}&to={to}").int_at("windows") == 1
  })
}

test "an offset and a late reading may come at once, while their window is being read" {
  with_server(() => {
    set_up_pair()
    _ = post_series("a", 2, spell)
    simulate(only: [], () => {
      _ = tasks.map_index(4, i => {
        if i == 0 { set_offset("b", "main", 600) }
        if i == 1 { expect post_series("b", -7, spell).status() == 200 }
        expect verdict().lag is none | some(1)
      })
    })

    expect verdict() == a_leads
  })
}

test "whatever fails, the answer is the one for the offset that was saved" {
  with_server(() => {
    set_up_pair()
    post_spells()
    expect verdict() == b_leads
    reply = simulate(() => put_offset("b", "main", 120))
    is_saved = listed_clocks() == ["b main 120"]
    expect is_saved or reply.end is not :status(204)
    expect verdict() == if is_saved { a_leads } else { b_leads }
  })
}

fn bring_back(zone: Str, name: Str) {
  expect grower().delete(ignored_path(zone, name)).status() == 204
}

fn listed_ignored() -> List<Text> {
  items_of(grower().get("/ignored"), "sensors", ["zone", "sensor"])
}

test "ignored sensors are listed by zone and then sensor, keep their offsets, and survive a crash" {
  with_server(() => {
    expect grower().get("/ignored").body == `{"sensors":[]}`
    set_offset("a", "main", 120)
    for (zone, name) in [("b", "main"), ("a-1", "main"), ("a", "spare"), ("a", "main")] {
      ignore(zone, name)
    }

    bring_back("b", "main")
    kill()
    start([])
    expect listed_ignored() == ["a main", "a spare", "a-1 main"]
    expect listed_clocks() == ["a main 120"]
    bring_back("a", "main")
    expect listed_clocks() == ["a main 120"]
  })
}

test "a dashboard is told when a sensor is ignored or brought back, and not of a repeat" {
  with_server(() => {
    dashboard = grower().stream("/events")
    expect dashboard.next(2s).header("event") == "changed"

    ignore("b", "main")
    expect dashboard.next(2s).header("event") == "changed"
    expect changes_after("0").json_at("all") == "true"
    ignore("b", "main")
    expect dashboard.read_for(5s).is_empty() and last_revision() == "1"

    bring_back("b", "main")
    expect dashboard.next(2s).header("event") == "changed"
    expect changes_after("1").json_at("all") == "true"
    expect grower().delete(ignored_path("b", "main")).status() == 404
    expect dashboard.read_for(5s).is_empty() and last_revision() == "2"
  })
}

test "only a grower can ignore a sensor, and only by a valid name" {
  with_server(() => {
    ignore("b", "main")
    expect sensor().put(ignored_path("a", "main"), "").status() == 403
    expect sensor().delete(ignored_path("b", "main")).status() == 403
    expect sensor().get("/ignored").status() == 403
    for path in [ignored_path("b", "Main"), ignored_path("B", "main")] {
      expect grower().put(path, "").status() == 404 and grower().delete(path).status() == 404
    }

    expect listed_ignored() == ["b main"]
  })
}

test "there can be 1,000 ignored sensors" {
  set_time_limit(2m)
  with_server(() => {
    for i in 0..1_000 { ignore("z{i % 7}", "s{i}") }
    seen = last_revision()
    expect put_ignored("b", "main").status() == 409
    ignore("z0", "s0")
    expect last_revision() == seen and grower().get("/ignored").int_at("sensors.size") == 1_000

    set_offset("b", "main", 120)
    bring_back("z0", "s0")
    ignore("b", "main")

    // Of growers who ask for the last place at once, just one gets it.
    bring_back("b", "main")
    statuses = tasks.map_index(3, i => put_ignored("c", "s{i}").status())
    expect statuses.sorted() == [204, 409, 409]
  })
}

// Zone a leads b by a minute, but another bay's probe, which leads both, has posted to b.
fn set_up_stray() {
  set_up_pair()
  expect post_series("a", 2, spell).status() == 200
  expect post_series("b", 3, [60, 60, 70, 66, 61, 60]).status() == 200
  expect post_from("b", "stray", each_minute(1, [60, 60, 99, 85, 65, 60])).status() == 200
}

const with_stray = Verdict {
  lag: -1,
  leader: "b",
  correlations: [0.956473, 0.315334, -0.174493],
  clear: true,
  sources: ["b"],
}

const without_stray = Verdict {
  lag: 1,
  leader: "a",
  correlations: [0.999822, 0.096368, -0.858263],
  clear: true,
  sources: ["a"],
}

test "a stray probe names the wrong source, until it's ignored" {
  with_server(() => {
    set_up_stray()
    expect verdict() == with_stray
    for (gain, clear) in [("0.936425", true), ("0.936426", false), ("0.3", true)] {
      retune("\{\"min_gain\":{gain}}")
      expect verdict().clear == clear
    }

    ignore("a", "stray")
    expect verdict() == with_stray

    seen = last_revision()
    ignore("b", "stray")
    revision = window_at(0).int_at("revision")
    for _ in 0..2 {
      expect changes_after(seen).json_at("all") == "true" and verdict() == without_stray
      expect rows_of(export("a", "b", 0, 10))[1].ends_with(",1,60,0.999822,0.096368,true,-0.858263")
      expect zones_in(report(0, 10)) == ["a 1 0", "b 0 1"]
      expect grower().get("/ignored").body
        == `{"sensors":[{"zone":"a","sensor":"stray"},{"zone":"b","sensor":"stray"}]}`

      ignore("b", "stray")
      expect window_at(0).int_at("revision") == revision
      kill()
      start([])
    }
  })
}

test "an ignored sensor's posts are saved, listed and announced, and count once it's back" {
  with_server(() => {
    set_up_stray()
    ignore("a", "stray")
    ignore("b", "stray")
    seen = last_revision()
    expect post_from("b", "stray", each_minute(7, [90])).int_at("changed") == 1
    expect starts_in(changes_after(seen)) == ["2027-01-07T09:00:00.000Z"]
    expect get_series("b", 0, 10).int_at("readings.size") == 13
    expect verdict() == without_stray

    ignore("b", "main")
    expect verdict() == Verdict {
      lag: none,
      leader: none,
      correlations: [none, none, none],
      clear: false,
      sources: [],
    }

    expect pairs_in(report(0, 10)) == ["a b 0 0 1 null"]

    bring_back("b", "main")
    bring_back("b", "stray")
    expect verdict() == Verdict { ..with_stray, correlations: [0.956473, 0.062984, -0.05524] }
    expect grower().delete(ignored_path("b", "stray")).status() == 404
  })
}

test "a sensor may be ignored before it posts, or as it does, while its window is being read" {
  with_server(() => {
    set_up_stray()
    simulate(only: [], () => {
      _ = tasks.map_index(4, i => {
        if i == 0 { ignore("b", "stray") }
        if i == 1 {
          expect post_from("b", "stray", each_minute(7, [90])).status() == 200
        }

        lag = verdict().lag
        expect lag == 1 or (i > 0 and lag == -1)
      })
    })

    ignore("a", "new")
    expect post_from("a", "new", each_minute(0, spell_0)).status() == 200
    expect verdict() == without_stray
  })
}

test "whatever fails, the answer is the one for the sensors that were saved as ignored" {
  with_server(() => {
    set_up_stray()
    expect verdict() == with_stray
    reply = simulate(() => put_ignored("b", "stray"))
    is_saved = listed_ignored() == ["b stray"]
    expect is_saved or reply.end is not :status(204)
    expect verdict() == if is_saved { without_stray } else { with_stray }
  })
}

// Creates a pair of neighbors with readings. Every grower shares them.
fn set_up_customer(name: Str) -> Customer {
  connect("{name}-a", "{name}-b")
  expect post_series("{name}-a", 0, [50, 60]).status() == 200
  set_offset("{name}-a", "main", 60)
  ignore("{name}-a", "stray")
  expect get_series("{name}-a", 0, 2).status() == 200
  expect window_at(0).status() == 200
  expect export("{name}-a", "{name}-b", 0, 2).status() == 200
  expect report(0, 2).status() == 200
  Customer {
    people: [grower(), sensor()],
    refused: [(sensor(), "GET PUT PATCH DELETE /* except /healthz")],
  }
}

// This finds each route by itself, including any that's added later.
test "a stranger can't use any route, and a sensor can only post readings" {
  set_time_limit(5m)
  access_test.run(with_server, set_up_customer, [:shared("/*")])
}

test "no sequence of requests breaks a rule or gets a 500" (seed: request_search.Seed) {
  set_time_limit(5m)
  request_search.run(with_server, seed, set_up_customer)
}
