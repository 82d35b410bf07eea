// Ignoring a sensor, and bringing it back.
import tasks
import server/scenarios { kill, start }
import ./helpers {
  changes_after, each_minute, export, get_series, grower, ignore, ignored_path, items_of,
  last_revision, listed_clocks, pairs_in, post_from, post_series, put_ignored, report, retune,
  rows_of, sensor, set_offset, starts_in, Verdict, verdict, window_at, with_server, zones_in,
}
import ./set_ups { set_up_pair, spell, spell_0, use_ten_minute_windows }

with scenarios

fn bring_back(zone: Str, name: Str) {
  expect grower().delete(ignored_path(zone, name)).status() == 204
}

fn listed_ignored() -> List<Text> {
  items_of(grower().get("/ignored"), "sensors", ["zone", "sensor"])
}

// Zone a leads b by a minute, but another bay's probe, which leads both, has posted to b.
fn set_up_stray() {
  set_up_pair()
  expect post_series("a", 2, spell).status() == 200
  expect post_series("b", 3, [60, 60, 70, 66, 61, 60]).status() == 200
  expect post_from("b", "stray", each_minute(1, [60, 60, 99, 85, 65, 60])).status() == 200
}

const with_stray = Verdict {
  lag: -1,
  leader: "b",
  correlations: [0.956473, 0.315334, -0.174493],
  clear: true,
  sources: ["b"],
}

const without_stray = Verdict {
  lag: 1,
  leader: "a",
  correlations: [0.999822, 0.096368, -0.858263],
  clear: true,
  sources: ["a"],
}

test "ignored sensors are listed by zone and then sensor, keep their offsets, and survive a crash" {
  with_server(() => {
    expect grower().get("/ignored").body == `{"sensors":[]}`
    set_offset("a", "main", 120)
    for (zone, name) in [("b", "main"), ("a-1", "main"), ("a", "spare"), ("a", "main")] {
      ignore(zone, name)
    }

    bring_back("b", "main")
    kill()
    start([])
    expect listed_ignored() == ["a main", "a spare", "a-1 main"]
    expect listed_clocks() == ["a main 120"]
    bring_back("a", "main")
    expect listed_clocks() == ["a main 120"]
  })
}

test "a dashboard is told when a sensor is ignored or brought back, and not of a repeat" {
  with_server(() => {
    dashboard = grower().stream("/events")
    expect dashboard.next(2s).header("event") == "changed"

    ignore("b", "main")
    expect dashboard.next(2s).header("event") == "changed"
    expect changes_after("0").json_at("all") == "true"
    ignore("b", "main")
    expect dashboard.read_for(5s).is_empty() and last_revision() == "1"

    bring_back("b", "main")
    expect dashboard.next(2s).header("event") == "changed"
    expect changes_after("1").json_at("all") == "true"
    expect grower().delete(ignored_path("b", "main")).status() == 404
    expect dashboard.read_for(5s).is_empty() and last_revision() == "2"
  })
}

test "a request that's repeated with its key doesn't ignore a sensor that has been brought back" {
  with_server(() => {
    use_ten_minute_windows()
    path = ignored_path("b", "stray")
    keyed = grower().with_header("idempotency-key", "one")
    expect keyed.put(path, "").status() == 204
    bring_back("b", "stray")

    seen = last_revision()
    expect keyed.put(path, "").status() == 204
    expect listed_ignored() == [] and last_revision() == seen

    expect grower().with_header("idempotency-key", "two").put(path, "").status() == 204
    expect listed_ignored() == ["b stray"]
  })
}

test "only a grower can ignore a sensor, and only by a valid name" {
  with_server(() => {
    ignore("b", "main")
    expect sensor().put(ignored_path("a", "main"), "").status() == 403
    expect sensor().delete(ignored_path("b", "main")).status() == 403
    expect sensor().get("/ignored").status() == 403
    for path in [ignored_path("b", "Main"), ignored_path("B", "main")] {
      expect grower().put(path, "").status() == 404 and grower().delete(path).status() == 404
    }

    expect listed_ignored() == ["b main"]
  })
}

test "there can be 1,000 ignored sensors" {
  set_time_limit(2m)
  with_server(() => {
    for i in 0..1_000 { ignore("z{i % 7}", "s{i}") }
    seen = last_revision()
    expect put_ignored("b", "main").status() == 409
    ignore("z0", "s0")
    expect last_revision() == seen and grower().get("/ignored").int_at("sensors.size") == 1_000

    set_offset("b", "main", 120)
    bring_back("z0", "s0")
    ignore("b", "main")

    // Of growers who ask for the last place at once, just one gets it.
    bring_back("b", "main")
    statuses = tasks.map_index(3, i => put_ignored("c", "s{i}").status())
    expect statuses.sorted() == [204, 409, 409]
  })
}

test "a stray probe names the wrong source, until it's ignored" {
  with_server(() => {
    set_up_stray()
    expect verdict() == with_stray
    for (gain, clear) in [("0.936425", true), ("0.936426", false), ("0.3", true)] {
      retune("\{\"min_gain\":{gain}}")
      expect verdict().clear == clear
    }

    ignore("a", "stray")
    expect verdict() == with_stray

    seen = last_revision()
    ignore("b", "stray")
    revision = window_at(0).int_at("revision")
    for _ in 0..2 {
      expect changes_after(seen).json_at("all") == "true" and verdict() == without_stray
      expect rows_of(export("a", "b", 0, 10))[1].ends_with(",1,60,0.999822,0.096368,true,-0.858263")
      expect zones_in(report(0, 10)) == ["a 1 0", "b 0 1"]
      expect grower().get("/ignored").body
        == `{"sensors":[{"zone":"a","sensor":"stray"},{"zone":"b","sensor":"stray"}]}`

      ignore("b", "stray")
      expect window_at(0).int_at("revision") == revision
      kill()
      start([])
    }
  })
}

test "an ignored sensor's posts are saved, listed and announced, and count once it's back" {
  with_server(() => {
    set_up_stray()
    ignore("a", "stray")
    ignore("b", "stray")
    seen = last_revision()
    expect post_from("b", "stray", each_minute(7, [90])).int_at("changed") == 1
    expect starts_in(changes_after(seen)) == ["2027-01-07T09:00:00.000Z"]
    expect get_series("b", 0, 10).int_at("readings.size") == 13
    expect verdict() == without_stray

    ignore("b", "main")
    expect verdict() == Verdict {
      lag: none,
      leader: none,
      correlations: [none, none, none],
      clear: false,
      sources: [],
    }

    expect pairs_in(report(0, 10)) == ["a b 0 0 1 null"]

    bring_back("b", "main")
    bring_back("b", "stray")
    expect verdict() == Verdict { ..with_stray, correlations: [0.956473, 0.062984, -0.05524] }
    expect grower().delete(ignored_path("b", "stray")).status() == 404
  })
}

test "a sensor may be ignored before it posts, or as it does, while its window is being read" {
  with_server(() => {
    set_up_stray()
    simulate(only: [], () => {
      _ = tasks.map_index(4, i => {
        if i == 0 { ignore("b", "stray") }
        if i == 1 {
          expect post_from("b", "stray", each_minute(7, [90])).status() == 200
        }

        lag = verdict().lag
        expect lag == 1 or (i > 0 and lag == -1)
      })
    })

    ignore("a", "new")
    expect post_from("a", "new", each_minute(0, spell_0)).status() == 200
    expect verdict() == without_stray
  })
}

test "whatever fails, the answer is the one for the sensors that were saved as ignored" {
  with_server(() => {
    set_up_stray()
    expect verdict() == with_stray
    reply = simulate(() => put_ignored("b", "stray"))
    is_saved = listed_ignored() == ["b stray"]
    expect is_saved or reply.end is not :status(204)
    expect verdict() == if is_saved { without_stray } else { with_stray }
  })
}
