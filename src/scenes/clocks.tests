// The offsets of sensors' clocks.
import csv
import tasks
import server/scenarios { kill, start }
import ./helpers {
  changes_after, connect, each_minute, export, get_series, grower, is_worked_out, items_of,
  last_revision, listed_clocks, pairs_in, post_at, post_from, post_series, put_clock, put_offset,
  report, retune, sensor, set_offset, starts_in, Verdict, verdict, window_at, with_server, zones_in,
}
import ./set_ups { set_up_pair, spell, use_ten_minute_windows }

with scenarios

// Zone a's damp spell starts at 09:02, and b's seems to start at 09:01.
fn post_spells(minutes_later: Int = 0) {
  expect post_series("a", minutes_later + 2, spell).status() == 200
  expect post_series("b", minutes_later + 1, spell).status() == 200
}

const b_leads = Verdict {
  lag: -1,
  leader: "b",
  correlations: [1, 0.10415, -0.858263],
  clear: true,
  sources: ["b"],
}

const a_leads = Verdict { ..b_leads, lag: 1, leader: "a", sources: ["a"] }

// The same, once the peak of b's spell has been corrected to 80.
const after_correction = Verdict { ..a_leads, correlations: [0.992023, 0.045505, -0.902632] }

test "offsets are listed by zone and then sensor, replace earlier ones, and survive a crash" {
  with_server(() => {
    expect grower().get("/clocks").body == `{"clocks":[]}`
    set_offset("b", "main", 1)
    expect grower().get("/clocks").body
      == `{"clocks":[{"zone":"b","sensor":"main","offset_seconds":1}]}`

    set_offset("a-1", "main", 2)
    set_offset("a", "spare", 3)
    set_offset("a", "main", 4)
    set_offset("a", "spare", -5)
    set_offset("b", "main", 0)
    kill()
    start([])
    expect listed_clocks() == ["a main 4", "a spare -5", "a-1 main 2"]
  })
}

test "a dashboard is told of a new offset, and not of one that a sensor already has" {
  with_server(() => {
    dashboard = grower().stream("/events")
    expect dashboard.next(2s).header("event") == "changed"
    set_offset("b", "main", 0)
    expect dashboard.read_for(5s).is_empty() and last_revision() == "0"

    for seconds in [120, -120, 0] {
      seen = last_revision()
      set_offset("b", "main", seconds)
      expect dashboard.next(2s).header("event") == "changed"
      expect changes_after(seen).json_at("all") == "true"

      revised = last_revision()
      set_offset("b", "main", seconds)
      expect dashboard.read_for(5s).is_empty() and last_revision() == revised
    }
  })
}

test "an offset is a whole number of seconds up to an hour, and is only for growers" {
  with_server(() => {
    set_up_pair()
    post_spells()
    seen = last_revision()
    for bad in ["3601", "-3601", "1.5", `"60"`, "null"] {
      expect put_clock("b", "main", "\{\"offset_seconds\":{bad}}").status() == 400
    }

    expect put_clock("b", "main", `{}`).status() == 400
    expect sensor().put("/zones/b/sensors/main/clock", `{"offset_seconds":60}`).status() == 403
    expect sensor().get("/clocks").status() == 403
    expect put_offset("b", "Main", 60).status() == 404
    expect put_offset("B", "main", 60).status() == 404
    expect listed_clocks() == [] and last_revision() == seen

    for seconds in [3_600, -3_600] {
      set_offset("c", "main", seconds)
      expect listed_clocks() == ["c main {seconds}"] and verdict().lag == -1
    }
  })
}

test "an offset may be written with a point, but not with an exponent" {
  with_server(() => {
    use_ten_minute_windows()
    for (written, status) in [("120.0", 204), ("1e2", 400)] {
      expect put_clock("b", "main", "\{\"offset_seconds\":{written}}").status() == status
      expect listed_clocks() == ["b main 120"]
    }
  })
}

test "there can be 1,000 offsets that aren't 0" {
  set_time_limit(2m)
  with_server(() => {
    for i in 0..1_000 { set_offset("z{i % 7}", "s{i}", 1) }
    seen = last_revision()
    expect put_offset("b", "main", 1).status() == 409
    set_offset("b", "main", 0)
    expect last_revision() == seen and grower().get("/clocks").int_at("clocks.size") == 1_000

    set_offset("z0", "s0", 2)
    set_offset("z0", "s0", 0)
    set_offset("b", "main", 1)

    // Of growers who ask for the last place at once, just one gets it.
    set_offset("b", "main", 0)
    statuses = tasks.map_index(3, i => put_offset("c", "s{i}", 1).status())
    expect statuses.sorted() == [204, 409, 409]
  })
}

test "a slow clock names the wrong source, until it's given an offset" {
  with_server(() => {
    set_up_pair()
    post_spells()
    expect verdict() == b_leads

    seen = last_revision()
    set_offset("b", "main", 120)
    for _ in 0..2 {
      expect verdict() == a_leads
      expect changes_after(seen).json_at("all") == "true" and listed_clocks() == ["b main 120"]
      kill()
      start([])
    }

    set_offset("b", "main", 0)
    expect verdict() == b_leads and listed_clocks() == []
  })
}

test "an offset moves each reading to the step that has its corrected time" {
  with_server(() => {
    set_up_pair()
    post_spells()
    for (seconds, lag) in [(59, -1), (60, 0), (119, 0), (-1, -2)] {
      set_offset("b", "main", seconds)
      expect verdict().lag == lag
      if lag == 0 { expect verdict().sources == [] }
    }

    set_offset("b", "main", 0)
    set_offset("a", "main", -120)
    expect verdict().lag == 1
    set_offset("b", "main", 60)
    set_offset("a", "main", 60)
    expect verdict().lag == -1 and listed_clocks() == ["a main 60", "b main 60"]
  })
}

test "an offset moves just its own sensor's readings" {
  with_server(() => {
    set_up_pair()
    post_spells()
    expect post_from("b", "spare", each_minute(3, spell)).status() == 200
    expect verdict() == Verdict {
      lag: 1,
      leader: "a",
      correlations: [0.533562, 0.362682, 0.533462],
      clear: false,
      sources: [],
    }

    set_offset("b", "main", 120)
    expect verdict() == a_leads
    set_offset("b", "main", 0)
    set_offset("b", "spare", -120)
    expect verdict() == b_leads
  })
}

test "an offset covers later readings, which are still listed and corrected by their own times" {
  with_server(() => {
    set_up_pair()
    set_offset("b", "main", 120)
    post_spells()
    expect verdict() == a_leads
    expect items_of(get_series("b", 1, 3), "readings", ["at", "humidity"])
      == ["2027-01-07T09:01:00.000Z 60.00", "2027-01-07T09:02:00.000Z 60.00"]

    revision = window_at(0).int_at("revision")
    set_offset("b", "main", 120)
    expect window_at(0).int_at("revision") == revision

    expect post_series("b", 3, [80]).int_at("changed") == 1
    expect get_series("b", 0, 10).int_at("readings.size") == 6
    expect verdict() == after_correction
  })
}

test "an offset applies to reports and exports" {
  with_server(() => {
    set_up_pair()
    for minutes_later in [0, 10, 20] { post_spells(minutes_later) }
    expect report(0, 30).json_at("consistent_sources") == `["b"]`
    expect pairs_in(report(0, 30)) == ["a b 0 3 0 -60"]

    set_offset("b", "main", 120)
    expect report(0, 30).json_at("consistent_sources") == `["a"]`
    expect zones_in(report(0, 30)) == ["a 3 0", "b 0 3"]
    expect pairs_in(report(0, 30)) == ["a b 3 0 0 60"]
    rows = csv.rows(export("b", "a", 0, 30).body, ',')[1..]
    expect rows.map(row => "{row[2]} {row[5]}") == ["a -1", "a -1", "a -1"]
  })
}

test "a late reading changes the window that its offset puts it in, and no other" {
  with_server(() => {
    off = each(-60, -10, 10, 60)  // in minutes
    set_up_pair()
    set_offset("b", "main", 60 * off)
    _ = post_series("a", 2, spell)
    _ = post_series("b", 3 - off, spell)
    expect verdict() == a_leads and is_worked_out(-off)

    seen = last_revision()
    _ = post_series("b", 5 - off, [80])
    expect starts_in(changes_after(seen)) == ["2027-01-07T09:00:00.000Z"]
    expect verdict() == after_correction and not is_worked_out(-off)
  })
}

test "an offset may move a reading out of the years 1 to 9998, and its window can still be read" {
  with_server(() => {
    retune(each(`{"window_steps":60}`, `{"window_steps":1440,"step_seconds":3600}`))
    connect("a", "b")
    (at, seconds) = each(("0001-01-01T00:00:00Z", -3_600), ("9998-12-31T23:59:59.999999Z", 3_600))
    set_offset("a", "main", seconds)
    expect post_at("a", at).status() == 200

    changes = changes_after("3")
    (from, to) = (changes.text_at("windows.0.start"), changes.text_at("windows.0.end"))
    expect grower().get("/windows/{from}").int_at("revision") == 4
    expect grower().get("/sources?from={from}&to={to}").int_at("windows") == 1
  })
}

test "an offset and a late reading may come at once, while their window is being read" {
  with_server(() => {
    set_up_pair()
    _ = post_series("a", 2, spell)
    simulate(only: [], () => {
      _ = tasks.map_index(4, i => {
        if i == 0 { set_offset("b", "main", 600) }
        if i == 1 { expect post_series("b", -7, spell).status() == 200 }
        expect verdict().lag is none | some(1)
      })
    })

    expect verdict() == a_leads
  })
}

test "whatever fails, the answer is the one for the offset that was saved" {
  with_server(() => {
    set_up_pair()
    post_spells()
    expect verdict() == b_leads
    reply = simulate(() => put_offset("b", "main", 120))
    is_saved = listed_clocks() == ["b main 120"]
    expect is_saved or reply.end is not :status(204)
    expect verdict() == if is_saved { a_leads } else { b_leads }
  })
}
