// The report on a period.
import tasks
import server/scenarios { checkpoint, kill, start }
import ./helpers {
  changes_after, connect, grower, is_worked_out, minute, pairs_in, post_pair, post_series, report,
  retune, sensor, starts_in, with_server, zones_in,
}
import ./set_ups {
  noisy_swing, set_up_pair, spell_0, spell_1, spell_2, swing, use_ten_minute_windows,
}

with scenarios

// Zone a leads b in four windows and follows it in one, and the sixth only has the day's swing.
// Zone c is silent.
fn set_up_hour() {
  set_up_pair()
  connect("b", "c")
  post_pair(
    0,
    spell_0 + spell_0 + spell_0 + spell_0 + spell_1 + swing,
    spell_1 + spell_2 + spell_2 + spell_1 + spell_0 + noisy_swing,
  )
}

fn windows_worked_out(from: Int, to: Int) -> Int {
  since = checkpoint()
  expect report(from, to).status() == 200
  since.log_lines().count(line => line.contains("working out a window"))
}

test "a report names the zone that's a source in most windows" {
  with_server(() => {
    set_up_hour()
    hour = report(0, 70)
    expect hour.int_at("windows") == 7 and hour.json_at("consistent_sources") == `["a"]`
    expect zones_in(hour) == ["a 4 1", "b 1 4", "c 0 0"]
    expect pairs_in(hour) == ["a b 4 1 1 60", "b c 0 0 7 null"]
  })
}

test "a report counts just the windows that its range touches" {
  with_server(() => {
    set_up_hour()
    early = report(5, 21)
    expect early.int_at("windows") == 3 and early.json_at("consistent_sources") == `["a"]`
    expect zones_in(early) == ["a 3 0", "b 0 3", "c 0 0"]
    expect pairs_in(early)[0] == "a b 3 0 0 120"

    middle = report(10, 50)
    expect middle.json_at("consistent_sources") == `["a"]`
    expect zones_in(middle) == ["a 3 1", "b 1 3", "c 0 0"]

    even = report(30, 50)
    expect even.json_at("consistent_sources") == "[]"
    expect zones_in(even) == ["a 1 1", "b 1 1", "c 0 0"]
    expect pairs_in(even)[0] == "a b 1 1 0 null"

    reversed = report(40, 50)
    expect zones_in(reversed) == ["b 1 0", "a 0 1", "c 0 0"]
    expect pairs_in(reversed)[0] == "a b 0 1 0 -60"
  })
}

test "a late reading changes the report, and is listed after its revision" {
  with_server(() => {
    set_up_hour()
    seen = report(40, 50).json_at("revision")
    expect starts_in(changes_after(seen)) == []
    _ = post_series("b", 31, [85, 75, 62, 60, 60])
    expect starts_in(changes_after(seen)) == ["2027-01-07T09:30:00.000Z"]

    hour = report(0, 70)
    expect zones_in(hour) == ["a 3 2", "b 2 3", "c 0 0"]
    expect pairs_in(hour)[0] == "a b 3 2 1 120"
    expect hour.json_at("consistent_sources") == "[]"
    kill()
    start([])
    expect report(0, 70).body == hour.body
  })
}

test "a report uses the windows' kept answers, and keeps those that it works out" {
  with_server(() => {
    set_up_hour()
    expect is_worked_out(0)
    expect windows_worked_out(0, 70) == 6
    expect windows_worked_out(0, 70) == 0 and not is_worked_out(10)
    _ = post_series("b", 31, [85])
    expect windows_worked_out(0, 70) == 1
  })
}

test "a report is as of one moment, while readings, the map and the settings change" {
  with_server(() => {
    set_up_pair()
    post_pair(0, spell_1 + spell_1 + spell_1, spell_2 + spell_2 + spell_2)
    before = grower().get("/changes").json_at("revision")
    change = each(0..3)
    changed_zones = ["b 3 0, a 0 3", "", "a 0 0, b 0 0"][change]
    replies = simulate(only: [], () => tasks.map_index(3, i => {
      if i == 0 {
        // Each of these changes all three windows at once.
        match change {
          0 => expect post_series("b", 0, spell_0 + spell_0 + spell_0).status() == 200
          1 => expect grower().delete("/neighbors/a/b").status() == 204
          else => retune(`{"max_lag_steps":0}`)
        }
      }

      report(0, 30)
    }))

    after = grower().get("/changes").json_at("revision")
    expect replies[0].json_at("revision") == after
    for reply in replies {
      if reply.json_at("revision") == before {
        expect zones_in(reply) == ["a 3 0", "b 0 3"]
      } else {
        expect reply.json_at("revision") == after and zones_in(reply).join(", ") == changed_zones
      }
    }
  })
}

test "an empty range or map has an empty report, and a bad range is refused" {
  with_server(() => {
    expect report(0, 1).int_at("windows") == 1 and zones_in(report(0, 1)) == []
    set_up_pair()
    post_pair(0, spell_0, spell_1)
    empty = report(5, 5)
    expect empty.int_at("windows") == 0 and zones_in(empty) == ["a 0 0", "b 0 0"]
    expect pairs_in(empty) == ["a b 0 0 0 null"]

    expect report(1, 0).status() == 400 and report(1, 0).text_at("error") == "bad_range"
    expect grower().get("/sources?from={minute(0)}").status() == 400
    expect sensor().get("/sources?from={minute(0)}&to={minute(0)}").status() == 403
  })
}

test "a report has at most 3,000 windows, and 15,000 windows times pairs" {
  set_time_limit(2m)
  with_server(() => {
    (pairs, most) = each((0, 3_000), (1, 3_000), (6, 2_500))
    use_ten_minute_windows()
    for i in 0..pairs { connect("a", "b{i}") }
    expect report(0, 10 * most).int_at("windows") == most
    refusal = report(0, 10 * most + 1)
    expect refusal.status() == 400 and refusal.text_at("error") == "too_many_windows"
  })
}
