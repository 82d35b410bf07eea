// What dashboards hear from /events and /changes.
import tasks
import server/scenarios { anonymous, kill, start }
import ./helpers {
  changes_after, connect, grower, minute, post_series, revisions, starts_in, verdict, window_at,
  with_server,
}
import ./set_ups { set_up_leader, spell_at, use_short_windows, use_ten_minute_windows }

with scenarios

test "a dashboard is told which window a late reading changed, and can then read the new answer" {
  with_server(() => {
    set_up_leader()
    expect verdict().lag == 2
    dashboard = grower().stream("/events")
    expect dashboard.next(2s).header("event") == "changed"
    seen = grower().get("/changes").json_at("revision")

    _ = post_series("b", 0, spell_at(3))
    expect dashboard.next(2s).header("event") == "changed"
    changes = changes_after(seen)
    expect changes.json_at("all") == "false" and changes.int_at("windows.size") == 1
    for field in ["start", "end", "revision"] {
      expect changes.json_at("windows.0.{field}") == window_at(0).json_at(field)
    }

    expect verdict().lag == -1

    _ = post_series("b", 0, spell_at(3))  // This changes nothing.
    expect dashboard.read_for(5s).is_empty()
    expect starts_in(changes_after(changes.json_at("revision"))) == []

    connect("b", "c")
    expect dashboard.read_for(2s).map(event => event.header("event")) == ["changed"]
    expect changes_after(changes.json_at("revision")).json_at("all") == "true"
  })
}

test "a dashboard that reconnects hears once of each window that it missed, even after a crash" {
  with_server(() => {
    use_short_windows()
    _ = post_series("a", -12, [50])
    var seen = window_at(-12).json_at("revision"), starts = List<Text>()
    _ = post_series("a", 0, List.filled(12 * 250, 50))
    kill()
    start([])

    for more in ["true", "true", "false"] {
      changes = changes_after(seen)
      expect changes.json_at("more") == more
      starts.append(starts_in(changes))
      seen = changes.json_at("revision")
    }

    expect starts == List.filled_by(250, i => "{minute(12 * i)}")
  })
}

test "a dashboard is told to read everything if its revision is too old, unknown or missing" {
  with_server(() => {
    set_up_leader()
    changes = changes_after(each("1", "999", ""))
    expect changes.json_at("all") == "true"
    expect changes.json_at("revision") == window_at(0).json_at("revision")
    expect changes_after("soon").status() == 400
  })
}

test "when sensors post at once, a dashboard ends up with each window's last revision" {
  with_server(() => {
    use_short_windows()
    dashboard = grower().stream("/events")
    var told = Map<Text, Int>(), seen = "1"
    _ = simulate(
      only: [],
      () => tasks.all(
        () => while dashboard.next(3s).end is not :gave_up {
          changes = changes_after(seen)
          for i, start in starts_in(changes) {
            told[start] = changes.int_at("windows.{i}.revision")
          }

          seen = changes.json_at("revision")
        },
        () => tasks.map_index(4, i => post_series("z{i}", 12 * (i % 2), [50])),
      ),
    )

    expect [0, 12].map(start => told["{minute(start)}"]) == revisions()
  })
}

test "a grower can have 100 event streams open, and other requests still get their answers" {
  with_server(() => {
    use_ten_minute_windows()
    dashboards = List.filled_by(100, _ => grower().stream("/events"))
    for dashboard in dashboards { expect dashboard.response.status() == 200 }
    expect grower().stream("/events").response.status() == 429

    expect post_series("a", 0, [50]).status() == 200 and window_at(0).status() == 200
    health = anonymous().get("/healthz")
    expect health.status() == 200 and health.body == "ok"
  })
}
