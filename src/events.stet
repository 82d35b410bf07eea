// Tells open dashboards which windows to read again. Each event's id is a revision, so a dashboard
// that reconnects with the last one that it saw misses nothing.
import json { Json }
import sse
import server/http { Request, Staff }
import server/rules
import server/updates
import server/verbs { Verbs }
import ./state { database, State }

pub fn add_routes(edit router: http.Router<Text>) { router.stream("GET /events", watch) }

fn watch(caller: Staff<Text>, edit out: http.Stream, request: Request) {
  updates.stream(
    request,
    rules.staff(caller),
    updates.Options {},
    edit out,
    request.header("last-event-id")?.to_int(),
    () => (database.state(), database.members()),
    next_events,
  )
}

data WindowChanged is Json { start: Moment, end: Moment, revision: Int }
data AllChanged is Json { revision: Int }

const batch_size = 100

// `seen` is the last revision that the dashboard was told of.
fn next_events(state: State, edit seen: Int?, edit events: List<sse.Event>) -> updates.Next {
  // A revision that hasn't been reached yet is from other data, as after a restore from a backup.
  if seen is some(after) and state.setup_revision <= after <= state.last_revision {
    revised = state.windows_revised_after(after, batch_size)
    for (window, revision) in revised {
      changed = WindowChanged { start: window.start, end: window.end, revision }
      events.push(sse.Event { name: "window", id: "{revision}", data: json.encode(changed) })
      seen = revision
    }

    return if revised.size == batch_size { :more } else { :wait }
  }

  revision = state.last_revision
  events.push(sse.Event {
    name: "all",
    id: "{revision}",
    data: json.encode(AllChanged { revision }),
  })

  seen = revision
  :wait
}
