// Tells open dashboards which windows to read again. An event only says that something changed, and
// the dashboard then asks what has since the last revision it saw, so a lost event loses nothing.
import json { Json }
import server/http { Request, Staff }
import server/updates
import server/verbs { Verbs }
import ../state { database, State }

pub fn add_routes(edit router: http.Router<Text>) {
  router.stream("GET /events", watch)
  router.read("GET /changes", list_changes)
}

fn watch(caller: Staff<Text>, edit out: http.Stream, request: Request) {
  updates.notify_on_change(request, caller.id, edit out, () => some(database.state().last_revision))
}

data Seen is http.Query { after: Int? }

data WindowChanged is Json { start: Moment, end: Moment, revision: Int }

// `revision` is the one to ask after next, and `all` means that any window may have changed.
data Changes is Json { revision: Int, all: Bool, windows: List<WindowChanged>, more: Bool }

const page_size = 100

fn list_changes(_: Staff<Text>, request: Request, seen: Seen) -> Changes {
  database.read(request, state => changes_after(state, seen.after))
}

fn changes_after(state: State, seen: Int?) -> Changes {
  // A revision that hasn't been reached yet is from other data, as after a restore from a backup.
  if seen is some(after) and state.setup_revision <= after <= state.last_revision {
    windows = state.windows_revised_after(after, page_size).map(((window, revision)) => {
      WindowChanged { start: window.start, end: window.end, revision }
    })

    revision = windows.last()?.revision else state.last_revision
    return Changes { revision, all: false, windows, more: revision < state.last_revision }
  }

  Changes { revision: state.last_revision, all: true, windows: [], more: false }
}
