// Works out a window's lags from the stored readings, and keeps them until they're out of date.
import json { Json }
import logging
import server/cached
import server/store
import ./sampling { samples_in }
import ./series { Pair }
import ./sources { Link }
import ./state { State }
import ./windows { Samples, Window }

pub fn work_out(state: State, window: Window, pairs: [Pair]) -> List<Link> {
  var samples = Map<Text, Samples>()  // Each zone is read once, however many neighbors it has.
  for pair in pairs {
    for zone in [pair.first[..], pair.second[..]] {
      if not samples.has(zone) { samples[zone] = samples_in(state, zone, window) }
    }
  }

  search = state.tuning.search()
  pairs.map(pair => Link { pair, fit: search.best_fit(samples[pair.first], samples[pair.second]) })
}

// The cache's key. A late reading changes the revision, so the earlier entry is never asked for
// again, even if it was still being worked out when the reading came.
data Question is Json { start: Moment, revision: Int }

pub data Answer { revision: Int, links: List<Link> }

// The revision and the lags both come from `state`, which doesn't change, so they always match.
pub fn for_window(state: Frozen<State>, window: Window) -> Answer {
  revision = store.read_state(state, saved => saved.revision_of(window))
  links = cached.any_answer("window_lags", 24h, Question { start: window.start, revision }, () => {
    logging.info("working out a window", [("start", "{window.start}"), ("revision", "{revision}")])
    store.read_state(state, saved => work_out(saved, window, saved.pairs()))
  })

  Answer { revision, links }
}
