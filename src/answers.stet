// Works out a window's lags from the stored readings.
import ./series { Pair }
import ./sources { Link }
import ./state { State }
import ./windows { Sampler, Samples, Window }

// Only the window's own readings are used, so a late reading can't change another window's answer.
fn samples_in(state: State, zone: Str, window: Window) -> Samples {
  var sampler = Sampler(state.tuning.grid(), window)
  for row in state.series(zone, window.start, window.end) { sampler.add(row.key().1, row.value()) }
  sampler.samples()
}

pub fn work_out(state: State, window: Window, pairs: [Pair]) -> List<Link> {
  var samples = Map<Text, Samples>()  // Each zone is read once, however many neighbors it has.
  for pair in pairs {
    for zone in [pair.first[..], pair.second[..]] {
      if not samples.has(zone) { samples[zone] = samples_in(state, zone, window) }
    }
  }

  search = state.tuning.search()
  pairs.map(pair => Link { pair, fit: search.best_fit(samples[pair.first], samples[pair.second]) })
}
