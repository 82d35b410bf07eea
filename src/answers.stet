// Works out a window's lags from the stored readings, and keeps them until they're out of date.
part proofs/answers

import json { Json }
import logging
import server/cached
import server/store
import ./clocks { Offset }
import ./lags { Search }
import ./sampling { same_inputs_give_same_samples, samples_in, samples_of }
import ./series { Pair, Time }
import ./sources { Link }
import ./state { same_revision_means_same_inputs, same_setup_has_same_pairs, State }
import ./tuning { Tuning }
import ./windows { Samples, Window }

// The best fit of the pair's first zone to its second, by the grower's settings.
pub spec fn link_for(state: State, window: Window, pair: Pair) -> Link? {
  first = try samples_of(state, pair.first, window)
  second = try samples_of(state, pair.second, window)
  search = Search {
    max_lag: state.tuning.max_lag_steps,
    min_overlap: state.tuning.min_overlap_steps,
  }

  Link {
    pair,
    fit: search.best_fit(first, second),
    zero_lag_correlation: search.correlation_at(first, second, 0),
  }
}

pub fn work_out(state: State, window: Window, pairs: [Pair]) -> List<Link> {
  claim result.size == pairs.size
  claim every i, link in result { link_for(state, window, pairs[i]) == link }
  claim every link in result {
    if link.fit?.lag is some(lag) { lag.abs() <= state.tuning.max_lag_steps }
  }

  claim every link in result { link.has_best_fit() }

  var samples = Map<Text, Samples>()  // Each zone is read once, however many neighbors it has.
  for pair in pairs {
    invariant every zone, found in samples { samples_of(state, zone, window) == found }

    for zone in [pair.first[..], pair.second[..]] {
      if not samples.has(zone) { samples[zone] = samples_in(state, zone, window) }
    }
  }

  search = state.tuning.search()
  pairs.map(pair => {
    first = samples[pair.first]
    second = samples[pair.second]
    Link {
      pair,
      fit: search.best_fit(first, second),
      zero_lag_correlation: search.correlation_at(first, second, 0),
    }
  })
}

// Whether these are the links that the saved data gives for each pair on the map.
pub spec fn is_answer(links: [Link], state: State, window: Window) -> Bool {
  links.size == state.saved_pairs().size
    and (every i, pair in state.saved_pairs() { link_for(state, window, pair) == links[i] })
}

// The cache's key. A late reading changes the revision, so the earlier entry is never asked for
// again, even if it was still being worked out when the reading came.
data Question is Json { start: Moment, revision: Int }

spec fn question_for(state: State, window: Window) -> Question {
  Question { start: window.start, revision: state.revision(window) }
}

pub data Answer { revision: Int, links: List<Link> }

// The revision and the lags both come from `state`, which doesn't change, so they always match.
pub fn for_window(state: Frozen<State>, window: Window) -> Answer {
  claim before cached.any_answer<Question, List<Link>>(_, _, question, _) {
    question == question_for(state, window)
  }

  claim if succeeds { result.revision == state.revision(window) }
  claim if succeeds {
    any cached.any_answer<Question, List<Link>> returned links { links == result.links }
  }

  revision = store.read_state(state, saved => saved.revision_of(window))
  links = cached.any_answer("window_lags", 24h, Question { start: window.start, revision }, () => {
    claim if succeeds { is_answer(result, state, window) }

    logging.info("working out a window", [("start", "{window.start}"), ("revision", "{revision}")])
    store.read_state(state, saved => work_out(saved, window, saved.pairs()))
  })

  Answer { revision, links }
}
