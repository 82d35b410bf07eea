// What `min_gain` can and can't do to a window's likely sources.
part of sources

// Whether the best fit is at least as good as those at lag 0 and the other way, as it is in any
// window's answer.
pub spec fn Link.has_best_fit(self) -> Bool {
  (if @zero_lag_correlation is some(at_zero) { @fit is some(fit) and at_zero <= fit.correlation })
    and (if @fit is some(fit) and fit.reverse_correlation is some(other_way) {
      other_way <= fit.correlation
    })
}

// Whether a zone correlates strongly with some neighbor, and leads every one that it does.
pub spec fn leads_its_strong_neighbors(links: [Link], zone: Str, strong: Correlation) -> Bool {
  (any link in links { correlates_strongly(link, zone, strong) })
    and (every link in links {
      if correlates_strongly(link, zone, strong) { link.leader() == zone }
    })
}

pub proof fn no_gain_drops_no_source(links: [Link], thresholds: Thresholds, zone: Text) {
  require thresholds.min_gain == 0
  require every link in links { link.has_best_fit() }

  claim likely_sources(links, thresholds).has(zone)
    == leads_its_strong_neighbors(links, zone, thresholds.min_correlation)
}

pub proof fn more_gain_adds_no_source(
  links: [Link],
  low: Thresholds,
  high: Thresholds,
  zone: Text,
) {
  require low.min_correlation == high.min_correlation, low.min_gain <= high.min_gain

  claim if likely_sources(links, high).has(zone) { likely_sources(links, low).has(zone) }
}
