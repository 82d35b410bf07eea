// Deciding which zones are likely sources of the damp, from one window's lags.
part proofs/sources

import json { Json }
import ./correlation { Correlation, Millionths }
import ./lags { Fit }
import ./series { Pair }

// Two neighbors, their best fit in a window, and how well they correlate there with no lag.
pub data Link is Json { pair: Pair, fit: Fit?, zero_lag_correlation: Correlation? }

pub fn Link.leader(self) -> Str? {
  claim result == match @fit?.lag {
    some(lag) if lag > 0 => some(@pair.first[..])
    some(lag) if lag < 0 => some(@pair.second[..])
    else => none
  }

  lag = try @fit?.lag
  if lag > 0 { @pair.first } else if lag < 0 { @pair.second } else { none }
}

// A share of what the correlation at lag 0 falls short of 1.
pub type Gain = Millionths where 0 <= it <= 1

pub data Thresholds { min_correlation: Correlation, min_gain: Gain }

// Whether `best` beats `rival` by at least min_gain * (1 - at_zero), with nothing rounded.
pub spec fn Thresholds.has_margin(
  self,
  best: Correlation,
  rival: Correlation,
  at_zero: Correlation,
) -> Bool {
  (best.units - rival.units) * 1_000_000 >= @min_gain.units * (1_000_000 - at_zero.units)
}

// Whether a zone leads, and its lag fits so much better than none that it isn't just the day's
// swing, which correlates at every lag. It has to beat every lag the other way by as much, since
// readings that repeat fit in both directions.
pub fn Link.is_clear(self, thresholds: Thresholds) -> Bool {
  claim never panics
  claim result
    == (@fit is some(fit)
      and fit.lag is some(lag)
      and lag != 0
      and fit.correlation >= thresholds.min_correlation
      and match @zero_lag_correlation {
        some(at_zero) => thresholds.has_margin(fit.correlation, at_zero, at_zero)
          and (if fit.reverse_correlation is some(other_way) {
            thresholds.has_margin(fit.correlation, other_way, at_zero)
          })
        none => thresholds.min_gain == 0
      })

  // If any gain is asked for, a clear lead fits better than lag 0 does, or else perfectly.
  claim if result and thresholds.min_gain > 0 {
    @fit is some(fit)
      and @zero_lag_correlation is some(at_zero)
      and (fit.correlation > at_zero or fit.correlation == 1)
  }

  fit = @fit else return false
  if @leader() is none or fit.correlation < thresholds.min_correlation { return false }
  at_zero = @zero_lag_correlation else return thresholds.min_gain == 0
  runner_up = if fit.reverse_correlation is some(other_way) {
    max(at_zero, other_way)
  } else {
    at_zero
  }

  // Both sides have twelve places, so nothing is rounded.
  (fit.correlation.units - runner_up.units) * 1_000_000
    >= thresholds.min_gain.units * (1_000_000 - at_zero.units)
}

// Whether `zone` is one of the two, and they correlate at least this strongly.
pub spec fn correlates_strongly(link: Link, zone: Str, min_correlation: Correlation) -> Bool {
  (link.pair.first == zone or link.pair.second == zone)
    and link.fit is some(fit)
    and fit.correlation >= min_correlation
}

// A likely source clearly leads some neighbor, and leads all that it correlates strongly with.
pub fn likely_sources(links: [Link], thresholds: Thresholds) -> List<Text> {
  spec min_correlation = thresholds.min_correlation
  claim every zone: Text {
    result.has(zone)
      == ((any link in links { link.is_clear(thresholds) and link.leader() == zone })
        and (every link in links {
          if correlates_strongly(link, zone, min_correlation) { link.leader() == zone }
        }))
  }

  // A grower is never sent to a zone that clearly turned damp after its neighbor.
  claim every link in links {
    if link.pair.first != link.pair.second
        and link.fit is some(fit)
        and fit.correlation >= min_correlation
        and fit.lag is some(lag) {
      not result.has(if lag > 0 { link.pair.second } else { link.pair.first })
    }
  }

  var leaders = Set<Text>(), others = Set<Text>()
  for at, link in links {
    invariant every zone: Text {
      leaders.has(zone)
        == any i in 0..at { links[i].is_clear(thresholds) and links[i].leader() == zone }
    }

    invariant every zone: Text {
      others.has(zone) == any i in 0..at {
        correlates_strongly(links[i], zone, min_correlation) and links[i].leader() != zone
      }
    }

    fit = link.fit else continue
    if fit.correlation < thresholds.min_correlation { continue }
    Pair { first, second } = link.pair
    if link.leader() != first { others.add(first) }
    if link.leader() != second { others.add(second) }
    if link.is_clear(thresholds) and link.leader() is some(leader) { leaders.add(leader) }
  }

  leaders.keys().filter(zone => not others.has(zone)).sorted()
}
