// Sums up a period, by counting what its windows' own answers say.
import json { Json }
import ./series { Pair }
import ./views { LagView, WindowView }

pub data ZoneTally is Json { zone: Text, source_windows: Size, led_windows: Size }

// Each zone of these pairs once, with the most often a source first, and then by name.
pub fn tally_zones(pairs: [Pair], windows: [WindowView]) -> List<ZoneTally> {
  var zones = Set<Text>()
  for pair in pairs {
    zones.add(pair.first)
    zones.add(pair.second)
  }

  sources = windows.map(window => Set.of(window.likely_sources))
  followers = windows.map(window => clearly_led_zones(window))
  tallies = zones.keys().map(zone => ZoneTally {
    zone,
    source_windows: sources.count(found => found.has(zone)),
    led_windows: followers.count(found => found.has(zone)),
  })

  tallies.sorted_by(tally => (-tally.source_windows, tally.zone[..]))
}

fn clearly_led_zones(window: WindowView) -> Set<Text> {
  var zones = Set<Text>()
  for lag in window.pairs {
    if lag.clear {
      zones.add(if lag.leader == lag.first { lag.second } else { lag.first })
    }
  }

  zones
}

pub fn consistent_sources(tallies: [ZoneTally]) -> List<Text> {
  tallies
    .filter(tally => tally.source_windows >= 3 and tally.source_windows >= 3 * tally.led_windows)
    .map(tally => tally.zone)
    .sorted()
}

pub data PairTally {
  first: Text,
  second: Text,
  first_led: Size,
  second_led: Size,
  unjudged: Size,
  typical_lag_seconds: Int?,
}

pub PairTally is Json { writes_null = true }

// Each window has to list these pairs, in this order.
pub fn tally_pairs(pairs: [Pair], windows: [WindowView]) -> List<PairTally> {
  List.filled_by(pairs.size, i => tally_pair(pairs[i], windows.map(window => window.pairs[i])))
}

// `lags` has what each window says of this pair.
fn tally_pair(pair: Pair, lags: [LagView]) -> PairTally {
  clear_lags = lags.filter_map(lag => if lag.clear { lag.lag_seconds } else { none })
  first_leads = clear_lags.filter(seconds => seconds > 0)
  second_leads = clear_lags.filter(seconds => seconds < 0)
  PairTally {
    first: pair.first,
    second: pair.second,
    first_led: first_leads.size,
    second_led: second_leads.size,
    unjudged: lags.count(lag => lag.zero_lag_correlation is none),
    typical_lag_seconds: typical_lag(first_leads, second_leads),
  }
}

// The median of the longer list. Of two middle lags it takes the one nearer to zero, which is the
// lower of the first zone's leads, and the higher of the second's, since those are negative.
fn typical_lag(first_leads: [Int], second_leads: [Int]) -> Int? {
  if first_leads.size > second_leads.size {
    return first_leads.sorted()[(first_leads.size - 1) / 2]
  }

  if second_leads.size > first_leads.size { return second_leads.sorted()[second_leads.size / 2] }
  none
}
