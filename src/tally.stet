// Sums up a period, by counting what its windows' own answers say.
import json { Json }
import ./series { Pair }
import ./views { LagView, WindowView }

pub data ZoneTally is Json { zone: Text, source_windows: Size, led_windows: Size }

// Each zone of these pairs once, with the most often a source first, and then by name.
pub fn tally_zones(pairs: [Pair], windows: [WindowView]) -> List<ZoneTally> {
  claim every zone: Text {
    (any tally in result { tally.zone == zone })
      == any pair in pairs { pair.first == zone or pair.second == zone }
  }

  claim every tally in result {
    tally.source_windows == windows.count(window => window.likely_sources.has(tally.zone))
      and tally.led_windows == windows.count(window => is_clearly_led(window, tally.zone))
  }

  claim every i in 1..result.size {
    result[i - 1].source_windows > result[i].source_windows
      or (result[i - 1].source_windows == result[i].source_windows
        and result[i - 1].zone < result[i].zone)
  }

  sources = windows.map(window => Set.of(window.likely_sources))
  followers = windows.map(window => clearly_led_zones(window))
  tallies = zones_of(pairs).map(zone => ZoneTally {
    zone,
    source_windows: sources.count(found => found.has(zone)),
    led_windows: followers.count(found => found.has(zone)),
  })

  tallies.sorted_by(tally => (-tally.source_windows, tally.zone[..]))
}

fn zones_of(pairs: [Pair]) -> List<Text> {
  claim every zone: Text {
    result.has(zone) == any pair in pairs { pair.first == zone or pair.second == zone }
  }

  claim every i in 0..result.size {
    every j in 0..i { result[i] != result[j] }
  }

  var zones = Set<Text>()
  for at, pair in pairs {
    invariant every zone: Text {
      zones.has(zone) == any i in 0..at { pairs[i].first == zone or pairs[i].second == zone }
    }

    zones.add(pair.first)
    zones.add(pair.second)
  }

  zones.keys()
}

spec fn is_clearly_led(window: WindowView, zone: Text) -> Bool {
  any lag in window.pairs {
    lag.clear
      and ((lag.second == zone and lag.leader == lag.first)
        or (lag.first == zone and lag.leader != lag.first))
  }
}

fn clearly_led_zones(window: WindowView) -> Set<Text> {
  claim every zone: Text { result.has(zone) == is_clearly_led(window, zone) }

  var zones = Set<Text>()
  for lag in window.pairs {
    if lag.clear {
      zones.add(if lag.leader == lag.first { lag.second } else { lag.first })
    }
  }

  zones
}

pub fn consistent_sources(tallies: [ZoneTally]) -> List<Text> {
  claim result.is_sorted()
  claim every zone: Text {
    result.has(zone) == any tally in tallies {
      tally.zone == zone and tally.source_windows >= max(3, 3 * tally.led_windows)
    }
  }

  tallies
    .filter(tally => tally.source_windows >= 3 and tally.source_windows >= 3 * tally.led_windows)
    .map(tally => tally.zone)
    .sorted()
}

pub data PairTally {
  first: Text,
  second: Text,
  first_led: Size,
  second_led: Size,
  unjudged: Size,
  typical_lag_seconds: Int?,
}

pub PairTally is Json { writes_null = true }

// Each window has to list these pairs, in this order.
pub fn tally_pairs(pairs: [Pair], windows: [WindowView]) -> List<PairTally> {
  require every window in windows { window.pairs.size == pairs.size }

  claim result.size == pairs.size
  claim every i, tally in result {
    tally == tally_pair(pairs[i], windows.map(window => window.pairs[i]))
  }

  claim every i, tally in result {
    if tally.typical_lag_seconds is some(seconds) {
      any window in windows {
        window.pairs[i].clear and window.pairs[i].lag_seconds == seconds
      }
    }
  }

  List.filled_by(pairs.size, i => tally_pair(pairs[i], windows.map(window => window.pairs[i])))
}

// How many clear lags are more than `low` seconds, and less than `high`.
spec fn count_clear(lags: [LagView], low: Int, high: Int) -> Int {
  lags.count(lag => lag.clear and lag.lag_seconds is some(seconds) and low < seconds < high)
}

// `lags` has what each window says of this pair.
fn tally_pair(pair: Pair, lags: [LagView]) -> PairTally {
  claim result.first == pair.first and result.second == pair.second
  claim result.first_led == lags.count(lag => lag.clear and (lag.lag_seconds else 0) > 0)
  claim result.second_led == lags.count(lag => lag.clear and (lag.lag_seconds else 0) < 0)
  claim result.unjudged == lags.count(lag => lag.zero_lag_correlation is none)
  claim match result.typical_lag_seconds {
    some(seconds) => (any lag in lags { lag.clear and lag.lag_seconds == seconds })
      and (seconds > 0) == (result.first_led > result.second_led)
      and (seconds < 0) == (result.first_led < result.second_led)
    none => result.first_led == result.second_led
  }

  // Under half of the clear lags in its direction are nearer to zero, and at most half are further.
  claim if result.typical_lag_seconds is some(median) {
    if median > 0 {
      2 * count_clear(lags, 0, median) < result.first_led <= 2 * count_clear(lags, 0, median + 1)
    } else {
      2 * count_clear(lags, median, 0) < result.second_led <= 2 * count_clear(lags, median - 1, 0)
    }
  }

  var first_leads = List<Int>(), second_leads = List<Int>()
  for at, lag in lags {
    invariant every bound: Int {
      first_leads.count(seconds => seconds < bound) == count_clear(lags[..at], 0, bound)
        and second_leads.count(seconds => seconds > bound) == count_clear(lags[..at], bound, 0)
    }

    if not lag.clear { continue }
    seconds = lag.lag_seconds else continue
    if seconds > 0 { first_leads.push(seconds) }
    if seconds < 0 { second_leads.push(seconds) }
  }

  PairTally {
    first: pair.first,
    second: pair.second,
    first_led: first_leads.size,
    second_led: second_leads.size,
    unjudged: lags.count(lag => lag.zero_lag_correlation is none),
    typical_lag_seconds: typical_lag(first_leads, second_leads),
  }
}

// The median of the longer list. Of two middle lags it takes the one nearer to zero, which is the
// lower of the first zone's leads, and the higher of the second's, since those are negative.
fn typical_lag(first_leads: [Int], second_leads: [Int]) -> Int? {
  claim (result is none) == (first_leads.size == second_leads.size)
  claim if result is some(median) and first_leads.size > second_leads.size {
    first_leads.has(median)
      and 2 * first_leads.count(lag => lag < median) < first_leads.size
      and first_leads.size <= 2 * first_leads.count(lag => lag <= median)
  }

  claim if result is some(median) and second_leads.size > first_leads.size {
    second_leads.has(median)
      and 2 * second_leads.count(lag => lag > median) < second_leads.size
      and second_leads.size <= 2 * second_leads.count(lag => lag >= median)
  }

  if first_leads.size > second_leads.size {
    return first_leads.sorted()[(first_leads.size - 1) / 2]
  }

  if second_leads.size > first_leads.size { return second_leads.sorted()[second_leads.size / 2] }
  none
}
