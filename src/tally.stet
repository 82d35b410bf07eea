// Sums up a period, by counting what its windows' own answers say.
import json { Json }
import ./series { Pair }
import ./views { LagView, WindowView }

pub data ZoneTally is Json { zone: Text, source_windows: Size, led_windows: Size }

// Each zone of these pairs once, with the most often a source first, and then by name.
pub fn tally_zones(pairs: [Pair], windows: [WindowView]) -> List<ZoneTally> {
  var zones = Set<Text>()
  for pair in pairs {
    zones.add(pair.first)
    zones.add(pair.second)
  }

  sources = windows.map(window => Set.of(window.likely_sources))
  followers = windows.map(window => clearly_led_zones(window))
  tallies = zones.keys().map(zone => ZoneTally {
    zone,
    source_windows: sources.count(found => found.has(zone)),
    led_windows: followers.count(found => found.has(zone)),
  })

  tallies.sorted_by(tally => (-tally.source_windows, tally.zone[..]))
}

fn clearly_led_zones(window: WindowView) -> Set<Text> {
  var zones = Set<Text>()
  for lag in window.pairs {
    if lag.clear {
      zones.add(if lag.leader == lag.first { lag.second } else { lag.first })
    }
  }

  zones
}

pub fn consistent_sources(tallies: [ZoneTally]) -> List<Text> {
  tallies
    .filter(tally => tally.source_windows >= 3 and tally.source_windows >= 3 * tally.led_windows)
    .map(tally => tally.zone)
    .sorted()
}
