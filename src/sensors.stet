// How a zone's sensors count toward its samples.
import ./clocks { Offset }

pub type Counting = with_offset(Offset) | ignored

// One zone's sensors, by name. One that isn't listed counts with an offset of 0.
pub data Sensors { listed: Map<Text, Counting> }

pub fn Sensors.counting(self, sensor: Str) -> Counting { @listed.get(sensor) else :with_offset(0) }

// Each offset that a sensor may count with, highest first. An ignored sensor has none here, since
// no window has to look for its readings.
pub fn Sensors.offsets_in_use(self) -> List<Offset> {
  claim result.strictly_sorted((a, b) => a > b)
  claim every offset: Offset {
    result.has(offset)
      == (offset == 0 or any sensor: Text { @counting(sensor) == :with_offset(offset) })
  }

  var in_use = Set<Offset>()
  in_use.add(0)
  for _, counting in @listed {
    invariant every offset: Offset {
      in_use.has(offset)
        == (offset == 0 or any sensor: Text {
          not _rest.has(sensor) and @listed.get(sensor) == some(:with_offset(offset))
        })
    }

    if counting is :with_offset(offset) { in_use.add(offset) }
  }

  in_use.keys().sorted().reversed()
}
