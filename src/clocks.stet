// Allowing for a sensor whose clock is off.

// The seconds to add to the times that a sensor sends, so it's positive for a slow clock.
pub type Offset = Int where -3_600 <= it <= 3_600
