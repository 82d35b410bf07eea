// Zones, and what their series are made of.
import json { Json }

// The name of a zone or a sensor. It's safe in a path and in a file's name.
pub type Name = Text where is_name(it), "must be 1 to 64 of a-z, 0-9, - and _"

const name_letters = ascii_set_where(c => c is 'a'..='z' | '0'..='9' | '-' | '_')

fn is_name(text: Str) -> Bool {
  1 <= text.size <= 64 and text.bytes.all(c => name_letters.has(c))
}

// Two zones. Their order decides the sign of a lag.
pub data Pair is Json { first: Text, second: Text }

// Relative humidity, in percent.
pub type Percent = Decimal(2)
pub type Humidity = Percent where 0 <= it <= 100

// RFC 3339 has the years 0 to 9999. The first and last are left for the ends of a time's window.
pub type Time = Moment
  where -62_135_596_800 <= it.seconds() < 253_370_764_800, "must be in the years 1 to 9998"

pub data Reading { at: Time, humidity: Humidity }

expect is_name("bay-1") and not is_name("") and not is_name("Bay 1") and not is_name("a".repeat(65))
