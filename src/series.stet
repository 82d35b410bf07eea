// Zones, and what their series are made of.
import json { Json }

// The name of a zone or a sensor. It's safe in a path and in a file's name.
pub type Name = Text where is_name(it), "must be 1 to 64 of a-z, 0-9, - and _"

const name_letters = ascii_set_where(c => c is 'a'..='z' | '0'..='9' | '-' | '_')

fn is_name(text: Str) -> Bool {
  1 <= text.size <= 64 and text.bytes.all(c => name_letters.has(c))
}

// Two zones. Their order decides the sign of a lag.
pub data Pair is Json { first: Text, second: Text }

// Relative humidity, in percent.
pub type Percent = Decimal(2)
pub type Humidity = Percent where 0 <= it <= 100

// RFC 3339 has the years 0 to 9999. The first and last are left for the ends of windows.
const start_of_year_1 = -62_135_596_800
const end_of_year_9998 = 253_370_764_800
const longest_window = 60 * 24 * 3_600

pub type ReadingTime = Moment
  where start_of_year_1 <= it.seconds() < end_of_year_9998, "must be in the years 1 to 9998"

// A time that can be asked about, which includes the start and the end of any reading's window.
pub type Time = Moment
  where start_of_year_1 - longest_window <= it.seconds() < end_of_year_9998 + longest_window,
    "must be within 60 days of the years 1 to 9998"

pub data Reading { at: ReadingTime, humidity: Humidity }

expect is_name("bay-1") and not is_name("") and not is_name("Bay 1") and not is_name("a".repeat(65))
