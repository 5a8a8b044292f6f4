// Names and quantities. Each one's range is part of its type, so it's checked once, where it's read
// from a request or from the disk.

pub type Name = Text where is_name(it)

pub type Degrees = Decimal(1)
pub type Celsius = Degrees where -50 <= it <= 120

pub type Megapascals = Decimal(2)
pub type Strength = Megapascals where 0 <= it <= 1_000

// Maturity is time multiplied by how far the concrete is above its mix's datum temperature.
pub type DegreeMinutes = Int where 0 <= it <= 1_000_000_000_000

pub type GapMinutes = Int where 1 <= it <= 24 * 60

// Whole seconds since the start of 1970 (UTC), up to the end of the year 9999.
pub type UnixTime = Int where 0 <= it <= 253_402_300_799

pub fn clock_time(now: Moment) -> UnixTime {
  UnixTime.of(now.seconds()) else panic("the clock is set between 1970 and 9999")
}

fn is_name(text: Str) -> Bool {
  1 <= text.size <= 64
    and text.bytes.all(c => c is 'a'..='z' | 'A'..='Z' | '0'..='9' | '-' | '_' | '.')
}
