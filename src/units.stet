// The program's names and measures. Those that a request may hold are tested as it's read, and
// their ranges are far wider than a municipality needs.
import time

// What an engineer calls an area, a section or a route. It appears in paths.
pub type Id = Text
  where 1 <= it.size <= 64 and it.bytes.all(c => c.is_letter() or c.is_digit() or c is '-' | '_'),
    "must be 1 to 64 ASCII letters, digits, hyphens or underscores"

pub type Name = Text
  where not it.is_blank() and it.char_count() <= 200, "must be 1 to 200 characters"

pub type Reason = Text
  where not it.is_blank() and it.char_count() <= 10_000, "must be 1 to 10,000 characters"

pub type Length = Int where 1 <= it <= 100_000      // in meters
pub type Distance = Int where 0 <= it <= 2_000_000  // in meters from the start of a route

pub type Tenths = Decimal(1)
pub type Hundredths = Decimal(2)

pub type Width = Hundredths where 0 < it <= 30   // in meters
pub type Rate = Tenths where 0 <= it <= 1000     // in grams per square meter
pub type Strength = Tenths where 0 <= it <= 100  // salt as a percentage of the mass
pub type BrineStrength = Tenths where 0.1 <= it <= 100

pub type Count = Int where 0 <= it <= 1000       // of storms, or of another kind of weather
pub type RatePercent = Int where 1 <= it <= 300  // of a section's normal rate
pub type AllowanceGrams = Int where 0 <= it <= 1_000_000_000_000

// Salt, in grams or milligrams. With the largest map and forecast, an area's needs don't fit in an
// Int.
pub type Amount = i128 where it >= 0

// A winter runs from 1 July to 30 June, and is named by the year in which it begins.
pub type Winter = Int

pub fn winter_at(now: Moment) -> Winter {
  // Only the change from June to July matters, and Finland is then three hours ahead of UTC.
  today = time.date(now + 3h)
  if today.month >= 7 { today.year } else { today.year - 1 }
}
