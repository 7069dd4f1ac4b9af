// Where and when a storm struck.
import sql { Row }
import time { Date }

// A postal code, a county or any other code that the insurer uses. Only one spelling is accepted,
// so that a property can't miss its event over a space or a small letter.
pub type Area = Text
  where 1 <= it.size <= 32 and it.bytes.all(b => b is 'A'..='Z' | '0'..='9' | '-'),
    "must be 1 to 32 capital letters, digits or hyphens"

pub type Day = Date where 1900 <= it.year <= 9999, "must be in the years 1900 to 9999"

// Both days are included.
pub data Footprint { areas: Set<Text>, first_day: Date, last_day: Date }
pub Footprint is Row

pub fn Footprint.covers(self, area: Str, day: Date) -> Bool {
  claim result == (@areas.has(area) and not day < @first_day and not @last_day < day)

  @first_day <= day <= @last_day and @areas.has(area)
}

// Two storms that were really one also blew on the days between them.
pub fn Footprint.merged_with(take self, other: Footprint) -> Footprint {
  // No loss that either storm covered is left out.
  claim every area: Text, day: Date {
    if (old self).covers(area, day) or other.covers(area, day) { result.covers(area, day) }
  }

  @areas.add_all(other.areas)
  @first_day = min(@first_day, other.first_day)
  @last_day = max(@last_day, other.last_day)
  self
}

pub fn Footprint.is_within(self, whole: Footprint) -> Bool {
  claim every area: Text, day: Date {
    if result and @covers(area, day) { whole.covers(area, day) }
  }

  whole.areas.has_all(@areas) and whole.first_day <= @first_day and @last_day <= whole.last_day
}
