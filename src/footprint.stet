// Where and when a storm struck.
import sql { Row }
import time { Date }

// A postal code, a county or any other code that the insurer uses. Only one spelling is accepted,
// so that a property can't miss its event over a space or a small letter.
pub type Area = Text
  where 1 <= it.size <= 32 and it.bytes.all(b => b is 'A'..='Z' | '0'..='9' | '-'),
    "must be 1 to 32 capital letters, digits or hyphens"

pub type Day = Date where 1900 <= it.year <= 9999, "must be in the years 1900 to 9999"

// Both days are included.
pub data Footprint { areas: Set<Text>, first_day: Date, last_day: Date }
pub Footprint is Row

pub fn Footprint.covers(self, area: Str, day: Date) -> Bool {
  claim result == (@areas.has(area) and not day < @first_day and not @last_day < day)

  @first_day <= day <= @last_day and @areas.has(area)
}

// Two storms that were really one also blew on the days between them.
pub fn Footprint.merged_with(take self, other: Footprint) -> Footprint {
  // No loss that either storm covered is left out.
  claim every area: Text, day: Date {
    if (old self).covers(area, day) or other.covers(area, day) { result.covers(area, day) }
  }

  // It gains no area, and it runs from the earlier first day to the later last day.
  claim every area: Text {
    result.areas.has(area) == ((old @areas).has(area) or other.areas.has(area))
  }

  claim result.first_day == old @first_day or result.first_day == other.first_day
  claim result.last_day == old @last_day or result.last_day == other.last_day
  claim result.first_day <= old @first_day and result.first_day <= other.first_day
  claim result.last_day >= old @last_day and result.last_day >= other.last_day

  @areas.add_all(other.areas)
  @first_day = min(@first_day, other.first_day)
  @last_day = max(@last_day, other.last_day)
  self
}

pub fn Footprint.is_within(self, whole: Footprint) -> Bool {
  claim every area: Text, day: Date {
    if result and @covers(area, day) { whole.covers(area, day) }
  }

  // It's only false for an area or a day that the whole lacks.
  claim result
    == ((every area in @areas { whole.areas.has(area) })
      and not @first_day < whole.first_day
      and not whole.last_day < @last_day)

  whole.areas.has_all(@areas) and whole.first_day <= @first_day and @last_day <= whole.last_day
}
