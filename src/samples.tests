// Values that several modules' tests use.
import time { Date }
import ./footprint { Footprint }

pub fn march(day: Int) -> Date { Date.of(2026, 3, day) else panic("March has that day") }

pub fn storm(areas: [Text], first: Int, last: Int) -> Footprint {
  Footprint { areas: Set.of(areas), first_day: march(first), last_day: march(last) }
}
