// Values that several modules' tests use.
import time { Date }
import ./claim_file { Cents, Claim, Loss }
import ./filing { Filing }
import ./footprint { Footprint }

pub fn march(day: Int) -> Date { Date.of(2026, 3, day) else panic("March has that day") }

pub fn storm(areas: [Text], first: Int, last: Int) -> Footprint {
  Footprint { areas: Set.of(areas), first_day: march(first), last_day: march(last) }
}

// A claim for the roof of property 1, in the area N1.
pub fn roof(id: Int, day: Int, amount_cents: Cents = 100) -> Claim {
  loss = Loss { property_id: 1, area: "N1", loss_date: march(day), damage: :roof, amount_cents }
  Claim { id, loss }
}

pub fn filed(take report: Claim, event_id: Int) -> Claim {
  Claim { ..report, filing: Filing { candidates: [event_id], event_id }, status: :counted }
}
