import ./samples { roof, storm }

fn event(id: Int, first: Int, last: Int) -> Event {
  Event { id, footprint: storm(["N1"], first, last) }
}

fn Assessment.payable_cents(self) -> Int { @settlements.sum(row => row.payable_cents) }

test "one storm in place of two saves a deductible, and flags the second report of a roof" {
  var windows = roof(3, 6, 2000)
  windows.loss.damage = :windows
  apart =
    assess(1000, [roof(1, 1, 5000), roof(2, 5, 4000), windows], [event(1, 1, 2), event(2, 5, 6)])
  expect apart.payable_cents() == 4000 + 5000

  merged = assess(1000, apart.claims, [event(3, 1, 6)])
  expect merged.claims.map(report => report.status) == [:counted, :flagged, :counted]
  expect merged.payable_cents() == 6000

  // Dividing it again lifts the flag.
  expect assess(1000, merged.claims, [event(1, 1, 2), event(2, 5, 6)]) == apart
}

test "a claim on a day that two storms share waits, and one outside both is unmatched" {
  assessed = assess(0, [roof(1, 3), roof(2, 9)], [event(1, 1, 3), event(2, 3, 5)])
  expect assessed.claims.map(report => report.status) == [:waiting, :unmatched]
  expect assessed.settlements.is_empty()
}

type SomeDay = Int where 1 <= it <= 5

test "assessing again, or in another order, changes nothing" (
  policy_deductible: Cents,
  losses: List<(SomeDay, Cents)>,
  spans: List<(SomeDay, SomeDay)>,
) {
  claims = List.filled_by(losses.size, i => roof(i, losses[i].0, losses[i].1))
  events = List.filled_by(spans.size, i => event(i, spans[i].0, spans[i].1))
  assessed = assess(policy_deductible, claims, events)
  expect assess(policy_deductible, assessed.claims, events) == assessed

  backward = assess(policy_deductible, claims.reversed(), events.reversed())
  expect backward.settlements.sorted_by(row => row.event_id)
    == assessed.settlements.sorted_by(row => row.event_id)
}
