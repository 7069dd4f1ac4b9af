import ./samples { filed, roof }

fn amounts(settlements: [Settlement]) -> List<(Int, Int, Int)> {
  settlements.map(row => (row.event_id, row.deductible_cents, row.payable_cents))
}

test "an event's claims share one deductible, and another event has its own" {
  claims = [
    filed(roof(1, 1, 60_001), 8),
    filed(roof(2, 5, 250_000), 9),
    filed(roof(3, 2, 70_000), 8),
  ]
  expect amounts(settle(100_000, claims)) == [(8, 100_000, 30_001), (9, 100_000, 150_000)]
}

test "a household bears no more than it lost" {
  expect amounts(settle(1000, [filed(roof(1, 1, 999), 8)])) == [(8, 999, 0)]
  expect amounts(settle(1000, [filed(roof(1, 1, 1000), 8)])) == [(8, 1000, 0)]
  expect amounts(settle(1000, [filed(roof(1, 1, 1001), 8)])) == [(8, 1000, 1)]
  expect amounts(settle(0, [filed(roof(1, 1, 5), 8)])) == [(8, 0, 5)]
  expect settle(1000, []).is_empty()
}

test "a claim that's waiting, flagged, a repeat or withdrawn adds nothing" {
  var report = filed(roof(2, 1, 5000), 8)
  match each(0..4) {
    0 => report.filing = report.filing.with_candidates([8, 9])
    1 => report.possible_repeat_of = [1]
    2 => report.review.repeat_of = 1
    else => report.loss.is_withdrawn = true
  }

  report.status = report.new_status(is_original_out: false)
  expect settle(1000, [report]).is_empty()
}
