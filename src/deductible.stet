// What a policy pays for each event, once the household has borne its deductible.
import json { Json }
import sql { Row }
import ./claim_file { Cents, Claim }

// `deductible_cents` is the part of the loss that the household bears.
pub data Settlement { event_id: Int, loss_cents: Int, deductible_cents: Int, payable_cents: Int }
pub Settlement is Json
pub Settlement is Row

pub fn payable(loss_cents: Int, deductible: Cents) -> Int {
  claim result == max(loss_cents - deductible, 0)

  loss_cents - min(loss_cents, deductible)
}

// Counting two losses as one never pays less, and saves the household at most one deductible.
pub proof fn merging_two_losses(first: Size, second: Size, deductible: Cents) {
  claim 0
    <= payable(first + second, deductible)
      - payable(first, deductible)
      - payable(second, deductible)
    <= deductible
}

pub spec fn loss_in(claims: [Claim], event_id: Int) -> Int {
  claims.sum(report => {
    if report.status is :counted and report.filing.event_id is some(id) and id == event_id {
      report.loss.amount_cents
    } else {
      0
    }
  })
}

// One settlement for each event with a loss, which bears one deductible.
pub spec fn is_settled(settlements: [Settlement], deductible: Int, claims: [Claim]) -> Bool {
  (every row in settlements {
    row.loss_cents == loss_in(claims, row.event_id)
      and row.deductible_cents == min(row.loss_cents, deductible)
      and row.payable_cents == row.loss_cents - row.deductible_cents
  })
    and (every i in 0..settlements.size, j in 0..i {
      settlements[i].event_id != settlements[j].event_id
    })
    and (every report in claims {
      if report.status is :counted {
        any row in settlements { report.filing.event_id == row.event_id }
      }
    })
}

// `claims` are all of one policy's claims, for all of its properties.
pub fn settle(deductible: Cents, claims: [Claim]) -> List<Settlement> {
  proved require every report in claims {
    if report.status is :counted { report.filing.event_id is not none }
  }

  claim is_settled(result, deductible, claims)

  // The household is never charged for claiming, or paid more than it lost.
  claim every row in result { 0 <= row.payable_cents <= loss_in(claims, row.event_id) }

  // Nor is it ever out of pocket by more than one deductible for an event.
  claim every row in result {
    loss_in(claims, row.event_id) - row.payable_cents <= deductible
  }

  var losses = Map<Int, Int>()
  for at, report in claims {
    invariant every id: Int { (losses.get(id) else 0) == loss_in(claims[..at], id) }
    invariant every done in claims[..at] {
      if done.status is :counted { done.filing.event_id is some(id) and losses.has(id) }
    }

    if report.status is :counted and report.filing.event_id is some(event_id) {
      losses.get_or_insert(event_id, 0) += report.loss.amount_cents
    }
  }

  losses.map((event_id, loss_cents) => {
    payable_cents = payable(loss_cents, deductible)
    Settlement { event_id, loss_cents, deductible_cents: loss_cents - payable_cents, payable_cents }
  })
}
