// Loads a batch of policies, assesses them again, and lists what that changes. It stores nothing:
// books.stet stores the answer, and previews.stet only adds it up.
import sql { Row }
import server/db { Tx }
import ./access { User }
import ./assessment
import ./balances { PolicyTotals }
import ./claim_file { Cents, Claim, Status }
import ./deductible { Settlement }
import ./filing { Choices, Event, Filing }

data StoredClaim is Row { policy_id: Int, report: Claim }

// Some policies and all of their claims, as they're stored.
pub type Batch { policies: List<PolicyTotals>, claims: List<StoredClaim> }

pub fn load_batch(edit tx: Tx, user: User, ids: [Int]) -> Batch {
  policies = tx.all<PolicyTotals>(
    "select * from {balances.with_totals(user)} totaled where id = any({ids}) order by id"
  )
  claims = tx.all<StoredClaim>("""
    select claim.*, property.area
    from {access.claims(user)} join {access.properties(user)} on property.id = claim.property_id
    where claim.policy_id = any({ids}) order by claim.id
    """)
  Batch { policies, claims }
}

pub fn Batch.areas(self) -> Set<Text> { Set.of(@claims.map(row => row.report.loss.area)) }

// The columns of a claim that an assessment sets.
pub data Standing { filing: Filing, possible_repeat_of: List<Int>, status: Status }

fn standing(report: Claim) -> Standing {
  Claim { filing, possible_repeat_of, status, .. } = report
  Standing { filing, possible_repeat_of, status }
}

// A claim whose standing has changed.
pub data ClaimChange {
  claim_id: Int,
  policy_id: Int,
  amount_cents: Cents,
  before: Standing,
  after: Standing,
}

pub data PolicySettlement is Row { policy_id: Int, settlement: Settlement }

// A policy whose payable amount has changed.
pub data PayableChange is Row {
  policy_id: Int,
  payable_before_cents: Int,
  payable_after_cents: Int,
  amount_cents: Int,
  paid_cents: Int,
  adjuster_id: Int,
}

pub data Reassessment {
  claim_changes: List<ClaimChange> = [],
  settlements: List<PolicySettlement> = [],  // All of the batch's, whether or not they've changed.
  payable_changes: List<PayableChange> = [],
}

// `events` has to have every current event that struck one of the batch's areas, in order of id.
pub fn Batch.assess(self, events: [Event], choices: Choices) -> Reassessment {
  var found = Reassessment {}
  by_policy = @claims.group_by(row => row.policy_id)
  for policy in @policies {
    rows = by_policy.get(policy.id) else continue  // With no claims, it has nothing to settle.
    assessed =
      assessment.assess(policy.deductible_cents, rows.map(row => row.report), events, choices)
    for at, row in rows { found.add_claim(row, assessed.claims[at]) }
    found.add_settlements(policy, assessed.settlements)
  }

  found
}

fn Reassessment.add_claim(edit self, stored: StoredClaim, assessed: Claim) {
  (before, after) = (standing(stored.report), standing(assessed))
  if after == before { return }
  @claim_changes.push(ClaimChange {
    claim_id: assessed.id,
    policy_id: stored.policy_id,
    amount_cents: assessed.loss.amount_cents,
    before,
    after,
  })
}

fn Reassessment.add_settlements(edit self, policy: PolicyTotals, settlements: [Settlement]) {
  spec payable = settlements.sum(settlement => settlement.payable_cents)
  spec earlier = (old @payable_changes).size

  // A change in what's payable is listed once, with the exact difference and the policy's adjuster.
  // With no change, nothing is.
  claim @payable_changes.size == earlier + if payable == policy.payable_cents { 0 } else { 1 }
  claim @payable_changes[..earlier] == old @payable_changes
  claim every new in @payable_changes[earlier..] {
    new.policy_id == policy.id
      and new.adjuster_id == policy.adjuster_id
      and new.payable_before_cents == policy.payable_cents
      and new.payable_after_cents == payable
      and new.amount_cents == payable - policy.payable_cents
      and new.paid_cents == policy.paid_cents
  }

  for settlement in settlements {
    @settlements.push(PolicySettlement { policy_id: policy.id, settlement })
  }

  payable_cents = settlements.sum(settlement => settlement.payable_cents)
  if payable_cents == policy.payable_cents { return }
  @payable_changes.push(PayableChange {
    policy_id: policy.id,
    payable_before_cents: policy.payable_cents,
    payable_after_cents: payable_cents,
    amount_cents: payable_cents - policy.payable_cents,
    paid_cents: policy.paid_cents,
    adjuster_id: policy.adjuster_id,
  })
}
