// Keeps what's stored about a policy in step with its assessment, and writes an adjustment whenever
// that changes what's payable. Nothing else writes settlements or adjustments.
import json { Json }
import sql { Row }
import server/db { Tx }
import ./access { User }
import ./assessment
import ./balances { PolicyTotals }
import ./batches { affected_by, in_batches }
import ./claim_file { Cents, Claim, Status }
import ./deductible { Settlement }
import ./events { Draft, Replacement }
import ./filing { Choices, Event, Filing }
import ./locks { LockedEvents, LockedPolicy }

pub type Cause =
  | regrouping
  | claim_recorded
  | event_chosen
  | repeat_reviewed
  | claim_corrected
  | policy_corrected
  | property_corrected

pub Cause is Json
pub Cause is Row

pub data Origin is Row { cause: Cause, claim_id: Int? = none, regrouping_id: Int? = none }

// Call this after any change to a policy's claims, properties or deductible.
pub fn reassess(edit tx: Tx, policy: LockedPolicy, cause: Cause, claim_id: Int? = none) {
  // A batch writes to whole tables, so it's given just the policy that the caller has locked.
  claim before reassess_batch(_, user, ids, _, _) { user == policy.user and ids == [policy.id] }
  claim before reassess_batch(_, _, _, _, choices) { choices.is_empty() }
  claim if succeeds { reassess_batch returned _ }

  reassess_batch(edit tx, policy.user, [policy.id], Origin { cause, claim_id }, Choices())
}

// Reassesses each policy that has a claim within an event that the regrouping retired or added.
pub fn reassess_regrouped(
  edit tx: Tx,
  locked: LockedEvents,
  regrouping_id: Int,
  change: Replacement,
  choices: Choices,
) {
  // No policy that was found is skipped, however the batches fall.
  claim if succeeds {
    any affected_by(_, _, asked) returned affected {
      identical(asked, change)
        and every workload in affected { is_reassessed(workload.policy_id, regrouping_id) }
    }
  }

  claim before reassess_batch(_, _, _, _, given) { identical(given, choices) }

  user = locked.manager.user
  batches = in_batches(affected_by(edit tx, user, change))
  for at, ids in batches {
    invariant every done in batches[..at], id in done { is_reassessed(id, regrouping_id) }

    reassess_batch(edit tx, user, ids, Origin { cause: :regrouping, regrouping_id }, choices)
  }
}

spec fn is_reassessed(policy_id: Int, regrouping_id: Int) -> Bool {
  any reassess_batch(_, _, ids, origin, _) returned _ {
    ids.has(policy_id) and origin.regrouping_id == regrouping_id
  }
}

data StoredClaim is Row { policy_id: Int, report: Claim }
data StoredSettlement is Row { policy_id: Int, settlement: Settlement }

// The columns of a claim that an assessment sets.
data Standing { filing: Filing, possible_repeat_of: List<Int>, status: Status }

fn standing(report: Claim) -> Standing {
  Claim { filing, possible_repeat_of, status, .. } = report
  Standing { filing, possible_repeat_of, status }
}

// Most of a storm's claims end up with the same standing, so one statement stores many of them.
fn store_standing(edit tx: Tx, user: User, claim_ids: [Int], new: Standing) {
  // A new field won't compile until it's listed here.
  Standing { filing: Filing { candidates, event_id, chosen_by }, possible_repeat_of, status } = new
  tx.must_change("""
    update {access.claims(user)}
    set candidates = {candidates}::int8[], event_id = {event_id}, chosen_by = {chosen_by},
      possible_repeat_of = {possible_repeat_of}::int8[], status = {status}
    where id = any({claim_ids})
    """)
}

// What a regrouping did to a claim.
pub data Refiling is Row {
  regrouping_id: Int,
  claim_id: Int,
  policy_id: Int,
  event_before: Int?,
  event_after: Int?,
  status_before: Status,
  status_after: Status,
  possible_repeat_of: List<Int>,
}

pub Refiling is Json { writes_null = true }

pub data NewAdjustment is Row {
  policy_id: Int,
  origin: Origin,
  payable_before_cents: Int,
  payable_after_cents: Int,
  amount_cents: Int,
  paid_cents: Int,
  adjuster_id: Int,
  made_by: Int,
}

// The rows that a batch writes.
data Entries {
  origin: Origin,
  made_by: Int,
  standings: Map<Standing, List<Int>> = Map(),  // The ids of the claims that have changed to each.
  refilings: List<Refiling> = [],
  settlements: List<StoredSettlement> = [],
  adjustments: List<NewAdjustment> = [],
}

fn Entries.add_claim(edit self, stored: StoredClaim, assessed: Claim) {
  (before, after) = (standing(stored.report), standing(assessed))
  if after == before { return }
  if @origin.regrouping_id is some(regrouping_id) {
    @refilings.push(Refiling {
      regrouping_id,
      claim_id: assessed.id,
      policy_id: stored.policy_id,
      event_before: before.filing.event_id,
      event_after: after.filing.event_id,
      status_before: before.status,
      status_after: after.status,
      possible_repeat_of: after.possible_repeat_of,
    })
  }

  @standings.get_or_insert(after, []).push(assessed.id)
}

fn Entries.add_settlements(edit self, policy: PolicyTotals, settlements: [Settlement]) {
  spec payable = settlements.sum(settlement => settlement.payable_cents)
  spec earlier = (old @adjustments).size

  // A change in what's payable is one adjustment, for the exact difference, which names the
  // policy's adjuster and what caused it. With no change, there's none.
  claim @adjustments.size == earlier + if payable == policy.payable_cents { 0 } else { 1 }
  claim @adjustments[..earlier] == old @adjustments
  claim every new in @adjustments[earlier..] {
    new.policy_id == policy.id
      and new.adjuster_id == policy.adjuster_id
      and new.origin == old @origin
      and new.payable_before_cents == policy.payable_cents
      and new.payable_after_cents == payable
      and new.amount_cents == payable - policy.payable_cents
      and new.paid_cents == policy.paid_cents
  }

  for settlement in settlements {
    @settlements.push(StoredSettlement { policy_id: policy.id, settlement })
  }

  payable_cents = settlements.sum(settlement => settlement.payable_cents)
  if payable_cents == policy.payable_cents { return }
  @adjustments.push(NewAdjustment {
    policy_id: policy.id,
    origin: @origin,
    payable_before_cents: policy.payable_cents,
    payable_after_cents: payable_cents,
    amount_cents: payable_cents - policy.payable_cents,
    paid_cents: policy.paid_cents,
    adjuster_id: policy.adjuster_id,
    made_by: @made_by,
  })
}

// Some policies and all of their claims, as they're stored.
data Batch { policies: List<PolicyTotals>, claims: List<StoredClaim> }

fn load_batch(edit tx: Tx, user: User, ids: [Int]) -> Batch {
  policies = tx.all<PolicyTotals>(
    "select * from {balances.with_totals(user)} totaled where id = any({ids}) order by id"
  )
  claims = tx.all<StoredClaim>("""
    select claim.*, property.area
    from {access.claims(user)} join {access.properties(user)} on property.id = claim.property_id
    where claim.policy_id = any({ids}) order by claim.id
    """)
  Batch { policies, claims }
}

fn Batch.areas(self) -> Set<Text> { Set.of(@claims.map(row => row.report.loss.area)) }

fn Entries.add_batch(edit self, batch: Batch, current: [Event], choices: Choices) {
  by_policy = batch.claims.group_by(row => row.policy_id)
  for policy in batch.policies {
    rows = by_policy.get(policy.id) else continue  // With no claims, it has nothing to settle.
    assessed =
      assessment.assess(policy.deductible_cents, rows.map(row => row.report), current, choices)
    for at, row in rows { @add_claim(row, assessed.claims[at]) }
    @add_settlements(policy, assessed.settlements)
  }
}

fn reassess_batch(edit tx: Tx, user: User, ids: [Int], origin: Origin, choices: Choices) {
  batch = load_batch(edit tx, user, ids)
  var entries = Entries { origin, made_by: user.id }
  entries.add_batch(batch, events.current_in(edit tx, user, batch.areas()), choices)

  for new, claim_ids in entries.standings { store_standing(edit tx, user, claim_ids, new) }
  tx.execute("delete from {access.all_settlements()} where policy_id = any({ids})")
  _ = tx.insert_all(access.all_settlements(), entries.settlements)
  _ = tx.insert_all(access.all_adjustments(), entries.adjustments)
  _ = tx.insert_all(access.all_refilings(), entries.refilings)
}

pub data Refiled { id: Int, amount_cents: Cents, status: Status, candidates: List<Int> }
pub data Forecast { refiled: List<Refiled>, adjustments: List<NewAdjustment> }

// What `reassess_batch` would store for these policies, if the events were as drafted.
pub fn forecast(edit tx: Tx, user: User, ids: [Int], draft: Draft, choices: Choices) -> Forecast {
  batch = load_batch(edit tx, user, ids)
  var entries = Entries { origin: Origin { cause: :regrouping }, made_by: user.id }
  entries.add_batch(batch, draft.current_in(edit tx, user, batch.areas()), choices)

  amounts = Map.of(batch.claims, row => (row.report.id, row.report.loss.amount_cents))
  var refiled = List<Refiled>()
  for new, claim_ids in entries.standings {
    for id in claim_ids {
      amount_cents = amounts.get(id) else panic("the claim is in the batch")
      refiled.push(Refiled {
        id,
        amount_cents,
        status: new.status,
        candidates: new.filing.candidates,
      })
    }
  }

  Forecast { refiled, adjustments: entries.adjustments }
}
