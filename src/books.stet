// Keeps what's stored about a policy in step with its assessment, and writes an adjustment whenever
// that changes what's payable. Nothing else writes settlements or adjustments.
import json { Json }
import sql { Row }
import server/db { Tx }
import ./access { User }
import ./batches { affected_by, in_batches }
import ./claim_file { Status }
import ./events { Replacement }
import ./filing { Choices, Filing }
import ./locks { LockedEvents, LockedPolicy }
import ./reassessment { ClaimChange, PayableChange, Standing }

pub type Cause =
  | regrouping
  | claim_recorded
  | event_chosen
  | repeat_reviewed
  | claim_corrected
  | policy_corrected
  | property_corrected

pub Cause is Json
pub Cause is Row

data Origin is Row { cause: Cause, claim_id: Int? = none, regrouping_id: Int? = none }

// Call this after any change to a policy's claims, properties or deductible.
pub fn reassess(edit tx: Tx, policy: LockedPolicy, cause: Cause, claim_id: Int? = none) {
  // A batch writes to whole tables, so it's given just the policy that the caller has locked.
  claim before reassess_batch(_, user, ids, _, _) { user == policy.user and ids == [policy.id] }
  claim before reassess_batch(_, _, _, _, choices) { choices.is_empty() }
  claim if succeeds { reassess_batch returned _ }

  reassess_batch(edit tx, policy.user, [policy.id], Origin { cause, claim_id }, Choices())
}

// Reassesses each policy that has a claim within an event that the regrouping retired or added.
pub fn reassess_regrouped(
  edit tx: Tx,
  locked: LockedEvents,
  regrouping_id: Int,
  change: Replacement,
  choices: Choices,
) {
  // No policy that was found is skipped, however the batches fall.
  claim if succeeds {
    any affected_by(_, _, asked) returned affected {
      identical(asked, change)
        and every workload in affected { is_reassessed(workload.policy_id, regrouping_id) }
    }
  }

  claim before reassess_batch(_, _, _, _, given) { identical(given, choices) }

  user = locked.manager.user
  batches = in_batches(affected_by(edit tx, user, change))
  for at, ids in batches {
    invariant every done in batches[..at], id in done { is_reassessed(id, regrouping_id) }

    reassess_batch(edit tx, user, ids, Origin { cause: :regrouping, regrouping_id }, choices)
  }
}

spec fn is_reassessed(policy_id: Int, regrouping_id: Int) -> Bool {
  any reassess_batch(_, _, ids, origin, _) returned _ {
    ids.has(policy_id) and origin.regrouping_id == regrouping_id
  }
}

fn reassess_batch(edit tx: Tx, user: User, ids: [Int], origin: Origin, choices: Choices) {
  batch = reassessment.load_batch(edit tx, user, ids)
  found = batch.assess(events.current_in(edit tx, user, batch.areas()), choices)

  store_standings(edit tx, user, found.claim_changes)
  tx.execute("delete from {access.all_settlements()} where policy_id = any({ids})")
  _ = tx.insert_all(access.all_settlements(), found.settlements)
  adjustments = adjustments_for(found.payable_changes, origin, made_by: user.id)
  _ = tx.insert_all(access.all_adjustments(), adjustments)
  if origin.regrouping_id is some(regrouping_id) {
    refilings = found.claim_changes.map(change => Refiling(regrouping_id, change))
    _ = tx.insert_all(access.all_refilings(), refilings)
  }
}

// Most of a storm's claims end up with the same standing, so one statement stores many of them.
fn store_standings(edit tx: Tx, user: User, changes: [ClaimChange]) {
  var by_standing = Map<Standing, List<Int>>()
  for change in changes {
    by_standing.get_or_insert(change.after, []).push(change.claim_id)
  }

  for new, claim_ids in by_standing {
    // A new field won't compile until it's listed here.
    Standing { filing, possible_repeat_of, status } = new
    Filing { candidates, event_id, chosen_by } = filing
    tx.must_change("""
      update {access.claims(user)}
      set candidates = {candidates}::int8[], event_id = {event_id}, chosen_by = {chosen_by},
        possible_repeat_of = {possible_repeat_of}::int8[], status = {status}
      where id = any({claim_ids})
      """)
  }
}

data NewAdjustment is Row { change: PayableChange, origin: Origin, made_by: Int }

fn adjustments_for(changes: [PayableChange], origin: Origin, made_by: Int) -> List<NewAdjustment> {
  // Each change is one adjustment, which says what caused it.
  claim result.size == changes.size
  claim every i in 0..changes.size {
    result[i].change == changes[i] and result[i].origin == origin
  }

  changes.map(change => NewAdjustment { change, origin, made_by })
}

// The row that records what a regrouping did to a claim.
pub data Refiling is Row {
  regrouping_id: Int,
  claim_id: Int,
  policy_id: Int,
  event_before: Int?,
  event_after: Int?,
  status_before: Status,
  status_after: Status,
  possible_repeat_of: List<Int>,
}

pub Refiling is Json { writes_null = true }

fn Refiling.new(regrouping_id: Int, change: ClaimChange) -> Refiling {
  Refiling {
    regrouping_id,
    claim_id: change.claim_id,
    policy_id: change.policy_id,
    event_before: change.before.filing.event_id,
    event_after: change.after.filing.event_id,
    status_before: change.before.status,
    status_after: change.after.status,
    possible_repeat_of: change.after.possible_repeat_of,
  }
}
