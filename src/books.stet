// Keeps what's stored about a policy in step with its assessment.
import sql { Row }
import server/db { Tx }
import ./access { User }
import ./assessment
import ./claim_file { Cents, Claim, Status }
import ./events
import ./filing { Filing }
import ./locks { LockedEvents, LockedPolicy }

data Policy is Row { id: Int, deductible_cents: Cents }
data StoredClaim is Row { policy_id: Int, report: Claim, status: Status }

// The columns of a claim that an assessment sets.
data Standing is Row { id: Int, filing: Filing, possible_repeat_of: List<Int>, status: Status }

fn standing(report: Claim, status: Status) -> Standing {
  Standing {
    id: report.id,
    filing: report.filing,
    possible_repeat_of: report.possible_repeat_of,
    status,
  }
}

// Call this after any change to a policy's claims, properties or deductible.
pub fn reassess(edit tx: Tx, policy: LockedPolicy) {
  reassess_batch(edit tx, policy.user, [policy.id])
}

data Workload is Row { policy_id: Int, claims: Int }

// A large storm is assessed a few thousand claims at a time, to keep memory small.
const batch_claims = 2000

// Reassesses each policy that has a claim in the area and dates of one of these events.
pub fn reassess_events(edit tx: Tx, locked: LockedEvents, event_ids: [Int]) {
  user = locked.manager.user
  affected = tx.all<Workload>("""
    select policy_id, count(*) as claims from {access.claims(user)}
    where policy_id in (
      select inside.policy_id from {access.events(user)}
        join {access.event_areas(user)} on event_area.event_id = event.id
        join {access.properties(user)} on property.area = event_area.area
        join {access.claims(user)} inside on inside.property_id = property.id
      where event.id = any({event_ids}) and inside.loss_date between event.first_day and event.last_day)
    group by policy_id order by policy_id
    """)

  var batch = List<Int>(), claims = 0
  for at, workload in affected {
    batch.push(workload.policy_id)
    claims += workload.claims
    if claims >= batch_claims or at == affected.size - 1 {
      reassess_batch(edit tx, user, batch)
      batch.clear()
      claims = 0
    }
  }
}

fn reassess_batch(edit tx: Tx, user: User, ids: [Int]) {
  policies =
    tx.all<Policy>("select * from {access.policies(user)} where id = any({ids}) order by id")
  stored = tx.all<StoredClaim>("""
    select claim.*, property.area
    from {access.claims(user)} join {access.properties(user)} on property.id = claim.property_id
    where claim.policy_id = any({ids}) order by claim.id
    """)
  current = events.current_in(edit tx, user, Set.of(stored.map(row => row.report.loss.area)))
  by_policy = stored.group_by(row => row.policy_id)

  for policy in policies {
    rows = by_policy.get(policy.id) else continue
    assessed = assessment.assess(policy.deductible_cents, rows.map(row => row.report), current)
    for at, after in assessed.claims {
      before = standing(rows[at].report, rows[at].status)
      tx.save(access.claims(user), before, standing(after, after.status()))
    }
  }
}
