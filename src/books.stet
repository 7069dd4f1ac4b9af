// Keeps what's stored about a policy in step with its assessment.
import sql { Row }
import server/db { Tx }
import ./access { User }
import ./assessment
import ./claim_file { Cents, Claim, Status }
import ./filing { Filing }
import ./locks { LockedPolicy }

data Policy is Row { id: Int, deductible_cents: Cents }
data StoredClaim is Row { policy_id: Int, report: Claim, status: Status }

// The columns of a claim that an assessment sets.
data Standing is Row { id: Int, filing: Filing, possible_repeat_of: List<Int>, status: Status }

fn standing(report: Claim, status: Status) -> Standing {
  Standing {
    id: report.id,
    filing: report.filing,
    possible_repeat_of: report.possible_repeat_of,
    status,
  }
}

// Call this after any change to a policy's claims, properties or deductible.
pub fn reassess(edit tx: Tx, policy: LockedPolicy) {
  reassess_batch(edit tx, policy.user, [policy.id])
}

fn reassess_batch(edit tx: Tx, user: User, ids: [Int]) {
  policies =
    tx.all<Policy>("select * from {access.policies(user)} where id = any({ids}) order by id")
  stored = tx.all<StoredClaim>("""
    select claim.*, property.area
    from {access.claims(user)} join {access.properties(user)} on property.id = claim.property_id
    where claim.policy_id = any({ids}) order by claim.id
    """)
  by_policy = stored.group_by(row => row.policy_id)

  for policy in policies {
    rows = by_policy.get(policy.id) else continue
    assessed = assessment.assess(policy.deductible_cents, rows.map(row => row.report), [])
    for at, after in assessed.claims {
      before = standing(rows[at].report, rows[at].status)
      tx.save(access.claims(user), before, standing(after, after.status()))
    }
  }
}
