// What's payable on each policy, and what it has been paid. Both are added up when they're read.
import json { Json }
import sql { Row }
import server/db { Tx }
import server/row
import server/row_ids { Id }
import ./access { Payments, User }
import ./claim_file { Cents }

pub data Payment is Json, Row {
  id: Id<Payments>,
  policy_id: Int,
  amount_cents: Int,
  net_cents: Int,
  reference: Text,
  recorded_by: Int,
  recorded_at: Moment,
}

// A payment stands at the amount of its latest correction, or at its own if it has none.
//
// Only `correction_by_payment` has this order. With `=` in place of `between`, the primary key
// would too, and if one payment had most of the corrections, Postgres would read them all for each
// other.
pub fn net_payments(user: User) -> sql.Rows<Payment> {
  """
    select payment.id, payment.policy_id, payment.amount_cents, payment.reference,
      payment.recorded_by, payment.recorded_at,
      coalesce(
        (select correction.amount_cents from {access.corrections(user)}
          where correction.policy_id = payment.policy_id
            and correction.payment_id between payment.id and payment.id
          order by correction.payment_id desc, correction.id desc limit 1),
        payment.amount_cents) as net_cents
    from {access.payments(user)}
    """
}

pub data PolicyTotals is Row {
  id: Int,
  deductible_cents: Cents,
  adjuster_id: Int,
  payable_cents: Int,
  paid_cents: Int,
}

// What's still owed to the household. It's negative if the household has been overpaid.
pub fn PolicyTotals.balance_cents(self) -> Int { @payable_cents - @paid_cents }

pub fn with_totals(user: User) -> sql.Rows<PolicyTotals> {
  """
    select policy.id, policy.deductible_cents, policy.adjuster_id,
      (select coalesce(sum(settlement.payable_cents), 0)::bigint from {access.settlements(user)}
        where settlement.policy_id = policy.id) as payable_cents,
      (select coalesce(sum(payment.net_cents), 0)::bigint from {net_payments(user)} payment
        where payment.policy_id = policy.id) as paid_cents
    from {access.policies(user)}
    """
}

// The caller has to have found the policy already.
pub fn of_policy(edit tx: Tx, user: User, policy_id: Int) -> PolicyTotals {
  row.required(tx.find<PolicyTotals>(with_totals(user), policy_id))
}
