// The routes for a policy's money. Rows are only ever added.
import error
import json { Json }
import sql { Row }
import server/db { Page, Tx }
import server/http { Created }
import server/row
import server/verbs { Verbs }
import ./access { User }
import ./books { Cause, Payment }
import ./claim_file { Cents }
import ./fields { Label, Paging, label_key, outdated_key }
import ./locks

pub fn add_routes(edit router: http.Router<Text>) {
  router.change("POST /policies/:id/payments", record_payment)
  router.query("GET /payments", list_payments)
  router.query("GET /adjustments", list_adjustments)
}

type Amount = Cents where it > 0

// The reference is the payment's own, such as a check's number.
data NewPayment is Json { amount_cents: Amount, reference: Label }

fn record_payment(user: User, edit tx: Tx, id: Int, new: NewPayment) -> Created<Payment> {
  policy = locks.lock_policy(edit tx, user, id)
  owed = row.required(tx.find<books.Policy>(books.with_totals(user), policy.id)).balance_cents()
  (payments, key) = (access.payments(user).under_parent(policy.id), label_key(new.reference))
  older = tx.all<Text>("select reference from {payments} where reference_key ~ {outdated_key}")
  if older.any(reference => label_key(reference) == key) { fail already_recorded() }
  payment = tx.execute_one<Payment>("""
    insert into {payments} (amount_cents, reference, reference_key, recorded_by)
    values ({new.amount_cents}, {new.reference}, {key}, {user.id})
    on conflict (policy_id, reference_key) do nothing returning *, amount_cents as net_cents
    """)
    else fail already_recorded()

  // This comes second, so that a payment that's sent twice is told that it's been recorded.
  if new.amount_cents > owed {
    fail error.conflict("The policy's balance is {owed} cents.", code: "more_than_owed")
  }

  Created(payment)
}

fn already_recorded() -> error.Error {
  error.conflict("That payment is already recorded.", code: "already_recorded")
}

data PaymentFilter is http.Query { policy_id: Int? }

fn list_payments(user: User, edit tx: Tx, filter: PaymentFilter, paging: Paging) -> Page<Payment> {
  var rows = books.net_payments(user)
  if filter.policy_id is some(id) { rows = rows.where("policy_id = {id}") }
  tx.page<Payment>(rows, "id", paging.page())
}

data Adjustment is Json, Row {
  id: Int,
  policy_id: Int,
  cause: Cause,
  claim_id: Int?,
  regrouping_id: Int?,
  payable_before_cents: Int,
  payable_after_cents: Int,
  amount_cents: Int,
  made_by: Int,
  made_at: Moment,
}

data AdjustmentFilter is http.Query { policy_id: Int?, regrouping_id: Int? }

fn list_adjustments(
  user: User,
  edit tx: Tx,
  filter: AdjustmentFilter,
  paging: Paging,
) -> Page<Adjustment> {
  var rows = access.adjustments(user)
  if filter.policy_id is some(id) { rows = rows.where("policy_id = {id}") }
  if filter.regrouping_id is some(id) { rows = rows.where("regrouping_id = {id}") }
  tx.page<Adjustment>(rows, "id", paging.page())
}
