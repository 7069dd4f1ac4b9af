// The routes for a policy's money. Rows are only ever added.
import error
import json { Json }
import sql { Row }
import server/db { Page, Tx }
import server/http { Created }
import server/row
import server/row_ids { Id }
import server/verbs { Verbs }
import ./access { Corrections, User }
import ./balances { Payment }
import ./books { Cause }
import ./claim_file { Cents }
import ./fields { Label, Paging, Remark, StoredLabel, label_key, matches_older_label }
import ./locks { LockedPolicy }

pub fn add_routes(edit router: http.Router<Text>) {
  router.change("POST /policies/:id/payments", record_payment)
  router.query("GET /payments", list_payments)
  router.change("POST /payments/:id/corrections", correct_payment)
  router.query("GET /payments/:id/corrections", list_corrections)
  router.query("GET /adjustments", list_adjustments)
}

type Amount = Cents where it > 0

// The reference is the payment's own, such as a check's number.
data NewPayment is Json { amount_cents: Amount, reference: Label }

fn record_payment(user: User, edit tx: Tx, id: Int, new: NewPayment) -> Created<Payment> {
  policy = locks.lock_policy(edit tx, user, id)
  owed = balance_of(edit tx, policy)
  payments = access.payments(user).under_parent(policy.id)
  references: sql.Rows<StoredLabel> =
    "select reference as label, reference_key as stored_key from {payments}"
  if matches_older_label(edit tx, new.reference, references) { fail already_recorded() }
  payment = tx.execute_one<Payment>("""
    insert into {payments} (amount_cents, reference, reference_key, recorded_by)
    values ({new.amount_cents}, {new.reference}, {label_key(new.reference)}, {user.id})
    on conflict (policy_id, reference_key) do nothing returning *, amount_cents as net_cents
    """)
    else fail already_recorded()

  // This comes second, so that a payment that's sent twice is told that it's been recorded.
  if new.amount_cents > owed { fail more_than_owed(owed) }
  Created(payment)
}

fn balance_of(edit tx: Tx, policy: LockedPolicy) -> Int {
  balances.of_policy(edit tx, policy.user, policy.id).balance_cents()
}

fn more_than_owed(owed: Int) -> error.Error {
  error.conflict("The policy's balance is {owed} cents.", code: "more_than_owed")
}

fn already_recorded() -> error.Error {
  error.conflict("That payment is already recorded.", code: "already_recorded")
}

data PaymentFilter is http.Query { policy_id: Int? }

fn list_payments(user: User, edit tx: Tx, filter: PaymentFilter, paging: Paging) -> Page<Payment> {
  var rows = balances.net_payments(user)
  if filter.policy_id is some(id) { rows = rows.where("policy_id = {id}") }
  tx.page<Payment>(rows, "id", paging.page())
}

type Reason = Remark where not label_key(it).is_empty(), "must not be blank"

// The amount is what the payment should have been, and 0 means that nothing was paid.
data NewCorrection is Json { amount_cents: Cents, reason: Reason }

data Correction is Json, Row {
  id: Id<Corrections>,
  payment_id: Int,
  before_cents: Int,
  amount_cents: Int,
  reason: Text,
  made_by: Int,
  made_at: Moment,
}

fn correct_payment(user: User, edit tx: Tx, id: Int, new: NewCorrection) -> Created<Correction> {
  policy = locks.lock_policy_of_payment(edit tx, user, id)
  before_cents = row.required(tx.find<Payment>(balances.net_payments(user), id)).net_cents
  check_correction(before_cents, new.amount_cents, balance_of(edit tx, policy))
  Created(row.required(tx.execute_one<Correction>("""
    insert into {access.corrections(user).under_parent(policy.id)}
      (payment_id, before_cents, amount_cents, reason, made_by)
    values ({id}, {before_cents}, {new.amount_cents}, {new.reason}, {user.id}) returning *
    """)))
}

// Raising a payment pays the difference, so that has to be owed. `owed` may be negative.
fn check_correction(before_cents: Int, amount_cents: Cents, owed: Int) {
  spec owed_after = owed + before_cents - amount_cents

  // No correction leaves a household overpaid, unless by less than it was.
  claim if succeeds { owed_after >= 0 or owed_after > owed }
  claim if succeeds { amount_cents != before_cents }

  // Any other is allowed.
  claim if amount_cents < before_cents { succeeds }
  claim if amount_cents > before_cents and owed_after >= 0 { succeeds }

  if amount_cents == before_cents {
    fail error.conflict("The payment already stands at that amount.", code: "no_change")
  }

  if amount_cents > before_cents and amount_cents - before_cents > owed {
    fail more_than_owed(owed)
  }
}

fn list_corrections(user: User, edit tx: Tx, id: Int, paging: Paging) -> Page<Correction> {
  policy_id =
    error.found(tx.one<Int>("select policy_id from {access.payments(user)} where id = {id}"))
  rows = access.corrections(user).where("policy_id = {policy_id} and payment_id = {id}")
  tx.page<Correction>(rows, "id", paging.page())
}

data Adjustment is Json, Row {
  id: Int,
  policy_id: Int,
  cause: Cause,
  claim_id: Int?,
  regrouping_id: Int?,
  payable_before_cents: Int,
  payable_after_cents: Int,
  amount_cents: Int,
  made_by: Int,
  made_at: Moment,
}

data AdjustmentFilter is http.Query { policy_id: Int?, regrouping_id: Int? }

fn list_adjustments(
  user: User,
  edit tx: Tx,
  filter: AdjustmentFilter,
  paging: Paging,
) -> Page<Adjustment> {
  var rows = access.adjustments(user)
  if filter.policy_id is some(id) { rows = rows.where("policy_id = {id}") }
  if filter.regrouping_id is some(id) { rows = rows.where("regrouping_id = {id}") }
  tx.page<Adjustment>(rows, "id", paging.page())
}
