// The routes for claims.
import error
import json { Json }
import sql { Row }
import time { Date }
import server/db { Page, Tx }
import server/http { Created }
import server/row
import server/row_ids { Id }
import server/verbs { Verbs }
import ./access { Claims, User }
import ./books
import ./claim_file { Cents, Damage, Status }
import ./fields { Paging, Remark }
import ./footprint { Day }
import ./locks { LockedPolicy }

pub fn add_routes(edit router: http.Router<Text>) {
  router.change("POST /policies/:id/claims", record_claim)
  router.query("GET /claims", list_claims)
  router.query("GET /claims/:id", show_claim)
  router.change("PATCH /claims/:id", correct_claim)
}

// A policy's claims are all assessed together, and compared in pairs.
const max_claims = 500

pub data ClaimView is Row {
  id: Id<Claims>,
  policy_id: Int,
  property_id: Int,
  loss_date: Date,
  damage: Damage,
  amount_cents: Int,
  description: Text,
  status: Status,
  event_id: Int?,
  candidates: List<Int>,
  chosen_by: Int?,
  possible_repeat_of: List<Int>,
  repeat_of: Int?,
  separate_from: List<Int>,
  reviewed_by: Int?,
  recorded_by: Int,
  recorded_at: Moment,
}

pub ClaimView is Json { writes_null = true }

data NewClaim is Json {
  property_id: Int,
  loss_date: Day,
  damage: Damage,
  amount_cents: Cents,
  description: Remark = "",
}

fn record_claim(user: User, edit tx: Tx, id: Int, new: NewClaim) -> Created<ClaimView> {
  policy = locks.lock_policy(edit tx, user, id)
  check_property(edit tx, policy, new.property_id)
  check_has_happened(new.loss_date, Clock.now())
  claims = access.claims(user)
  count = row.required(tx.one<Int>("select count(*) from {claims} where policy_id = {policy.id}"))
  if count >= max_claims {
    fail error.conflict("A policy can have {max_claims} claims.", code: "too_many_claims")
  }

  claim_id = row.required(tx.execute_one<Int>("""
    insert into {claims.under_parent(policy.id)}
      (property_id, loss_date, damage, amount_cents, description, recorded_by)
    values ({new.property_id}, {new.loss_date}, {new.damage}, {new.amount_cents},
      {new.description}, {user.id})
    returning id
    """))
  books.reassess(edit tx, policy, :claim_recorded, claim_id)
  Created(show_claim(user, edit tx, claim_id))
}

data Particulars is Json, Row {
  loss_date: Day,
  damage: Damage,
  amount_cents: Cents,
  description: Remark,
  is_withdrawn: Bool,
}

data Correctable is Row { id: Int, particulars: Particulars }

fn correct_claim(user: User, edit tx: Tx, id: Int, patch: http.Patch<Particulars>) -> ClaimView {
  policy = locks.lock_policy_of_claim(edit tx, user, id)
  before = error.found(tx.find<Correctable>(access.claims(user), id))
  particulars = patch.applied_to(before.particulars)
  check_has_happened(particulars.loss_date, Clock.now())
  tx.save(access.claims(user), before, Correctable { id, particulars })
  books.reassess(edit tx, policy, :claim_corrected, id)
  show_claim(user, edit tx, id)
}

fn check_property(edit tx: Tx, policy: LockedPolicy, id: Int) {
  owner = tx.one<Int>("select policy_id from {access.properties(policy.user)} where id = {id}")
  error.check(owner == policy.id, "The policy has no such property.", code: "unknown_property")
}

// A loss date is local, and the first time zone is 14 hours ahead of UTC.
fn check_has_happened(loss_date: Date, now: Moment) {
  error.check(loss_date <= time.date(now + 14h), "That date is still to come.", code: "future_loss")
}

pub fn show_claim(user: User, edit tx: Tx, id: Int) -> ClaimView {
  error.found(tx.find<ClaimView>(access.claims(user), id))
}

data ClaimFilter is http.Query { policy_id: Int?, event_id: Int?, status: Status? }

fn list_claims(user: User, edit tx: Tx, filter: ClaimFilter, paging: Paging) -> Page<ClaimView> {
  var rows = access.claims(user)
  if filter.policy_id is some(id) { rows = rows.where("policy_id = {id}") }
  if filter.event_id is some(id) { rows = rows.where("event_id = {id}") }
  if filter.status is some(status) { rows = rows.where("status = {status}") }
  tx.page<ClaimView>(rows, "id", paging.page())
}
