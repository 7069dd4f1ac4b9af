// How writers take turns, across all copies of the server. Work on different policies goes on side
// by side, and a regrouping runs alone, so no claim is filed under events that are being replaced.
// Each lock lasts until its transaction ends.
import error
import server/db { Tx }
import server/row
import ./access { Manager, User }

// This names an advisory lock, which unlike a row's is granted in the order of asking. So a steady
// stream of claims can't keep a regrouping waiting. The triggers in database.stet take it too.
const events_lock = 0x53746F726D

// A large regrouping takes a while. If any number of writers could wait for it, they would hold
// every connection to the database, and then nobody could even read.
fn regrouping_in_progress() -> error.Error {
  busy = error.unavailable("Events are being regrouped.", code: "regrouping_in_progress")
  error.with_retry_after(busy, 1s)
}

// Fails if a regrouping is running or waiting, and otherwise keeps one from starting.
pub fn hold_off_regroupings(edit tx: Tx) {
  if not row.required(tx.one<Bool>("select pg_try_advisory_xact_lock_shared({events_lock})")) {
    fail regrouping_in_progress()
  }
}

// Shows that this transaction may change a policy, that no other can, and that the events will
// stay as they are.
pub check LockedPolicy { pub readonly id: Int, pub readonly user: User }

// Another adjuster's policy gets 404, as if it didn't exist.
pub fn lock_policy(edit tx: Tx, user: User, id: Int) -> LockedPolicy {
  hold_off_regroupings(edit tx)
  found = tx.one<Int>("select id from {access.policies(user)} where id = {id} for update")
  LockedPolicy { id: error.found(found), user }
}

// A claim never moves to another policy, so it's safe to look that up before the lock is held.
pub fn lock_policy_of_claim(edit tx: Tx, user: User, claim_id: Int) -> LockedPolicy {
  id = error.found(tx.one<Int>("select policy_id from {access.claims(user)} where id = {claim_id}"))
  lock_policy(edit tx, user, id)
}

// Nor does a payment.
pub fn lock_policy_of_payment(edit tx: Tx, user: User, payment_id: Int) -> LockedPolicy {
  id = tx.one<Int>("select policy_id from {access.payments(user)} where id = {payment_id}")
  lock_policy(edit tx, user, error.found(id))
}

// Shows that no other transaction is changing the events or has a policy locked.
pub check LockedEvents { pub readonly manager: Manager }

// Shows that the events won't change while this transaction reads them.
pub check SteadyEvents { pub readonly manager: Manager }

pub fn LockedEvents.steady(self) -> SteadyEvents { SteadyEvents { manager: @manager } }

// One regrouping runs, and three may wait for it. Each place is an advisory lock after
// `events_lock`.
const places_in_line = 4

pub fn lock_events(edit tx: Tx, manager: Manager) -> LockedEvents {
  // Unless the database fails, a regrouping is only turned away if all four places are taken, and
  // is then told to retry.
  claim if fails problem {
    Tx.one<Bool> failed problem
      or Tx.one<Bool> returned none
      or (problem.status == 503
        and problem.code == "regrouping_in_progress"
        and every place in 1..=4 { try_take_place(_, place) returned false })
  }

  claim never panics except ["deep recursion"]  // The recursion is in server/db.

  take_place_in_line(edit tx)
  tx.execute("select pg_advisory_xact_lock({events_lock})")
  LockedEvents { manager }
}

fn take_place_in_line(edit tx: Tx) {
  for place in 1..=places_in_line {
    if try_take_place(edit tx, place) { return }
  }

  fail regrouping_in_progress()
}

fn try_take_place(edit tx: Tx, place: Int) -> Bool {
  claim if succeeds { Tx.one<Bool> returned some(result) }

  row.required(tx.one<Bool>("select pg_try_advisory_xact_lock({events_lock + place})"))
}

// A preview holds a connection for as long as it runs, so only a few may. Their places come after
// the line's, and nothing else asks for those.
const max_previews = 4

// `tx` has to be a snapshot, whose events stay as they were with no lock on them.
pub fn begin_preview(edit tx: Tx, manager: Manager) -> SteadyEvents {
  // It takes no regrouping's place, and nor does it take the lock on events, which is place 0.
  claim before try_take_place(_, place) { place > places_in_line }

  for place in 1..=max_previews {
    if try_take_place(edit tx, places_in_line + place) { return SteadyEvents { manager } }
  }

  busy = error.unavailable("Too many previews are running.", code: "too_many_previews")
  fail error.with_retry_after(busy, 1s)
}
