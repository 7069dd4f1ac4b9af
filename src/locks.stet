// How writers take turns, across all copies of the server. Each lock lasts until its transaction
// ends.
import error
import server/db { Tx }
import ./access { User }

// Shows that this transaction may change a policy, and that no other can.
pub check LockedPolicy { pub readonly id: Int, pub readonly user: User }

// Another adjuster's policy gets 404, as if it didn't exist.
pub fn lock_policy(edit tx: Tx, user: User, id: Int) -> LockedPolicy {
  found = tx.one<Int>("select id from {access.policies(user)} where id = {id} for update")
  LockedPolicy { id: error.found(found), user }
}
