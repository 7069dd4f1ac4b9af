// The admin adds accounts, and hands out their tokens.
import error
import json { Json }
import sql { Row }
import server/auth
import server/db { Page, Tx }
import server/http
import server/row
import server/verbs { Verbs }
import ./access { Admin, Manager, Role }
import ./fields { Name, Paging }

pub fn add_routes(edit router: http.Router<Text>) {
  router.change("POST /accounts", add_account)
  router.query("GET /accounts", list_accounts)

  // A token is never stored, so a retry can't be sent the same one. It gets a new one.
  router.change("POST /accounts/:id/token", replace_token, key: :ignored)
  router.change("DELETE /accounts/:id/token", revoke_token)
}

data NewAccount is Json { name: Name, role: Role }
data Account is Json, Row { id: Int, name: Text, role: Role }

fn add_account(admin: Admin, edit tx: Tx, new: NewAccount) -> http.Response {
  token = auth.new_token()
  account = row.required(tx.execute_one<Account>("""
    insert into {access.accounts_to_manage(admin)} (name, role, token_hash)
    values ({new.name}, {new.role}, {token.hash}) returning *
    """))
  http.json(201, json.encode(account)).with_token("token", token)
}

fn list_accounts(manager: Manager, edit tx: Tx, paging: Paging) -> Page<Account> {
  tx.page<Account>(access.accounts(manager.user), "id", paging.page())
}

// The account's last token stops working.
fn replace_token(admin: Admin, edit tx: Tx, id: Int) -> http.Response {
  check_token_is_stored(id)
  token = auth.new_token()
  tx.must_change(
    "update {access.accounts_to_manage(admin)} set token_hash = {token.hash} where id = {id}"
  )
  http.json_with_token(201, "token", token)
}

// For someone who has left. Their account stays, since claims and payments name it.
fn revoke_token(admin: Admin, edit tx: Tx, id: Int) {
  check_token_is_stored(id)
  tx.must_change("update {access.accounts_to_manage(admin)} set token_hash = null where id = {id}")
}

fn check_token_is_stored(account_id: Int) {
  if account_id == access.admin_id {
    fail error.conflict("Change ADMIN_TOKEN, and restart the service.", code: "token_is_a_setting")
  }
}
