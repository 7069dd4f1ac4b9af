// The admin adds accounts, and hands out their tokens.
import json { Json }
import sql { Row }
import unicode
import server/auth
import server/db { Tx }
import server/http
import server/row
import server/verbs { Verbs }
import ./access { Admin, Role }

pub fn add_routes(edit router: http.Router<Text>) { router.change("POST /accounts", add_account) }

type Name = Text
  where it.char_count() <= 200 and not unicode.trim(it).is_empty(),
    "must have 1 to 200 characters, and not be blank"

data NewAccount is Json { name: Name, role: Role }
data Account is Json, Row { id: Int, name: Text, role: Role }

fn add_account(admin: Admin, edit tx: Tx, new: NewAccount) -> http.Response {
  token = auth.new_token()
  account = row.required(tx.execute_one<Account>("""
    insert into {access.accounts_to_manage(admin)} (name, role, token_hash)
    values ({new.name}, {new.role}, {token.hash}) returning *
    """))
  http.json(201, json.encode(account)).with_token("token", token)
}
