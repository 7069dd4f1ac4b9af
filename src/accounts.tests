import server/scenarios { anonymous }
import ./scenes { Person, add_person, admin, refusal, with_server, with_token }

with scenarios

test "only the admin adds accounts" {
  with_server(() => {
    body = `{"name":"Bo","role":"manager"}`
    expect anonymous().post("/accounts", body).status() == 401
    expect with_token("eve", "a token that nobody issued").post("/accounts", body).status() == 401
    expect add_person("ann").client.post("/accounts", body).status() == 403
    expect add_person("max", "manager").client.post("/accounts", body).status() == 403
    expect admin().post("/accounts", body).text_at("role") == "manager"
    expect admin().post("/accounts", `{"name":" ","role":"manager"}`).status() == 400
  })
}

test "a new token ends the last one, and so does revoking it" {
  with_server(() => {
    (ann, mia) = (add_person("ann"), add_person("mia", "manager"))
    path = "/accounts/{ann.id}/token"
    expect mia.client.post(path, "").status() == 403 and mia.client.delete(path).status() == 403
    again = with_token("ann", admin().post(path, "").text_at("token"))
    expect ann.client.get("/policies").status() == 401 and again.get("/policies").status() == 200
    expect admin().delete(path).status() == 204 and again.get("/policies").status() == 401
    expect admin().post("/accounts/99/token", "").status() == 404
  })
}

test "the admin isn't told that ADMIN_TOKEN was revoked or replaced" {
  with_server(() => {
    for refused in [admin().delete("/accounts/1/token"), admin().post("/accounts/1/token", "")] {
      expect refused.status() == 409 and refused.text_at("code") == "token_is_a_setting"
    }

    expect refusal("update account set token_hash = 'x' where id = 1") == "admin_token_is_a_setting"
  })
}

test "whoever's it is, a token stops working just if revoking or replacing it succeeds" {
  (at, method) = (each(0..4), each("DELETE", "POST"))
  with_server(() => {
    people =
      [Person { id: 1, client: admin() }] + Role.all.map(role => add_person("pat", role.name))
    (whose, other_admin) = (people[at], add_person("root", "admin").client)
    has_ended = other_admin.call(method, "/accounts/{whose.id}/token", "").status() < 300
    for person in people {
      expect person.client.get("/policies").status()
        == if has_ended and person.id == whose.id { 401 } else { 200 }
    }

    expect has_ended or whose.id == 1
  })
}

test "a manager can list the accounts, to choose an adjuster" {
  with_server(() => {
    (ann, mia) = (add_person("ann"), add_person("mia", "manager"))
    expect mia.client.get("/accounts").json_at("items.1")
      == `{"id":2,"name":"ann","role":"adjuster"}`
    expect ann.client.get("/accounts").status() == 403
  })
}
