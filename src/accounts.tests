import server/scenarios { anonymous }
import ./scenes { add_person, admin, with_server, with_token }

with scenarios

test "only the admin adds accounts" {
  with_server(() => {
    body = `{"name":"Bo","role":"manager"}`
    expect anonymous().post("/accounts", body).status() == 401
    expect with_token("eve", "a token that nobody issued").post("/accounts", body).status() == 401
    expect add_person("ann").client.post("/accounts", body).status() == 403
    expect add_person("max", "manager").client.post("/accounts", body).status() == 403
    expect admin().post("/accounts", body).text_at("role") == "manager"
    expect admin().post("/accounts", `{"name":" ","role":"manager"}`).status() == 400
  })
}
