import server/scenarios
import ./scenes {
  add_home, add_person, admin, define, event_json, show_claim, status_of, with_server,
}

with scenarios

test "a manager defines an event, and everyone can read it" {
  with_server(() => {
    (ann, mia) = (add_person("ann").client, add_person("mia", "manager").client)
    gale = event_json("Gale", ["N2", "N1", "N2"], 1, 2)
    expect ann.post("/events", gale).status() == 403
    expect mia.post("/events", gale).status() == 201
    expect mia.post("/events", gale).text_at("code") == "name_taken"
    expect ann.get("/events").int_at("items.size") == 1
    expect ann.get("/events/1").json_at("areas") == `["N1","N2"]`
  })
}

test "an event needs an area, and its days in order" {
  with_server(() => {
    for body in [
      event_json("A", [], 1, 2),
      event_json("A", ["n1"], 1, 2),
      event_json("A", ["N1"], 2, 1),
    ] {
      expect admin().post("/events", body).status() == 400
    }
  })
}

test "an event takes the claims in its area and dates, whichever was recorded first" {
  with_server(() => {
    home = add_home(add_person("ann"), "HO-1")
    cabin = home.with_property("The Cabin", "S9")
    (before, too_late) = (home.report(2, "roof", 1), home.report(5, "roof", 1))
    elsewhere = cabin.report(3, "roof", 1)
    gale = define("Gale", ["N1"], 2, 4)
    after = home.report(4, "walls", 1)
    for id in [before, after] { expect show_claim(id).int_at("event_id") == gale }
    expect [before, too_late, elsewhere].map(status_of) == ["counted", "unmatched", "unmatched"]
  })
}

test "a claim that was filed goes back to waiting when a second event covers it" {
  with_server(() => {
    home = add_home(add_person("ann"), "HO-1")
    gale = define("Gale", ["N1"], 2, 4)
    id = home.report(4, "roof", 1)
    hail = define("Hail", ["N1"], 4, 6)
    expect status_of(id) == "waiting" and show_claim(id).json_at("event_id") == "null"
    expect show_claim(id).json_at("candidates") == "[{gale},{hail}]"
  })
}

test "a bad definition is told which field is at fault" {
  with_server(() => {
    expect admin().post("/events", event_json("A", ["N1"], 2, 1)).body
      == `{"error":"can't end before it begins"}`
    expect admin().post("/events", event_json(" ", ["N1"], 1, 2)).text_at("field") == "name"
  })
}
