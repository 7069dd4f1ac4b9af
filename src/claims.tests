import server/scenarios
import ./scenes { Home, add_home, add_person, admin, define, status_of, with_server }

with scenarios

test "a claim with no event is kept, and a second report of it is flagged" {
  with_server(() => {
    ann = add_person("ann")
    home = add_home(ann, "HO-1")
    first = home.post_claim("2027-02-03", "roof", 500_000)
    expect first.status() == 201 and first.text_at("status") == "unmatched"
    expect first.json_at("event_id") == "null" and first.int_at("recorded_by") == ann.id
    expect home.post_claim("2027-02-03", "roof", 510_000).json_at("possible_repeat_of") == "[1]"
  })
}

test "a claim needs the policy's own property, a day that has come and whole cents" {
  with_server(() => {
    ann = add_person("ann")
    (home, other) = (add_home(ann, "HO-1"), add_home(ann, "HO-2"))
    mixed = Home { ..home, property_id: other.property_id }
    expect mixed.post_claim("2027-02-03", "roof", 1).text_at("code") == "unknown_property"
    expect home.post_claim("2027-03-02", "roof", 1).text_at("code") == "future_loss"
    for day in ["2027-02-30", "0000-01-01"] {
      expect home.post_claim(day, "roof", 1).status() == 400
    }

    for cents in [-1, 100_000_000_001] {
      expect home.post_claim("2027-02-03", "roof", cents).status() == 400
    }

    fraction = `{"property_id":1,"loss_date":"2027-02-03","damage":"roof","amount_cents":1.5}`
    expect home.adjuster.post("{home.path}/claims", fraction).status() == 400
    expect admin().get("/claims").int_at("items.size") == 0
    expect home.post_claim("2027-03-01", "roof", 100_000_000_000).status() == 201
  })
}

test "a loss can be recorded on a day that has only begun east of UTC" {
  tomorrow = Date.of(2027, 3, 2) else panic("that's a date")
  check_has_happened(tomorrow, tomorrow.start_of_day() - 14h)
  expect check_has_happened(tomorrow, tomorrow.start_of_day() - 14h - 1s) fails _
}

test "an adjuster records and sees claims only on their own policies" {
  with_server(() => {
    (home, bo) = (add_home(add_person("ann"), "HO-1"), add_person("bo"))
    id = home.report(3, "roof", 1)
    expect Home { ..home, adjuster: bo.client }.post_claim("2027-02-03", "roof", 1).status() == 404
    expect bo.client.get("/claims/{id}").status() == 404
    expect bo.client.get("/claims?policy_id={home.policy_id}").int_at("items.size") == 0
    expect home.adjuster.get("/claims?status=unmatched").int_at("items.0.id") == id
    expect home.adjuster.get("/claims?status=waiting").int_at("items.size") == 0
  })
}

test "correcting a claim refiles it, and adjusts what's payable" {
  with_server(() => {
    home = add_home(add_person("ann"), "HO-1")
    (_, hail) = (define("Gale", ["N1"], 1, 2), define("Hail", ["N1"], 5, 6))
    _ = home.report(1, "walls", 200_000)
    path = "/claims/{home.report(1, "roof", 500_000)}"
    expect home.adjuster.patch(path, `{"amount_cents":500001}`).status() == 200
    expect home.adjuster.patch(path, `{"loss_date":"2027-02-05"}`).int_at("event_id") == hail
    for body in [`{"loss_date":"2028-01-01"}`, `{"amount_cents":-1}`, `{"event_id":1}`] {
      expect home.adjuster.patch(path, body).status() == 400
    }

    expect add_person("bo").client.patch(path, `{"amount_cents":1}`).status() == 404
    expect home.adjustments() == [100_000, 500_000, 1, -100_000]
  })
}

test "withdrawing a claim releases one that was flagged against it, and flags its confirmed repeat" {
  with_server(() => {
    (home, _) = (add_home(add_person("ann"), "HO-1"), define("Gale", ["N1"], 1, 2))
    ids = [500_000, 450_000, 400_000].map(cents => home.report(1, "roof", cents))
    _ = home.call_repeat(ids[2], ids[0])
    _ = home.set_withdrawn(ids[0], true)
    expect ids.map(status_of) == ["withdrawn", "counted", "flagged"] and home.payable() == 350_000
    _ = home.set_withdrawn(ids[0], false)
    expect ids.map(status_of) == ["counted", "flagged", "repeat"] and home.payable() == 400_000
  })
}
