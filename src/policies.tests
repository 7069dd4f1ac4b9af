import server/scenarios
import ./scenes {
  Adjustment, add_home, add_person, admin, ann_id, define, post_policy, status_of, two_reports,
  with_server,
}

with scenarios

test "a manager adds a policy, which needs its own number and a real adjuster" {
  with_server(() => {
    (ann, mia) = (add_person("ann"), add_person("mia", "manager"))
    expect post_policy(ann.client, "HO-1", ann.id).status() == 403
    expect post_policy(mia.client, "HO-1", ann.id).status() == 201
    expect post_policy(mia.client, " ho-1", ann.id).text_at("code") == "number_taken"
    expect post_policy(mia.client, "HO-2", mia.id).text_at("code") == "unknown_adjuster"
    expect post_policy(mia.client, "HO-2", 99).text_at("code") == "unknown_adjuster"
    expect post_policy(mia.client, "HO-2", ann.id, deductible_cents: -1).status() == 400
  })
}

test "an adjuster reaches only their own policies, and a manager all of them" {
  with_server(() => {
    (ann, bo) = (add_person("ann"), add_person("bo"))
    (home, _) = (add_home(ann, "HO-1"), add_home(bo, "HO-2"))
    expect home.show().text_at("properties.0.area") == "N1"
    expect bo.client.get(home.path).status() == 404
    expect bo.client.post("{home.path}/properties", `{"address":"Shed","area":"N1"}`).status()
      == 404
    expect bo.client.get("/policies").int_at("items.size") == 1
    expect bo.client.get("/policies?number=HO-1").int_at("items.size") == 0
    expect admin().get("/policies").int_at("items.size") == 2
    expect admin().get("/policies?number=ho-2").text_at("items.0.number") == "HO-2"
    expect admin().get("/policies?adjuster_id={bo.id}").text_at("items.0.number") == "HO-2"
  })
}

test "a policy has each address once" {
  with_server(() => {
    home = add_home(add_person("ann"), "Elm")
    again = home.adjuster.post("{home.path}/properties", `{"address":"1 ELM ROAD","area":"N2"}`)
    expect again.text_at("code") == "address_taken"
    expect home.with_property("2 Elm Road", "N2").show().int_at("properties.size") == 2
  })
}

test "an address that only differs in spacing is taken, except by the property that has it" {
  with_server(() => {
    first = add_home(add_person("ann"), "Elm")
    expect first.post_property("1  Elm Road").text_at("code") == "address_taken"
    second = first.with_property("2 Elm Road", "N1")
    expect second.correct_address("1\u{a0}Elm Road").text_at("code") == "address_taken"
    expect first.correct_address("1  Elm Road").text_at("address") == "1  Elm Road"
    expect first.post_property("\u{200b}").status() == 400
    expect first.correct_address("\u{200b} \u{ad}").status() == 400
  })
}

test "stored properties stay even if their addresses now match, and their areas can be corrected" {
  with_server(() => {
    first = add_home(add_person("ann"), "Elm")
    (twin, blank) = (first.with_old_property("1  Elm Road"), first.with_old_property("\u{200b}"))
    for home in [first, twin, blank] {
      moved = home.adjuster.patch(home.property_path(), `{"area":"N2"}`)
      expect moved.text_at("area") == "N2"

      // A client may send the address back as it was.
      expect home.correct_address(moved.text_at("address")).body == moved.body
    }

    expect twin.correct_address("1 ELM  ROAD").text_at("code") == "address_taken"
    expect first.correct_address("2 Elm Road").status() == 200
    expect first.post_property("1 Elm Road").text_at("code") == "address_taken"
    expect twin.correct_address("1 Elm Road").status() == 200
  })
}

test "a manager corrects a deductible, or hands a policy to another adjuster" {
  with_server(() => {
    (ann, bo, _) = (add_person("ann"), add_person("bo"), define("Gale", ["N1"], 1, 2))
    (home, _) = (add_home(ann, "HO-1"), add_home(ann, "HO-2"))
    id = home.report(1, "roof", 500_000)
    expect ann.client.patch(home.path, `{"deductible_cents":0}`).status() == 403
    expect admin().patch(home.path, `{"number":"ho-2"}`).text_at("code") == "number_taken"
    expect admin().patch(home.path, `{"adjuster_id":1}`).text_at("code") == "unknown_adjuster"
    expect admin().patch(home.path, `{"deductible_cents":250000}`).text_at("number") == "HO-1"
    expect home.adjustments() == [400_000, -150_000]

    expect admin().patch(home.path, "\{\"adjuster_id\":{bo.id}}").status() == 200
    expect ann.client.get("/claims/{id}").status() == 404
      and bo.client.get("/claims/{id}").status() == 200
  })
}

test "correcting a property's area refiles its claims" {
  with_server(() => {
    (ann, _) = (add_person("ann"), define("Gale", ["N1"], 1, 2))
    (home, other) = (add_home(ann, "HO-1", "N2"), add_home(ann, "HO-2"))
    _ = [home.report(1, "roof", 500_000), home.with_property("The Cabin", "N1").property_id]
    path = home.property_path()
    expect ann.client.patch(path, `{"address":"the cabin"}`).text_at("code") == "address_taken"
    expect ann.client.patch("{home.path}/properties/{other.property_id}", `{}`).status() == 404
    expect ann.client.patch(path, `{"area":"N1"}`).status() == 200
      and home.adjustments() == [400_000]
  })
}

test "correcting a deductible or an area makes adjustments that name no claim" {
  with_server(() => {
    (home, mia) = (two_reports(), add_person("mia", "manager"))
    expect mia.client.patch(home.path, `{"deductible_cents":600000}`).status() == 200
    expect home.show().json_at("settlements")
      == `[{"event_id":1,"loss_cents":500000,"deductible_cents":500000,"payable_cents":0}]`

    expect mia.client.patch(home.path, `{"deductible_cents":0}`).status() == 200
    expect home.adjuster.patch(home.property_path(), `{"area":"B"}`).status() == 200
    expect [1, 2].map(status_of) == ["unmatched", "unmatched"]
    expect home.show().json_at("settlements") == "[]"
    expect home.adjustments_in_full()[1..] == [
      Adjustment { cause: "policy_corrected", amount_cents: -400_000, made_by: mia.id },
      Adjustment { cause: "policy_corrected", amount_cents: 500_000, made_by: mia.id },
      Adjustment { cause: "property_corrected", amount_cents: -500_000, made_by: ann_id },
    ]
  })
}
