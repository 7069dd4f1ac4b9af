import server/scenarios
import ./scenes { add_person, admin, ann_id, three_storms, totals, two_reports, with_server }

with scenarios

test "a result totals its increases, its decreases and what it leaves newly overpaid" {
  // At $3,000, Q was overpaid already. At $9,000, it hadn't been paid in full.
  (walls_cents, expected) = each(
    (400_000, [100_000, 300_000, 300_000]),
    (300_000, [100_000, 200_000, 200_000]),
    (900_000, [100_000, 800_000, 300_000]),
  )
  with_server(() => {
    book = three_storms()
    expect book.q.set_amount(book.walls, walls_cents).status() == 200
    expect totals(book.merge()) == expected
  })
}

test "an overpayment that shrinks doesn't offset one that grows" {
  with_server(() => {
    book = three_storms()
    expect book.p.set_amount(1, 200_000).status() == 200
    result = book.merge()
    expect result.int_at("changed_policies.0.balance_cents") == -200_000
    expect totals(result) == [100_000, 300_000, 300_000]
  })
}

test "a result's totals stay as they were, whatever is paid or chosen later" {
  with_server(() => {
    book = three_storms()
    result = book.merge()
    expect book.p.pay(100_000, "second").status() == 201
    expect book.q.choose(book.walls, 2).status() == 200
    expect admin().get("/regroupings/{result.int_at("id")}").body == result.body
    expect totals(admin().get("/regroupings/1")) == [0, 0, 0]
  })
}

test "a result shows a policy's present number, and the adjuster that it had then" {
  with_server(() => {
    (home, bo) = (two_reports(), add_person("bo"))
    id = admin().post("/events/1/withdraw", `{}`).int_at("id")
    handover = json.object().put("number", "P-2").put("adjuster_id", bo.id).finish()
    expect admin().patch(home.path, handover).status() == 200

    result = admin().get("/regroupings/{id}")
    changed = json.decode<ChangedPolicy>(result.json_at("changed_policies.0"))
    expect changed.policy_number == "P-2" and changed.adjustment_cents == -400_000
    expect changed.adjuster_id == ann_id and changed.adjuster_name == "ann"

    // The adjustment itself goes with the policy.
    path = "/adjustments?regrouping_id={id}"
    expect bo.client.get(path).int_at("items.size") == 1
    expect home.adjuster.get(path).int_at("items.size") == 0
  })
}
