import json
import server/scenarios { Reply }
import ./scenes {
  Home, add_home, add_person, admin, define, event_json, expect_extra_zero_is_mended, paid_in_full,
  paid_twice, split, store_correction, struck_once, with_server,
}

with scenarios

test "a policy's properties share one deductible in an event" {
  with_server(() => {
    home = add_home(add_person("ann"), "HO-1")
    _ = define("Gale", ["N1", "N2"], 1, 2)
    _ = home.report(1, "roof", 60_000)
    expect home.payable() == 0 and home.adjustments().is_empty()
    _ = home.with_property("The Cabin", "N2").report(2, "roof", 40_001)
    expect home.show().json_at("settlements")
      == `[{"event_id":1,"loss_cents":100001,"deductible_cents":100000,"payable_cents":1}]`
  })
}

test "each change in what's payable is an adjustment, which says what caused it" {
  with_server(() => {
    home = add_home(add_person("ann"), "HO-1")
    _ = home.report(2, "roof", 500_000)
    _ = define("Gale", ["N1"], 1, 2)
    walls = home.report(1, "walls", 200_000)
    _ = define("Hail", ["N1"], 2, 3)  // The roof now waits.
    expect home.adjustments() == [400_000, 200_000, -500_000] and home.payable() == 100_000

    listed = admin().get("/adjustments")
    expect listed.text_at("items.0.cause") == "regrouping"
      and listed.int_at("items.0.regrouping_id") == 1
    expect listed.text_at("items.1.cause") == "claim_recorded"
      and listed.int_at("items.1.claim_id") == walls
    expect admin().get("/adjustments?regrouping_id=2").int_at("items.0.payable_before_cents")
      == 600_000
    expect add_person("bo").client.get("/adjustments").int_at("items.size") == 0
  })
}

test "a payment is recorded once, and for no more than is owed" {
  with_server(() => {
    home = struck_once()
    expect home.pay(0, "check 1").status() == 400
    expect home.pay(400_001, "check 1").text_at("code") == "more_than_owed"
    expect home.pay(399_999, "check 1").status() == 201
    expect home.pay(399_999, "Check 1").text_at("code") == "already_recorded"
    expect home.pay(2, "check 2").text_at("code") == "more_than_owed"
    expect home.pay(1, "check 2").status() == 201
    expect home.show().int_at("paid_cents") == 400_000 and home.show().int_at("balance_cents") == 0
    expect add_person("bo").client.get("/payments").int_at("items.size") == 0
  })
}

test "a reference that only differs in spacing or invisible characters is the same payment" {
  with_server(() => {
    (home, _) = (add_home(add_person("ann"), "HO-1"), define("Week", ["N1"], 1, 6))
    _ = home.report(1, "roof", 5_000_000)
    expect home.pay(100_000, "check 1001").status() == 201
    for reference in [
      "check  1001",
      "check\u{a0}1001",
      "check\t1001",
      "CHECK 1001\u{200b}",
      "\u{feff}check 1001",
      "check \u{200b} 1001",
    ] {
      refused = home.pay(100_000, reference)
      expect refused.status() == 409 and refused.text_at("code") == "already_recorded"
    }

    expect home.pay(100_000, "\u{200b}").status() == 400
    expect home.pay(100_000, "check1001").status() == 201
    expect home.show().int_at("paid_cents") == 200_000
  })
}

test "payments that were stored with older keys stay, and new ones are compared with them" {
  with_server(() => {
    (home, _) = (add_home(add_person("ann"), "HO-1"), define("Week", ["N1"], 1, 6))
    _ = home.report(1, "roof", 5_000_000)
    stored: List<Text> = ["check  1001", "check\u{a0}1001", "\u{200b}"]
    for reference in stored { home.store_old_payment(reference) }
    before = admin().get("/payments")
    expect [0, 1, 2].map(at => before.text_at("items.{at}.reference")) == stored
    expect home.pay(100_000, "check 1001").text_at("code") == "already_recorded"
    expect admin().get("/payments").body == before.body
  })
}

test "a split leaves a payment as it was, and the overpayment is set against later claims" {
  with_server(() => {
    (home, week) = (add_home(add_person("ann"), "HO-1"), define("Week", ["N1"], 1, 7))
    _ = [home.report(1, "roof", 500_000), home.report(6, "walls", 300_000)]
    _ = home.pay(700_000, "check 1")
    paid = home.adjuster.get("/payments?policy_id={home.policy_id}")

    result = split(week, [event_json("Gale", ["N1"], 1, 3), event_json("Hail", ["N1"], 4, 7)])
    expect result.int_at("changed_policies.0.paid_cents") == 700_000
    expect result.int_at("changed_policies.0.balance_cents") == -100_000
    expect paid.int_at("items.size") == 1 and admin().get("/payments").body == paid.body
    expect home.adjustments() == [400_000, 300_000, -100_000]

    _ = home.report(6, "windows", 130_000)
    expect home.pay(30_001, "check 2").status() == 409
      and home.pay(30_000, "check 2").status() == 201
  })
}

test "a payment's net amount is that of its latest correction, and what's paid is their sum" {
  with_server(() => {
    home = paid_twice()
    expect store_correction(1, 300_000, 10) is none and store_correction(2, 10, 30_000) is none
    expect home.pay(320_001, "c").text_at("code") == "more_than_owed"
    expect home.pay(320_000, "c").int_at("net_cents") == 320_000
    listed = home.adjuster.get("/payments?policy_id={home.policy_id}")
    expect [0, 1, 2].map(at => listed.int_at("items.{at}.amount_cents"))
      == [300_000, 50_000, 320_000]
    expect [0, 1, 2].map(at => listed.int_at("items.{at}.net_cents")) == [30_000, 50_000, 320_000]
    expect home.show().int_at("paid_cents") == 400_000
  })
}

test "once a mistyped payment is corrected, the rest can be paid" {
  with_server(() => expect_extra_zero_is_mended(paid_in_full()))
}

test "a payment that's corrected to nothing is still listed, and keeps its reference" {
  with_server(() => {
    home = paid_in_full()
    expect home.correct_payment(1, 0).status() == 201 and home.money() == [600_000, 0, 600_000]
    expect home.adjuster.get("/payments").int_at("items.0.net_cents") == 0
    refused = home.pay(100, "Check 1001")
    expect refused.status() == 409 and refused.text_at("code") == "already_recorded"
  })
}

test "a payment can be corrected again, and its corrections are listed oldest first" {
  with_server(() => {
    (home, mia) = (paid_in_full(), add_person("mia", "manager"))
    managed = Home { ..home, adjuster: mia.client }
    expect home.correct_payment(1, 600_000).text_at("code") == "no_change"
    (first, second) = (home.correct_payment(1, 60_000), managed.correct_payment(1, 66_000))
    expect second.int_at("before_cents") == 60_000 and second.int_at("made_by") == mia.id
    expect home.money() == [600_000, 66_000, 534_000]
    refused = managed.correct_payment(1, 66_000)
    expect refused.status() == 409 and refused.text_at("code") == "no_change"

    expect home.correct_payment(home.pay(5, "check 1002").int_at("id"), 4).status() == 201
    expect home.corrections().json_at("items") == "[{first.body},{second.body}]"
    page = home.corrections("?limit=1")
    expect page.json_at("items") == "[{first.body}]"
    expect home.corrections("?after={page.text_at("next")}").json_at("items") == "[{second.body}]"
  })
}

test "a regrouping goes by the corrected amount, and a later correction leaves its result alone" {
  with_server(() => {
    home = paid_in_full()
    expect home.correct_payment(1, 500_000).status() == 201
    result = scenes.preview_and_regroup("/events/2/withdraw", `{}`).result
    names = ["payable_before", "payable_after", "paid", "balance"]
    expect names.map(name => result.int_at("changed_policies.0.{name}_cents"))
      == [600_000, 400_000, 500_000, -100_000]
    expect scenes.totals(result) == [0, 200_000, 100_000]

    expect home.correct_payment(1, 450_000).status() == 201
    expect home.money() == [400_000, 450_000, -50_000]
    expect admin().get("/regroupings/{result.int_at("id")}").body == result.body
  })
}

test "a correction can't raise a payment by more than is owed" {
  with_server(() => {
    home = paid_in_full()
    refused = home.correct_payment(1, 600_001)
    expect refused.status() == 409 and refused.text_at("code") == "more_than_owed"
    _ = [home.correct_payment(1, 60_000), home.pay(1, "check 1002")]
    expect home.correct_payment(2, 540_001).text_at("code") == "more_than_owed"
    expect home.correct_payment(2, 540_000).status() == 201

    // While the policy is overpaid, a payment can't be raised even towards its first amount.
    expect admin().post("/events/2/withdraw", `{}`).status() == 201
    expect home.correct_payment(1, 60_001).text_at("code") == "more_than_owed"
    expect home.correct_payment(1, 60_000).text_at("code") == "no_change"
    expect home.money() == [400_000, 600_000, -200_000]
  })
}

test "a correction needs an amount within the limit, and a reason" {
  with_server(() => {
    home = paid_in_full()
    for cents in [-1, 100_000_000_001] { expect home.correct_payment(1, cents).status() == 400 }
    for reason in ["", "   ", "\u{a0}\n", "\u{200b}", "a\u{0}", "a".repeat(2001)] {
      expect home.correct_payment(1, 60_000, reason).status() == 400
    }

    for body in [`{"amount_cents":60000}`, `{"reason":"A slip"}`] {
      expect home.adjuster.post("/payments/1/corrections", body).status() == 400
    }

    expect home.money() == [600_000, 600_000, 0] and home.corrections().json_at("items") == "[]"
  })
}

test "of the adjusters, only the policy's present one reaches a payment's corrections" {
  with_server(() => {
    (home, bob) = (paid_in_full(), add_person("bob"))
    his = Home { ..home, adjuster: bob.client }
    expect home.correct_payment(2, 60_000).status() == 404
    expect home.adjuster.get("/payments/2/corrections").status() == 404
    expect his.correct_payment(1, 60_000).status() == 404 and his.corrections().status() == 404
    expect home.money() == [600_000, 600_000, 0] and home.corrections().json_at("items") == "[]"

    expect admin().patch(home.path, json.object().put("adjuster_id", bob.id).finish()).status()
      == 200
    expect his.correct_payment(1, 60_000).status() == 201
    expect home.correct_payment(1, 6000).status() == 404 and home.corrections().status() == 404
  })
}
