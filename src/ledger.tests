import server/scenarios
import ./scenes {
  Home, add_home, add_person, admin, define, event_json, refusal, split, with_server,
}

with scenarios

test "a policy's properties share one deductible in an event" {
  with_server(() => {
    home = add_home(add_person("ann"), "HO-1")
    _ = define("Gale", ["N1", "N2"], 1, 2)
    _ = home.report(1, "roof", 60_000)
    expect home.payable() == 0 and home.adjustments().is_empty()
    _ = home.with_property("The Cabin", "N2").report(2, "roof", 40_001)
    expect home.show().json_at("settlements")
      == `[{"event_id":1,"loss_cents":100001,"deductible_cents":100000,"payable_cents":1}]`
  })
}

test "each change in what's payable is an adjustment, which says what caused it" {
  with_server(() => {
    home = add_home(add_person("ann"), "HO-1")
    _ = home.report(2, "roof", 500_000)
    _ = define("Gale", ["N1"], 1, 2)
    walls = home.report(1, "walls", 200_000)
    _ = define("Hail", ["N1"], 2, 3)  // The roof now waits.
    expect home.adjustments() == [400_000, 200_000, -500_000] and home.payable() == 100_000

    listed = admin().get("/adjustments")
    expect listed.text_at("items.0.cause") == "regrouping"
      and listed.int_at("items.0.regrouping_id") == 1
    expect listed.text_at("items.1.cause") == "claim_recorded"
      and listed.int_at("items.1.claim_id") == walls
    expect admin().get("/adjustments?regrouping_id=2").int_at("items.0.payable_before_cents")
      == 600_000
    expect add_person("bo").client.get("/adjustments").int_at("items.size") == 0
  })
}

test "the database refuses a second deductible, an inexact one and an unexplained change" {
  with_server(() => {
    home = add_home(add_person("ann"), "HO-1")
    _ = define("Gale", ["N1"], 1, 2)
    _ = home.report(1, "roof", 500_000)
    expect refusal("insert into settlement values (1, 1, 100000, 100000, 0)")
      == "one_deductible_per_event"
    expect refusal("update settlement set loss_cents = 500001, deductible_cents = 100001")
      == "deductible_is_exact"
    expect refusal("update policy set deductible_cents = 99999") == "deductible_is_exact"
    expect refusal("update settlement set loss_cents = 500001, payable_cents = 400001")
      == "adjustments_add_up"
    expect refusal("update adjustment set cause = 'regrouping'") == "adjustment_is_final"
    expect refusal("with gone as (delete from settlement) delete from adjustment")
      == "adjustment_is_kept"
    expect refusal("update claim set candidates = array[1, 2]") == "a_person_chooses"
    expect refusal("update policy set holder = 'Someone else'") is none
  })
}

test "a payment is recorded once, and for no more than is owed" {
  with_server(() => {
    (home, _) = (add_home(add_person("ann"), "HO-1"), define("Gale", ["N1"], 1, 2))
    _ = home.report(1, "roof", 500_000)
    expect home.pay(0, "check 1").status() == 400
    expect home.pay(400_001, "check 1").text_at("code") == "more_than_owed"
    expect home.pay(399_999, "check 1").status() == 201
    expect home.pay(399_999, "Check 1").text_at("code") == "already_recorded"
    expect home.pay(2, "check 2").text_at("code") == "more_than_owed"
    expect home.pay(1, "check 2").status() == 201
    expect home.show().int_at("paid_cents") == 400_000 and home.show().int_at("balance_cents") == 0
    expect add_person("bo").client.get("/payments").int_at("items.size") == 0
  })
}

test "a reference that only differs in spacing or invisible characters is the same payment" {
  with_server(() => {
    (home, _) = (add_home(add_person("ann"), "HO-1"), define("Week", ["N1"], 1, 6))
    _ = home.report(1, "roof", 5_000_000)
    expect home.pay(100_000, "check 1001").status() == 201
    for reference in [
      "check  1001",
      "check\u{a0}1001",
      "check\t1001",
      "CHECK 1001\u{200b}",
      "\u{feff}check 1001",
      "check \u{200b} 1001",
    ] {
      refused = home.pay(100_000, reference)
      expect refused.status() == 409 and refused.text_at("code") == "already_recorded"
    }

    expect home.pay(100_000, "\u{200b}").status() == 400
    expect home.pay(100_000, "check1001").status() == 201
    expect home.show().int_at("paid_cents") == 200_000
  })
}

test "payments that were stored with older keys stay, and new ones are compared with them" {
  with_server(() => {
    (home, _) = (add_home(add_person("ann"), "HO-1"), define("Week", ["N1"], 1, 6))
    _ = home.report(1, "roof", 5_000_000)
    stored: List<Text> = ["check  1001", "check\u{a0}1001", "\u{200b}"]
    for reference in stored { home.store_old_payment(reference) }
    before = admin().get("/payments")
    expect [0, 1, 2].map(at => before.text_at("items.{at}.reference")) == stored
    expect home.pay(100_000, "check 1001").text_at("code") == "already_recorded"
    expect admin().get("/payments").body == before.body
  })
}

test "a split leaves a payment as it was, and the overpayment is set against later claims" {
  with_server(() => {
    (home, week) = (add_home(add_person("ann"), "HO-1"), define("Week", ["N1"], 1, 7))
    _ = [home.report(1, "roof", 500_000), home.report(6, "walls", 300_000)]
    _ = home.pay(700_000, "check 1")
    paid = home.adjuster.get("/payments?policy_id={home.policy_id}")

    result = split(week, [event_json("Gale", ["N1"], 1, 3), event_json("Hail", ["N1"], 4, 7)])
    expect result.int_at("changed_policies.0.paid_cents") == 700_000
    expect result.int_at("changed_policies.0.balance_cents") == -100_000
    expect paid.int_at("items.size") == 1 and admin().get("/payments").body == paid.body
    expect home.adjustments() == [400_000, 300_000, -100_000]

    _ = home.report(6, "windows", 130_000)
    expect home.pay(30_001, "check 2").status() == 409
      and home.pay(30_000, "check 2").status() == 201
  })
}

test "the database refuses to change or remove a payment, or to add one that isn't owed" {
  with_server(() => {
    (home, _) = (add_home(add_person("ann"), "HO-1"), define("Gale", ["N1"], 1, 2))
    _ = home.report(1, "roof", 500_000)
    _ = home.pay(300_000, "a")
    expect refusal("update payment set amount_cents = 1") == "payment_is_final"
    expect refusal("delete from payment") == "payment_is_kept"
    expect refusal("insert into payment values (9, 1, 1, 'a', 'a', 1)") == "paid_once"
    expect refusal("insert into payment values (9, 1, 100001, 'b', 'b', 1)")
      == "payment_is_still_owed"
  })
}

// Policy 1 has 400,000 cents payable, and its payments 1 and 2 leave 50,000 of that owed.
fn paid_twice() -> Home {
  (home, _) = (add_home(add_person("ann"), "HO-1"), define("Gale", ["N1"], 1, 2))
  _ = home.report(1, "roof", 500_000)
  _ = [home.pay(300_000, "a"), home.pay(50_000, "b")]
  home
}

// Corrects payment 1 as another program might.
fn store_correction(id: Int, before_cents: Int, amount_cents: Int) -> Text? {
  refusal("insert into correction values ({id}, 1, 1, {before_cents}, {amount_cents}, 'A slip', 1)")
}

test "a payment's net amount is that of its latest correction, and what's paid is their sum" {
  with_server(() => {
    home = paid_twice()
    expect store_correction(1, 300_000, 10) is none and store_correction(2, 10, 30_000) is none
    expect home.pay(320_001, "c").text_at("code") == "more_than_owed"
    expect home.pay(320_000, "c").int_at("net_cents") == 320_000
    listed = home.adjuster.get("/payments?policy_id={home.policy_id}")
    expect [0, 1, 2].map(at => listed.int_at("items.{at}.amount_cents"))
      == [300_000, 50_000, 320_000]
    expect [0, 1, 2].map(at => listed.int_at("items.{at}.net_cents")) == [30_000, 50_000, 320_000]
    expect home.show().int_at("paid_cents") == 400_000
  })
}

test "the database keeps every correction, and each begins where its payment stood" {
  with_server(() => {
    _ = (paid_twice(), add_home(add_person("bo"), "HO-2"))
    expect store_correction(5, 299_999, 10) == "correction_follows_on"
    expect store_correction(5, 300_000, 10) is none
    expect store_correction(6, 300_000, 20) == "correction_follows_on"
    expect store_correction(4, 300_000, 20) == "correction_follows_on"
    expect store_correction(6, 10, 10) == "correction_check"
    expect store_correction(6, 10, -1) == "correction_check"
    expect refusal("insert into correction values (6, 1, 1, 10, 0, '', 1)")
      == "correction_reason_check"
    expect refusal("insert into correction values (6, 2, 1, 10, 0, 'A slip', 1)") == "foreign_key"
    expect store_correction(6, 10, 0) is none
    expect refusal("update correction set reason = 'Another'") == "correction_is_final"
    expect refusal("delete from correction") == "correction_is_kept"
  })
}

test "the database lets neither a payment nor a correction add more than is owed" {
  with_server(() => {
    home = paid_twice()
    expect store_correction(1, 300_000, 350_001) == "correction_is_owed"
    expect store_correction(1, 300_000, 350_000) is none
    expect refusal("insert into payment values (9, 1, 1, 'c', 'c', 1)") == "payment_is_still_owed"
    expect store_correction(2, 350_000, 100_000) is none
    expect refusal("insert into payment values (9, 1, 250001, 'c', 'c', 1)")
      == "payment_is_still_owed"
    expect refusal("insert into payment values (9, 1, 250000, 'c', 'c', 1)") is none

    // An overpaid policy's payment can still be lowered.
    expect home.set_withdrawn(1, true).status() == 200
    expect store_correction(3, 100_000, 100_001) == "correction_is_owed"
    expect store_correction(3, 100_000, 99_999) is none
  })
}
