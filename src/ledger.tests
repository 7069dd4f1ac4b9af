import server/scenarios
import ./scenes { add_home, add_person, admin, define, refusal, with_server }

with scenarios

test "a policy's properties share one deductible in an event" {
  with_server(() => {
    home = add_home(add_person("ann"), "HO-1")
    _ = define("Gale", ["N1", "N2"], 1, 2)
    _ = home.report(1, "roof", 60_000)
    expect home.payable() == 0 and home.adjustments().is_empty()
    _ = home.with_property("The Cabin", "N2").report(2, "roof", 40_001)
    expect home.show().json_at("settlements")
      == `[{"event_id":1,"loss_cents":100001,"deductible_cents":100000,"payable_cents":1}]`
  })
}

test "each change in what's payable is an adjustment, which says what caused it" {
  with_server(() => {
    home = add_home(add_person("ann"), "HO-1")
    _ = home.report(2, "roof", 500_000)
    _ = define("Gale", ["N1"], 1, 2)
    walls = home.report(1, "walls", 200_000)
    _ = define("Hail", ["N1"], 2, 3)  // The roof now waits.
    expect home.adjustments() == [400_000, 200_000, -500_000] and home.payable() == 100_000

    listed = admin().get("/adjustments")
    expect listed.text_at("items.0.cause") == "regrouping"
      and listed.int_at("items.0.regrouping_id") == 1
    expect listed.text_at("items.1.cause") == "claim_recorded"
      and listed.int_at("items.1.claim_id") == walls
    expect admin().get("/adjustments?regrouping_id=2").int_at("items.0.payable_before_cents")
      == 600_000
    expect add_person("bo").client.get("/adjustments").int_at("items.size") == 0
  })
}

test "the database refuses a second deductible, an inexact one and an unexplained change" {
  with_server(() => {
    home = add_home(add_person("ann"), "HO-1")
    _ = define("Gale", ["N1"], 1, 2)
    _ = home.report(1, "roof", 500_000)
    expect refusal("insert into settlement values (1, 1, 100000, 100000, 0)")
      == "one_deductible_per_event"
    expect refusal("update settlement set loss_cents = 500001, deductible_cents = 100001")
      == "deductible_is_exact"
    expect refusal("update policy set deductible_cents = 99999") == "deductible_is_exact"
    expect refusal("update settlement set loss_cents = 500001, payable_cents = 400001")
      == "adjustments_add_up"
    expect refusal("update adjustment set cause = 'regrouping'") == "adjustment_is_final"
    expect refusal("with gone as (delete from settlement) delete from adjustment")
      == "adjustment_is_kept"
    expect refusal("update claim set candidates = array[1, 2]") == "a_person_chooses"
    expect refusal("update policy set holder = 'Someone else'") is none
  })
}
