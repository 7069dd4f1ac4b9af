// Writes that a faulty route or another program might make, which the database has to refuse.
import server/scenarios
import ./scenes { Home, add_home, add_person, define, refusal, with_server }

with scenarios

// Events 1 and 2 each have a settlement, and claim 3 is flagged in the first. The deductible is
// more than the losses, so nothing here changes what's payable.
fn struck_twice() -> Home {
  home = add_home(add_person("ann"), "HO-1")
  _ = [define("Gale", ["N1"], 1, 2), define("Hail", ["N1"], 5, 6)]
  _ = [home.report(1, "roof", 500), home.report(5, "walls", 300), home.report(2, "roof", 40)]
  home
}

test "each settlement's loss is the sum of the policy's counted claims in that event" {
  with_server(() => {
    _ = (struck_twice(), define("Frost", ["N1"], 9, 9))
    expect refusal("update claim set amount_cents = 501 where id = 1") == "losses_add_up"
    expect refusal(
      "update settlement set loss_cents = 540, deductible_cents = 540 where event_id = 1"
    ) == "losses_add_up"
    expect refusal("update claim set amount_cents = 800 - amount_cents where id < 3")
      == "losses_add_up"
    expect refusal("update claim set status = 'counted', possible_repeat_of = array[]::bigint[]")
      == "losses_add_up"
    expect refusal("delete from claim where id = 2") == "losses_add_up"
    expect refusal("delete from settlement where event_id = 2") == "losses_add_up"
    expect refusal("insert into settlement values (1, 3, 0, 0, 0)") == "losses_add_up"
    expect refusal("update settlement set event_id = 3 where event_id = 2") == "losses_add_up"
    expect refusal("update claim set amount_cents = 41 where id = 3") is none
  })
}
