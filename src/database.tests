// Writes that a faulty route or another program might make, which the database has to refuse.
import sql
import tasks
import server/scenarios { wait }
import server/test_db
import ./scenes {
  Home, add_home, add_person, admin, define, paid_twice, refusal, show_claim, status_of,
  store_correction, struck_once, two_storms, with_server,
}

with scenarios

// Events 1 and 2 each have a settlement, and claim 3 is flagged in the first. The deductible is
// more than the losses, so nothing here changes what's payable.
fn small_losses() -> Home {
  (home, _) = (add_home(add_person("ann"), "HO-1"), two_storms())
  _ = [home.report(1, "roof", 500), home.report(5, "walls", 300), home.report(2, "roof", 40)]
  home
}

// Sends a statement and has its rules checked, but only commits once `other` has begun.
fn beside_uncommitted<T: Owned>(statement: sql.Statement, other: concurrent fn() -> T) -> T {
  (_, result) = tasks.all(
    () => with db.Pool = db.new_pool(), db.Db = test_db.of_scene() {
      db.transaction_no_retry(tx => {
        _ = tx.execute_and_count(statement)
        _ = tx.execute_and_count("set constraints all immediate")
        wait(2s)
      })
    },
    () => {
      wait(1s)
      other()
    },
  )
  result
}

// ## Settlements and adjustments

test "the database refuses a second deductible, an inexact one and an unexplained change" {
  with_server(() => {
    _ = struck_once()
    expect refusal("insert into settlement values (1, 1, 100000, 100000, 0)")
      == "one_deductible_per_event"
    expect refusal("update settlement set loss_cents = 500001, deductible_cents = 100001")
      == "deductible_is_exact"
    expect refusal("update policy set deductible_cents = 99999") == "deductible_is_exact"
    expect refusal("update settlement set loss_cents = 500001, payable_cents = 400001")
      == "adjustments_add_up"
    expect refusal("update adjustment set cause = 'regrouping'") == "adjustment_is_final"
    expect refusal("with gone as (delete from settlement) delete from adjustment")
      == "adjustment_is_kept"
    expect refusal("update claim set candidates = array[1, 2]") == "a_person_chooses"
    expect refusal("update policy set holder = 'Someone else'") is none
  })
}

test "each settlement's loss is the sum of the policy's counted claims in that event" {
  with_server(() => {
    _ = (small_losses(), define("Frost", ["N1"], 9, 9))
    expect refusal("update claim set amount_cents = 501 where id = 1") == "losses_add_up"
    expect refusal(
      "update settlement set loss_cents = 540, deductible_cents = 540 where event_id = 1"
    ) == "losses_add_up"
    expect refusal("update claim set amount_cents = 800 - amount_cents where id < 3")
      == "losses_add_up"
    expect refusal("update claim set status = 'counted', possible_repeat_of = array[]::bigint[]")
      == "losses_add_up"
    expect refusal("delete from claim where id = 2") == "losses_add_up"
    expect refusal("delete from settlement where event_id = 2") == "losses_add_up"
    expect refusal("insert into settlement values (1, 3, 0, 0, 0)") == "losses_add_up"
    expect refusal("update settlement set event_id = 3 where event_id = 2") == "losses_add_up"
    expect refusal("update claim set amount_cents = 41 where id = 3") is none
  })
}

// ## Payments and corrections

test "the database refuses to change or remove a payment, or to add one that isn't owed" {
  with_server(() => {
    home = struck_once()
    _ = home.pay(300_000, "a")
    expect refusal("update payment set amount_cents = 1") == "payment_is_final"
    expect refusal("delete from payment") == "payment_is_kept"
    expect refusal("insert into payment values (9, 1, 1, 'a', 'a', 1)") == "paid_once"
    expect refusal("insert into payment values (9, 1, 100001, 'b', 'b', 1)")
      == "payment_is_still_owed"
  })
}

test "the database keeps every correction, and each begins where its payment stood" {
  with_server(() => {
    _ = (paid_twice(), add_home(add_person("bo"), "HO-2"))
    expect store_correction(5, 299_999, 10) == "correction_follows_on"
    expect store_correction(5, 300_000, 10) is none
    expect store_correction(6, 300_000, 20) == "correction_follows_on"
    expect store_correction(4, 300_000, 20) == "correction_follows_on"
    expect store_correction(6, 10, 10) == "correction_check"
    expect store_correction(6, 10, -1) == "correction_check"
    expect refusal("insert into correction values (6, 1, 1, 10, 0, '', 1)")
      == "correction_reason_check"
    expect refusal("insert into correction values (6, 2, 1, 10, 0, 'A slip', 1)") == "foreign_key"
    expect store_correction(6, 10, 0) is none
    expect refusal("update correction set reason = 'Another'") == "correction_is_final"
    expect refusal("delete from correction") == "correction_is_kept"
  })
}

test "the database lets neither a payment nor a correction add more than is owed" {
  with_server(() => {
    home = paid_twice()
    expect store_correction(1, 300_000, 350_001) == "correction_is_owed"
    expect store_correction(1, 300_000, 350_000) is none
    expect refusal("insert into payment values (9, 1, 1, 'c', 'c', 1)") == "payment_is_still_owed"
    expect store_correction(2, 350_000, 100_000) is none
    expect refusal("insert into payment values (9, 1, 250001, 'c', 'c', 1)")
      == "payment_is_still_owed"
    expect refusal("insert into payment values (9, 1, 250000, 'c', 'c', 1)") is none

    // An overpaid policy's payment can still be lowered.
    expect home.set_withdrawn(1, true).status() == 200
    expect store_correction(3, 100_000, 100_001) == "correction_is_owed"
    expect store_correction(3, 100_000, 99_999) is none
  })
}

// ## Filing

// Defines event 9 in the area N1, for the 9th of February, and refiles nothing.
const define_frost: Sql = """
  with frost as (
    insert into event values (9, 'Frost', 'frost', '2027-02-09', '2027-02-09', 1) returning id)
  insert into event_area select id, 'N1' from frost
  """

test "an event can't be retired while a claim is filed under it, or is waiting for it" {
  with_server(() => {
    home = small_losses()
    _ = [define("Frost", ["N1"], 9, 9), define("Ice", ["N1"], 9, 9), define("Fog", ["N1"], 12, 12)]
    expect status_of(home.report(9, "grounds", 1)) == "waiting"
    for id in 1..=4 {
      expect refusal("update event set retired_in = 1 where id = {id}") == "event_is_refiled"
    }

    expect refusal("update event set retired_in = 1 where id = 5") is none
  })
}

test "an event can't be defined or brought back over a claim that isn't refiled" {
  with_server(() => {
    (home, ice) = (small_losses(), define("Ice", ["N1"], 9, 9))
    expect admin().post("/events/{ice}/withdraw", `{}`).status() == 201
    _ = home.report(9, "grounds", 1)
    expect refusal("{define_frost}") == "event_is_refiled"
    expect refusal("update event set retired_in = null") == "event_is_refiled"
  })
}

test "an area can't be added to an event over a claim that isn't refiled" {
  with_server(() => {
    _ = small_losses().with_property("The Cabin", "S9").report(1, "grounds", 1)
    expect refusal("insert into event_area values (1, 'S9')") == "area_is_refiled"
    expect refusal("insert into event_area values (2, 'S9')") is none
  })
}

test "a claim names just the current events that cover it, and counts only if it should" {
  with_server(() => {
    home = small_losses()
    _ = [home.report(9, "grounds", 1), scenes.merge([1, 2]).status()]
    expect refusal("update claim set candidates = array[1], event_id = 1 where id = 3")
      == "claim_is_filed"
    expect refusal("update claim set candidates = array[1, 2] where id = 4") == "claim_is_filed"
    expect refusal("update claim set event_id = null where id = 3") == "claim_is_filed"
    expect refusal("update claim set loss_date = '2027-02-07' where id = 1") == "claim_is_filed"
    expect refusal("update claim set loss_date = '2027-02-06' where id = 4") == "claim_is_filed"
    expect refusal("update claim set is_withdrawn = true where id = 1") == "claim_is_filed"
    expect refusal("update claim set repeat_of = 1 where id = 2") == "claim_is_filed"
    expect refusal("update claim set possible_repeat_of = array[1] where id = 2")
      == "claim_is_filed"
    expect refusal("insert into claim values (9, 1, 1, '2027-02-01', 'other', 1, '', false, 1)")
      == "claim_is_filed"
    expect refusal("update property set area = 'N2'") == "property_is_refiled"
    expect refusal("update claim set loss_date = '2027-02-06' where id = 1") is none
  })
}

test "an event's days and areas can't be taken away" {
  with_server(() => {
    _ = small_losses()
    expect refusal("update event set last_day = first_day") == "event_days_are_final"
    expect refusal("update event set first_day = last_day") == "event_days_are_final"
    expect refusal("update event_area set area = 'N2'") == "event_area_is_final"
    expect refusal("delete from event_area") == "event_area_is_kept"
  })
}

test "writers that take no lock still can't slip a claim and an event past each other" {
  with_server(() => {
    home = small_losses()
    expect beside_uncommitted("{define_frost}", () => home.post_claim("2027-02-09", "roof", 1))
        .text_at("code")
      == "regrouping_in_progress"

    unfiled: sql.Statement =
      "insert into claim values (9, 1, 1, '2027-02-12', 'other', 1, '', false, 1)"
    fog = beside_uncommitted(unfiled, () => define("Fog", ["N1"], 12, 12))
    expect show_claim(9).int_at("event_id") == fog
  })
}

// A 400 would blame the caller, and the request search would take it for an honest refusal.
test "a regrouping that misses a policy gets 500, and changes nothing" {
  // Once two events cover a claim, this loses every update to it.
  lose_updates: Sql = """
    create function keep_row() returns trigger language plpgsql as $$ begin return old; end $$;
    create trigger keep_row before update on claim for each row
      when (cardinality(old.candidates) = 2) execute function keep_row()
    """
  scenes.with_server_after([lose_updates], () => {
    (home, _) = (small_losses(), define("Squall", ["N1"], 5, 5))
    before = [home.show().body, admin().get("/events").body]
    expect admin().post("/events", scenes.event_json("Flood", ["N1"], 5, 5)).status() == 500
    expect scenes.merge([2, 3]).status() == 500
    expect [home.show().body, admin().get("/events").body] == before
  })
}

// ## Repeats

// Claims 1 and 2 are for the same roof, and are in no event.
fn reported_twice() -> Home {
  home = add_home(add_person("ann"), "HO-1")
  _ = [home.report(1, "roof", 500), home.report(2, "roof", 800)]
  home
}

const withdraw_first: Sql =
  "update claim set is_withdrawn = true, status = 'withdrawn' where id = 1"

const settle_second: Sql = "update claim set repeat_of = 1, status = 'repeat' where id = 2"

test "a claim can't be left as a settled repeat of a withdrawn one" {
  with_server(() => {
    home = reported_twice()
    expect refusal("{settle_second}") is none
    expect refusal("{withdraw_first}") == "original_stands"
    expect home.set_withdrawn(1, true).status() == 200
    expect refusal("{settle_second}") == "original_stands"
    expect refusal("""
      insert into claim (policy_id, property_id, loss_date, damage, amount_cents, description,
        recorded_by, repeat_of, status)
      values (1, 1, '2027-02-03', 'roof', 1, '', 1, 1, 'repeat')
      """)
      == "original_stands"
  })
}

const zero_first: Sql = "update claim set amount_cents = 0 where id = 1"

test "nor can it be left so if its original is out in another way" {
  with_server(() => {
    (home, _) = (reported_twice(), define("Frost", ["N1"], 9, 9))
    expect refusal("{settle_second}") is none
    expect refusal("{zero_first}") == "original_stands"
    expect refusal(
      "update claim set loss_date = '2027-02-09', candidates = array[1], event_id = 1 where id = 2"
    ) == "original_stands"

    _ = [define("Gale", ["N1"], 1, 2), define("Hail", ["N1"], 1, 1)]
    expect refusal("""
      update claim set loss_date = '2027-02-05', candidates = array[]::bigint[], status = 'unmatched'
      where id = 1
      """)
      == "original_stands"

    expect home.set_amount(1, 0).status() == 200
    expect refusal("{settle_second}") == "original_stands"
  })
}

test "writers that take no lock can't settle a repeat just as its original is out" {
  is_out_first = each(true, false)
  take_out: sql.Statement = if each(true, false) { "{withdraw_first}" } else { "{zero_first}" }
  with_server(() => {
    _ = reported_twice()
    refused = if is_out_first {
      beside_uncommitted(take_out, () => refusal("{settle_second}"))
    } else {
      beside_uncommitted("{settle_second}", () => refusal(take_out))
    }

    expect refused == "original_stands"
  })
}
