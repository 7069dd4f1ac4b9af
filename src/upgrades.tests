// Databases as older releases left them, which the server upgrades as it starts.
import sql
import server/scenarios
import ./database { correction_steps, first_steps, withdrawn_original_steps }
import ./scenes {
  Home, admin, expect_extra_zero_is_mended, show_claim, standing, with_token, with_upgrade,
}

with scenarios

// A policy from before repeats of withdrawn claims were flagged. Claim 2 is withdrawn, and 3 to 7
// were confirmed as its repeats. Claim 8 repeats 3, which isn't out.
const repeats_of_withdrawn: Sql = """
  do $$ begin
  insert into account values (2, 'Ann', 'adjuster');
  insert into policy values (1, 'HO-1', 'ho-1', 'A. Holder', 100000, 2);
  insert into property values (1, 1, '1 Elm Road', '1 elm road', 'N1');
  insert into regrouping values (1, 'define', '', 1);
  insert into event values
    (1, 'Week', 'week', '2027-02-01', '2027-02-06', 1), (2, 'Hail', 'hail', '2027-02-06', '2027-02-06', 1);
  insert into event_area values (1, 'N1'), (2, 'N1');
  insert into claim (id, policy_id, property_id, loss_date, damage, amount_cents, description,
    recorded_by, is_withdrawn, candidates, event_id, repeat_of, possible_repeat_of, status)
  select id, 1, 1, date '2027-01-31' + day, damage, cents, '', 2, status = 'withdrawn',
    candidates::int8[], event_id, repeat_of, alike::int8[], status
  from (values
    (1, 1, 'walls', 300000, '\{1}', 1, null, '\{}', 'counted'),
    (2, 1, 'roof', 500000, '\{1}', 1, null, '\{}', 'withdrawn'),
    (3, 2, 'walls', 800000, '\{1}', 1, 2, '\{1}', 'repeat'),
    (4, 3, 'walls', 800000, '\{1}', 1, 2, '\{1,3}', 'repeat'),
    (5, 6, 'roof', 800000, '\{1,2}', null, 2, '\{}', 'repeat'),
    (6, 9, 'roof', 800000, '\{}', null, 2, '\{}', 'repeat'),
    (7, 2, 'roof', 800000, '\{1}', 1, 2, '\{}', 'withdrawn'),
    (8, 2, 'other', 800000, '\{1}', 1, 3, '\{}', 'repeat')
  ) stored (id, day, damage, cents, candidates, event_id, repeat_of, alike, status);
  insert into settlement values (1, 1, 300000, 100000, 200000);
  insert into adjustment values (1, 1, 'claim_recorded', 1, null, 0, 200000, 200000, 2, 2);
  end $$
  """

test "an upgrade flags the stored repeats of withdrawn claims, and changes no amount" {
  with_upgrade(first_steps, [repeats_of_withdrawn], () => {
    expect [3, 4, 5, 6, 7, 8].map(standing) == [
      "flagged [1,2] 2",
      "flagged [1,2,3] 2",
      "waiting [2] 2",
      "unmatched [2] 2",
      "withdrawn [2] 2",
      "repeat [] 3",
    ]

    // An assessment only finds that claim 7 looks like claim 5, which is waiting.
    (upgraded, seventh) = (admin().get("/claims").body, show_claim(7).body)
    expect admin().patch("/claims/1", `{}`).status() == 200
    expect admin().get("/claims").body == upgraded.replace(seventh, seventh.replace("[2]", "[2,5]"))
    expect admin().get("/policies/1").int_at("payable_cents") == 200_000
    expect admin().get("/adjustments").int_at("items.size") == 1
  })
}

// A home like that of `paid_in_full`, from before payments could be corrected.
const stored_payment: Sql = """
  do $$ begin
  insert into account (name, role) values ('ann', 'adjuster');
  insert into policy values (default, 'P', 'p', 'A. Holder', 100000, 2);
  insert into property values (default, 1, '1 Elm Road', '1 elm road', 'A');
  insert into regrouping values (default, 'define', '', 1), (default, 'define', '', 1);
  insert into event values
    (default, 'Gale', 'gale', '2026-03-01', '2026-03-02', 1), (default, 'Wind', 'wind', '2026-03-05', '2026-03-06', 2);
  insert into event_area values (1, 'A'), (2, 'A');
  insert into claim (policy_id, property_id, loss_date, damage, amount_cents, description,
    recorded_by, candidates, event_id, status)
  values (1, 1, '2026-03-01', 'roof', 500000, '', 2, array[1], 1, 'counted'),
    (1, 1, '2026-03-05', 'windows', 300000, '', 2, array[2], 2, 'counted');
  insert into settlement values (1, 1, 500000, 100000, 400000), (1, 2, 300000, 100000, 200000);
  insert into adjustment values (default, 1, 'claim_recorded', 1, null, 0, 400000, 400000, 2, 2),
    (default, 1, 'claim_recorded', 2, null, 400000, 600000, 200000, 2, 2);
  insert into payment values (default, 1, 600000, 'check 1001', 'check 1001', 2);
  end $$
  """

test "a payment from before the upgrade stands at its own amount, and can be corrected" {
  with_upgrade(first_steps + withdrawn_original_steps, [stored_payment], () => {
    ann = with_token("ann", admin().post("/accounts/2/token", `{}`).text_at("token"))
    home = Home { adjuster: ann, path: "/policies/1", policy_id: 1, property_id: 1 }
    expect ann.get("/payments").int_at("items.0.net_cents") == 600_000
    expect home.corrections().json_at("items") == "[]"
    expect_extra_zero_is_mended(home)
  })
}

// Four policies from when only a withdrawn original was out, each in an area of its own. In the
// first, claim 2 counts while claim 1 waits. In the second, claim 4 repeats one for 0. In the
// third, claim 6 was paid in the place of claim 5, which is back. In the last, no event covers
// claim 7.
const unflagged_pairs: Sql = """
  do $$ begin
  insert into account values (2, 'Ann', 'adjuster');
  insert into policy select id, id, id, 'A. Holder', 100000, 2 from generate_series(1, 4) id;
  insert into property select id, id, '1 Elm Road', '1 elm road', 'N' || id from policy;
  insert into regrouping values (1, 'define', '', 1);
  insert into event values
    (1, 'Gale', 'gale', '2027-02-01', '2027-02-02', 1), (2, 'Hail', 'hail', '2027-02-01', '2027-02-01', 1);
  insert into event_area values (1, 'N1'), (1, 'N2'), (1, 'N3'), (1, 'N4'), (2, 'N1'), (2, 'N4');
  insert into claim (policy_id, property_id, loss_date, damage, amount_cents, description,
    recorded_by, is_withdrawn, candidates, event_id, repeat_of, separate_from, possible_repeat_of, status)
  select home, home, date '2027-01-31' + day, damage, cents, '', 2, status = 'withdrawn',
    candidates::int8[], event_id, repeat_of, separate::int8[], alike::int8[], status
  from (values
    (1, 1, 'roof', 500000, '\{1,2}', null, null, '\{}', '\{}', 'waiting'),
    (1, 2, 'roof', 800000, '\{1}', 1, null, '\{}', '\{}', 'counted'),
    (2, 1, 'roof', 0, '\{1}', 1, null, '\{}', '\{}', 'counted'),
    (2, 2, 'roof', 800000, '\{1}', 1, 3, '\{}', '\{3}', 'repeat'),
    (3, 1, 'roof', 500000, '\{1}', 1, null, '\{}', '\{}', 'counted'),
    (3, 2, 'roof', 800000, '\{1}', 1, null, '\{5}', '\{}', 'counted'),
    (4, 9, 'roof', 500000, '\{}', null, null, '\{}', '\{}', 'unmatched'),
    (4, 2, 'roof', 800000, '\{1}', 1, 7, '\{}', '\{}', 'repeat'),
    (4, 1, 'walls', 800000, '\{1,2}', null, 7, '\{}', '\{}', 'repeat'),
    (4, 2, 'roof', 800000, '\{1}', 1, 7, '\{}', '\{8}', 'withdrawn'),
    (4, 8, 'roof', 800000, '\{}', null, 7, '\{}', '\{}', 'repeat'),
    (4, 2, 'other', 800000, '\{1}', 1, 9, '\{}', '\{}', 'repeat')
  ) stored (home, day, damage, cents, candidates, event_id, repeat_of, separate, alike, status);
  insert into settlement values
    (1, 1, 800000, 100000, 700000), (2, 1, 0, 0, 0), (3, 1, 1300000, 100000, 1200000);
  insert into adjustment values
    (default, 1, 'regrouping', null, 1, 0, 700000, 700000, 2, 2),
    (default, 3, 'claim_corrected', 5, null, 0, 1200000, 1200000, 2, 2);
  end $$
  """

test "an upgrade flags each repeat whose original is out, and other flags wait for a reassessment" {
  with_upgrade(first_steps + withdrawn_original_steps + correction_steps, [unflagged_pairs], () => {
    homes = [1, 2, 3].map(id => {
      Home { adjuster: admin(), path: "/policies/{id}", policy_id: id, property_id: id }
    })

    expect [2, 4, 6].map(standing) == ["counted [] null", "flagged [3] 3", "counted [] null"]
    expect [8, 9, 10, 11, 12].map(standing)
      == ["flagged [7] 7", "waiting [7] 7", "withdrawn [7,8] 7", "repeat [] 7", "repeat [] 9"]
    expect homes.map(home => home.payable()) == [700_000, 0, 1_200_000]
    expect admin().get("/adjustments").int_at("items.size") == 2

    for home in homes { _ = home.report(2, "windows", 0) }
    expect [2, 4, 6].map(standing) == ["flagged [1] null", "flagged [3] 3", "counted [] null"]
    expect homes[0].adjustments() == [700_000, -700_000]
    expect homes.map(home => home.payable()) == [0, 0, 1_200_000]

    // An assessment of the last finds nothing left to change.
    upgraded = admin().get("/claims").body
    expect admin().patch("/claims/7", `{}`).status() == 200
    expect admin().get("/claims").body == upgraded
  })
}
