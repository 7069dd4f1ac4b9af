import server/scenarios
import ./scenes {
  Adjustment, Home, add_home, add_person, admin, ann_id, confirmed_repeat, define, event_json,
  merge, show_claim, split, standing, status_of, two_reports, with_server,
}

with scenarios

// ## Choosing an event

test "a waiting claim counts once its adjuster chooses one of its events" {
  with_server(() => {
    (ann, bo) = (add_person("ann"), add_person("bo"))
    home = add_home(ann, "HO-1")
    (gale, hail, flood) =
      (define("Gale", ["N1"], 1, 3), define("Hail", ["N1"], 3, 5), define("Flood", ["S9"], 1, 5))
    (walls, roof) = (home.report(1, "walls", 200_000), home.report(3, "roof", 500_000))
    expect status_of(roof) == "waiting" and home.payable() == 100_000
    expect Home { ..home, adjuster: bo.client }.choose(roof, hail).status() == 404
    expect home.choose(roof, flood).text_at("code") == "not_a_choice"
    expect home.choose(walls, gale).text_at("code") == "not_a_choice"

    expect home.choose(roof, hail).int_at("chosen_by") == ann.id and home.payable() == 500_000
    expect home.choose(roof, gale).int_at("event_id") == gale and home.payable() == 600_000
  })
}

test "a choice outlasts other work on the policy, but not a new event that covers the claim" {
  with_server(() => {
    home = add_home(add_person("ann"), "HO-1")
    (gale, _) = (define("Gale", ["N1"], 1, 3), define("Hail", ["N1"], 3, 5))
    roof = home.report(3, "roof", 500_000)
    _ = home.choose(roof, gale)
    _ = [home.report(9, "walls", 1), define("Flood", ["N1"], 9, 9)]
    expect status_of(roof) == "counted"
    _ = define("Tornado", ["N1"], 3, 3)
    expect status_of(roof) == "waiting"
  })
}

test "one day's damage can't be paid twice by choosing a different event for each report" {
  with_server(() => {
    home = add_home(add_person("ann"), "HO-1")
    (gale, hail) = (define("Gale", ["N1"], 1, 3), define("Hail", ["N1"], 3, 5))
    expect home.choose(home.report(3, "roof", 500_000), gale).text_at("status") == "counted"
    expect home.choose(home.report(3, "roof", 500_000), hail).text_at("status") == "flagged"
    expect home.payable() == 400_000
  })
}

test "a report stays flagged while an earlier one waits, and may yet join its event" {
  way_out = each(0..3)
  with_server(() => {
    home = two_reports()
    hail = scenes.preview_and_regroup("/events", event_json("Hail", ["A"], 1, 1)).result
    expect [1, 2].map(standing) == ["waiting [] null", "flagged [1] null"] and home.payable() == 0
    expect hail.json_at("claims") == `{"refiled":1,"waiting":1,"flagged":0}`
    expect scenes.totals(hail) == [0, 400_000, 0]

    (reply, status, payable) = match way_out {
      0 => (home.choose(1, 1), "flagged", 400_000)
      1 => (home.choose(1, 2), "counted", 1_100_000)
      else => (home.call_separate(2, [1]), "counted", 700_000)
    }

    expect reply.status() == 200 and status_of(2) == status and home.payable() == payable
  })
}

test "a report is flagged if it's recorded while an earlier one waits" {
  with_server(() => {
    home = add_home(add_person("ann"), "P", "A")
    _ = [define("Gale", ["A"], 1, 2), define("Hail", ["A"], 1, 1)]
    _ = [home.report(1, "roof", 500_000), home.report(2, "roof", 800_000)]
    expect [1, 2].map(standing) == ["waiting [] null", "flagged [1] null"] and home.payable() == 0
  })
}

// ## Verdicts

test "a verdict on a flagged claim lasts through regroupings, and can be changed" {
  with_server(() => {
    (home, week) = (add_home(add_person("ann"), "HO-1"), define("Week", ["N1"], 1, 7))
    (first, second) = (home.report(1, "roof", 500_000), home.report(5, "roof", 400_000))
    expect home.call_repeat(second, first).text_at("status") == "repeat"
    parts = split(week, [event_json("Gale", ["N1"], 1, 3), event_json("Hail", ["N1"], 4, 7)])
    expect status_of(second) == "repeat" and home.payable() == 400_000

    expect home.call_separate(second, [first]).text_at("status") == "counted"
    _ = merge([parts.int_at("new_events.0.id"), parts.int_at("new_events.1.id")])
    expect status_of(second) == "counted" and home.adjustments() == [400_000, 300_000, 100_000]
  })
}

test "a verdict is about earlier claims for the same property" {
  with_server(() => {
    home = add_home(add_person("ann"), "HO-1")
    cabin = home.with_property("The Cabin", "N1").report(1, "roof", 1)
    (first, second) = (home.report(1, "roof", 1), home.report(1, "roof", 1))
    for other in [cabin, first, second, 99] {
      expect home.call_repeat(first, other).text_at("code") == "not_comparable"
    }

    expect home.call_separate(second, [first, cabin]).text_at("code") == "not_comparable"
    for body in [`{}`, `{"repeat_of":2,"separate_from":[2]}`] {
      expect home.adjuster.post("/claims/{second}/review", body).status() == 400
    }
  })
}

// ## Repeats whose originals are out

// Claim 2 is a confirmed repeat of claim 1, which has since been withdrawn.
fn repeat_of_withdrawn() -> Home {
  home = confirmed_repeat()
  expect home.set_withdrawn(1, true).status() == 200
  home
}

test "a confirmed repeat is flagged once its original is withdrawn" {
  with_server(() => {
    home = repeat_of_withdrawn()
    expect standing(2) == "flagged [1] 1"
    expect home.adjuster.get("/claims?status=flagged").int_at("items.0.id") == 2
    expect home.payable() == 0 and home.adjustments() == [400_000, -400_000]
  })
}

test "it's a repeat again if the original is reinstated, and counts if it's called separate" {
  with_server(() => {
    home = repeat_of_withdrawn()
    _ = home.set_withdrawn(1, false)
    expect standing(2) == "repeat [1] 1" and home.payable() == 400_000
    _ = [home.set_withdrawn(1, true), home.call_separate(2, [1])]
    expect standing(2) == "counted [] null" and home.payable() == 700_000
  })
}

test "it's flagged even if it looks unlike its original, which can't be named in a new verdict" {
  with_server(() => {
    (home, _) = (add_home(add_person("ann"), "HO-1"), define("Week", ["N1"], 1, 6))
    (roof, interior) = (home.report(1, "roof", 500_000), home.report(2, "interior", 200_000))
    last = home.report(3, "roof", 600_000)
    _ = [home.call_repeat(interior, roof), home.call_repeat(last, interior)]
    _ = home.set_withdrawn(roof, true)
    expect [interior, last].map(standing) == ["flagged [1] 1", "repeat [] 2"]
    expect home.payable() == 0

    before = admin().get("/claims").body
    for id in [interior, last] {
      refused = Home { ..home, adjuster: admin() }.call_repeat(id, roof)
      expect refused.status() == 409 and refused.text_at("code") == "original_withdrawn"
    }

    expect home.call_repeat(roof, roof).text_at("code") == "not_comparable"
    expect admin().get("/claims").body == before
  })
}

test "it's unmatched, waiting or withdrawn as any flagged claim would be" {
  with_server(() => {
    home = repeat_of_withdrawn()
    expect admin().post("/events/1/withdraw", `{}`).json_at("changed_policies") == "[]"
    expect standing(2) == "unmatched [1] 1"
    again = admin().post("/events", event_json("Gale", ["A"], 1, 2))
    expect again.json_at("changed_policies") == "[]" and again.int_at("claims.flagged") == 1
    expect standing(2) == "flagged [1] 1"

    _ = define("Hail", ["A"], 2, 2)
    expect standing(2) == "waiting [1] 1"
    _ = home.set_withdrawn(2, true)
    expect standing(2) == "withdrawn [1] 1"
  })
}

test "its other flags are listed in order, and only a verdict on the original settles it" {
  with_server(() => {
    (home, _) = (add_home(add_person("ann"), "HO-1"), define("Week", ["N1"], 1, 6))
    for day in 1..=4 { _ = home.report(day, "roof", 500_000) }
    _ = [home.call_repeat(4, 2), home.set_withdrawn(2, true)]
    expect standing(4) == "flagged [1,2,3] 2"
    _ = home.call_separate(4, [1, 3])
    expect standing(4) == "flagged [2] 2"
    _ = home.call_repeat(4, 3)
    expect standing(4) == "repeat [3] 3"
  })
}

fn redefine_gale(id: Int, first: Int, last: Int, more: Str = "") -> scenarios.Reply {
  body = scenes.redefine_json(event_json("Gale", ["A"], first, last))
  admin().post("/events/{id}/redefine", scenes.with_fields(body, more))
}

test "a repeat is flagged while its original is out of every event, unless it is too" {
  with_server(() => {
    _ = confirmed_repeat()
    expect redefine_gale(1, 2, 2, `"at_most":{"flagged":0}`).text_at("code") == "over_limit"
    shorter = redefine_gale(1, 2, 2)
    expect shorter.json_at("claims") == `{"refiled":2,"waiting":0,"flagged":1}`
    expect scenes.totals(shorter) == [0, 400_000, 0]
    expect [1, 2].map(standing) == ["unmatched [] null", "flagged [1] 1"]

    _ = admin().post("/events/{shorter.int_at("new_events.0.id")}/withdraw", `{}`)
    expect standing(2) == "repeat [] 1"
  })
}

test "a repeat stays settled if it and its original lose their event together" {
  with_server(() => {
    _ = (confirmed_repeat(), admin().post("/events/1/withdraw", `{}`))
    expect [1, 2].map(standing) == ["unmatched [] null", "repeat [] 1"]
  })
}

test "a repeat is flagged while its original is out for being 0, whatever the verdict" {
  with_server(() => {
    home = confirmed_repeat()
    _ = home.set_amount(1, 0)
    expect standing(2) == "flagged [1] 1" and home.payable() == 0
    expect home.call_repeat(2, 1).status() == 200 and standing(2) == "flagged [1] 1"
    _ = home.set_amount(1, 1)
    expect standing(2) == "repeat [1] 1"
  })
}

// ## Claims that take an original's place

test "a claim that's paid in its original's place is flagged each time that's back, until a verdict" {
  damage = each("roof", "interior")
  with_server(() => {
    home = confirmed_repeat(damage)
    _ = [home.set_withdrawn(1, true), home.call_separate(2, [1])]
    for _ in 0..2 {
      _ = home.set_withdrawn(1, true)
      expect standing(2) == "counted [] null" and home.payable() == 700_000
      _ = home.set_withdrawn(1, false)
      expect standing(2) == "flagged [1] null" and home.payable() == 400_000
      expect home.pay(400_001, "check 1").text_at("code") == "more_than_owed"
    }

    expect home.call_separate(2, [1]).text_at("status") == "counted" and home.payable() == 1_200_000
    _ = [home.set_withdrawn(1, true), home.set_withdrawn(1, false)]
    expect [1, 2].map(status_of) == ["counted", "counted"] and home.payable() == 1_200_000
  })
}

test "it's flagged too if it took the place of one that was for 0, or in no event" {
  is_for_zero = each(true, false)
  with_server(() => {
    home = confirmed_repeat()
    _ = if is_for_zero { home.set_amount(1, 0) } else { redefine_gale(1, 2, 2) }
    expect home.call_separate(2, [1]).text_at("status") == "counted" and home.payable() == 700_000
    _ = if is_for_zero { home.set_amount(1, 500_000) } else { redefine_gale(2, 1, 2) }
    expect [1, 2].map(standing) == ["counted [] null", "flagged [1] null"]
    expect home.payable() == 400_000
  })
}

test "it can take the place of several, and saying so again while they're out settles nothing" {
  with_server(() => {
    home = two_reports("walls")
    third = home.report(2, "interior", 200_000)
    for id in [1, 2] {
      _ = [
        home.call_repeat(third, id),
        home.set_withdrawn(id, true),
        home.call_separate(third, [id]),
      ]
    }

    _ = [home.call_separate(third, [1, 1, 2]), home.set_withdrawn(1, false)]
    expect standing(third) == "flagged [1] null"
    _ = [home.call_separate(third, [1, 2]), home.set_withdrawn(2, false)]
    expect standing(third) == "flagged [2] null"
  })
}

test "a claim that was never a confirmed repeat takes nobody's place, so its verdict lasts" {
  is_withdrawn_first = each(false, true)
  with_server(() => {
    home = two_reports()
    _ = [home.set_withdrawn(1, is_withdrawn_first), home.call_separate(2, [1])]
    _ = [home.set_withdrawn(1, true), home.set_withdrawn(1, false)]
    expect [1, 2].map(status_of) == ["counted", "counted"] and home.payable() == 1_200_000
  })
}

test "each adjustment names its claim and its maker, as an original's date takes it out and back" {
  with_server(() => {
    (home, mia) = (confirmed_repeat(), add_person("mia", "manager"))
    _ = home.set_day(1, 9)
    expect status_of(2) == "flagged" and show_claim(2).int_at("reviewed_by") == ann_id

    freed = Home { ..home, adjuster: mia.client }.call_separate(2, [1])
    expect freed.text_at("status") == "counted" and freed.int_at("reviewed_by") == mia.id
    expect home.pay(700_000, "check 1").status() == 201
    _ = home.set_day(1, 1)
    expect status_of(2) == "flagged" and home.show().int_at("balance_cents") == -300_000

    expect home.adjustments_in_full() == [
      Adjustment { cause: "claim_recorded", amount_cents: 400_000, made_by: ann_id, claim_id: 1 },
      Adjustment { cause: "claim_corrected", amount_cents: -400_000, made_by: ann_id, claim_id: 1 },
      Adjustment { cause: "repeat_reviewed", amount_cents: 700_000, made_by: mia.id, claim_id: 2 },
      Adjustment { cause: "claim_corrected", amount_cents: -300_000, made_by: ann_id, claim_id: 1 },
    ]
  })
}

test "a repeat that's called separate while no event covers either claim stays separate" {
  with_server(() => {
    home = confirmed_repeat()
    expect admin().post("/events/1/withdraw", `{}`).status() == 201
    expect home.call_separate(2, [1]).text_at("status") == "unmatched"
    _ = define("Gale", ["A"], 1, 2)
    expect [1, 2].map(status_of) == ["counted", "counted"] and home.payable() == 1_200_000
  })
}
