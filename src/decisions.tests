import server/scenarios
import ./scenes {
  Home, add_home, add_person, define, event_json, merge, split, status_of, with_server,
}

with scenarios

test "a waiting claim counts once its adjuster chooses one of its events" {
  with_server(() => {
    (ann, bo) = (add_person("ann"), add_person("bo"))
    home = add_home(ann, "HO-1")
    (gale, hail, flood) =
      (define("Gale", ["N1"], 1, 3), define("Hail", ["N1"], 3, 5), define("Flood", ["S9"], 1, 5))
    (walls, roof) = (home.report(1, "walls", 200_000), home.report(3, "roof", 500_000))
    expect status_of(roof) == "waiting" and home.payable() == 100_000
    expect Home { ..home, adjuster: bo.client }.choose(roof, hail).status() == 404
    expect home.choose(roof, flood).text_at("code") == "not_a_choice"
    expect home.choose(walls, gale).text_at("code") == "not_a_choice"

    expect home.choose(roof, hail).int_at("chosen_by") == ann.id and home.payable() == 500_000
    expect home.choose(roof, gale).int_at("event_id") == gale and home.payable() == 600_000
  })
}

test "a choice outlasts other work on the policy, but not a new event that covers the claim" {
  with_server(() => {
    home = add_home(add_person("ann"), "HO-1")
    (gale, _) = (define("Gale", ["N1"], 1, 3), define("Hail", ["N1"], 3, 5))
    roof = home.report(3, "roof", 500_000)
    _ = home.choose(roof, gale)
    _ = [home.report(9, "walls", 1), define("Flood", ["N1"], 9, 9)]
    expect status_of(roof) == "counted"
    _ = define("Tornado", ["N1"], 3, 3)
    expect status_of(roof) == "waiting"
  })
}

test "one day's damage can't be paid twice by choosing a different event for each report" {
  with_server(() => {
    home = add_home(add_person("ann"), "HO-1")
    (gale, hail) = (define("Gale", ["N1"], 1, 3), define("Hail", ["N1"], 3, 5))
    expect home.choose(home.report(3, "roof", 500_000), gale).text_at("status") == "counted"
    expect home.choose(home.report(3, "roof", 500_000), hail).text_at("status") == "flagged"
    expect home.payable() == 400_000
  })
}

test "a verdict on a flagged claim lasts through regroupings, and can be changed" {
  with_server(() => {
    (home, week) = (add_home(add_person("ann"), "HO-1"), define("Week", ["N1"], 1, 7))
    (first, second) = (home.report(1, "roof", 500_000), home.report(5, "roof", 400_000))
    expect home.call_repeat(second, first).text_at("status") == "repeat"
    parts = split(week, [event_json("Gale", ["N1"], 1, 3), event_json("Hail", ["N1"], 4, 7)])
    expect status_of(second) == "repeat" and home.payable() == 400_000

    expect home.call_separate(second, [first]).text_at("status") == "counted"
    _ = merge([parts.int_at("new_events.0.id"), parts.int_at("new_events.1.id")])
    expect status_of(second) == "counted" and home.adjustments() == [400_000, 300_000, 100_000]
  })
}

test "a verdict is about earlier claims for the same property" {
  with_server(() => {
    home = add_home(add_person("ann"), "HO-1")
    cabin = home.with_property("The Cabin", "N1").report(1, "roof", 1)
    (first, second) = (home.report(1, "roof", 1), home.report(1, "roof", 1))
    for other in [cabin, first, second, 99] {
      expect home.call_repeat(first, other).text_at("code") == "not_comparable"
    }

    expect home.call_separate(second, [first, cabin]).text_at("code") == "not_comparable"
    for body in [`{}`, `{"repeat_of":2,"separate_from":[2]}`] {
      expect home.adjuster.post("/claims/{second}/review", body).status() == 400
    }
  })
}
