import server/scenarios { Reply }
import ./scenes {
  Home, add_home, add_person, admin, all_records, event_json, show_claim, status_of, two_storms,
  with_server,
}

with scenarios

data Change is Json {
  policy_number: Text,
  adjuster_name: Text,
  payable_before_cents: Int,
  payable_after_cents: Int,
  adjustment_cents: Int,
}

fn changes(result: Reply) -> List<Text> {
  json.decode<List<Change>>(result.json_at("changed_policies")).map(row => {
    amounts = "{row.payable_before_cents} to {row.payable_after_cents} by {row.adjustment_cents}"
    "{row.policy_number} {row.adjuster_name} {amounts}"
  })
}

test "a merge lists just the policies whose payable amount changed, with their adjusters" {
  with_server(() => {
    (ann, bo, storms) = (add_person("ann"), add_person("bo"), two_storms())
    (both, one) = (add_home(ann, "BOTH"), add_home(ann, "ONE"))
    (small, between) = (add_home(bo, "SMALL"), add_home(bo, "BETWEEN"))
    _ = [both.report(1, "roof", 500_000), both.report(5, "windows", 300_000)]
    _ = one.report(2, "roof", 500_000)
    _ = [small.report(1, "roof", 50_000), small.report(6, "walls", 50_001)]
    _ = between.report(3, "roof", 150_000)

    result = scenes.merge(storms, name: "Gale")
    expect result.status() == 201 and result.int_at("retired_events.size") == 2
    expect changes(result) == [
      "BOTH ann 600000 to 700000 by 100000",
      "SMALL bo 0 to 1 by 1",
      "BETWEEN bo 0 to 50000 by 50000",
    ]
    expect one.show().int_at("settlements.0.event_id") == result.int_at("new_events.0.id")
    expect admin().get("/regroupings/{result.int_at("id")}").body == result.body
    expect admin().get("/regroupings").text_at("items.2.kind") == "merge"
    expect ann.client.get("/regroupings/1").status() == 403
    expect ann.client.get("/events").int_at("items.size") == 1
    expect ann.client.get("/events?with_retired=true").int_at("items.size") == 3
  })
}

test "a merge flags a roof that was reported in both storms, and holds the later report" {
  with_server(() => {
    (home, storms) = (add_home(add_person("ann"), "HO-1"), two_storms())
    (first, second) = (home.report(1, "roof", 500_000), home.report(5, "roof", 400_000))
    expect changes(scenes.merge(storms)) == ["HO-1 ann 700000 to 400000 by -300000"]
    expect [first, second].map(status_of) == ["counted", "flagged"]
    expect show_claim(second).json_at("possible_repeat_of") == "[{first}]"
  })
}

test "a claim that waited between two events is filed when they merge" {
  with_server(() => {
    home = add_home(add_person("ann"), "HO-1")
    storms = [scenes.define("Gale", ["N1"], 1, 3), scenes.define("Hail", ["N1", "N2"], 3, 5)]
    _ = home.report(3, "roof", 500_000)
    expect changes(scenes.merge(storms)) == ["HO-1 ann 0 to 400000 by 400000"]
  })
}

test "a merge that's refused changes nothing" {
  with_server(() => {
    (storms, flood) = (two_storms(), scenes.define("Flood", ["S9"], 1, 9))
    expect scenes.merge(storms, by: add_person("ann").client).status() == 403
    expect scenes.merge([flood]).status() == 400 and scenes.merge([flood, flood]).status() == 400
    expect scenes.merge([flood, 99]).status() == 404
    expect scenes.merge(storms, name: "flood").text_at("code") == "name_taken"
    expect admin().get("/events").int_at("items.size") == 3
    expect scenes.merge(storms).status() == 201
    expect scenes.merge([flood, storms[0]], name: "All").text_at("code") == "event_retired"
    expect admin().get("/regroupings").int_at("items.size") == 4
  })
}

test "a split by date charges a second deductible, and a claim in both parts waits" {
  with_server(() => {
    (ann, week) = (add_person("ann"), scenes.define("Week", ["N1"], 1, 7))
    (both, torn, one) = (add_home(ann, "BOTH"), add_home(ann, "TORN"), add_home(ann, "ONE"))
    _ = [
      both.report(1, "roof", 500_000),
      both.report(7, "walls", 30_000),
      one.report(2, "roof", 500_000),
    ]
    middle = torn.report(4, "roof", 500_000)
    result =
      scenes.split(week, [event_json("Gale", ["N1"], 1, 4), event_json("Hail", ["N1"], 4, 7)])
    expect changes(result)
      == ["BOTH ann 430000 to 400000 by -30000", "TORN ann 400000 to 0 by -400000"]
    expect status_of(middle) == "waiting"
  })
}

test "a split by area reassesses a policy with a property in each part" {
  with_server(() => {
    (home, week) = (add_home(add_person("ann"), "HO-1"), scenes.define("Week", ["N1", "S9"], 1, 7))
    _ = [
      home.report(1, "roof", 500_000),
      home.with_property("The Cabin", "S9").report(1, "roof", 200_000),
    ]
    result =
      scenes.split(week, [event_json("North", ["N1"], 1, 7), event_json("South", ["S9"], 1, 7)])
    expect changes(result) == ["HO-1 ann 600000 to 500000 by -100000"]
  })
}

test "a split stays inside its event, and leaves none of its claims out" {
  with_server(() => {
    (home, week) = (add_home(add_person("ann"), "HO-1"), scenes.define("Week", ["N1"], 1, 7))
    id = home.report(4, "roof", 500_000)
    early = event_json("Gale", ["N1"], 1, 3)
    expect scenes.split(week, [early]).status() == 400
    expect scenes.split(week, [early, event_json("Hail", ["N1"], 4, 8)]).text_at("code")
      == "part_outside_event"
    expect scenes.split(week, [early, event_json("Gale", ["N1"], 4, 7)]).text_at("code")
      == "name_taken"
    expect scenes.split(week, [early, event_json("Hail", ["N1"], 5, 7)]).text_at("error")
      == "No part covers claim {id}."
    expect show_claim(id).int_at("event_id") == week and home.adjustments() == [400_000]
  })
}

test "redefining an event takes claims in and out of it, and withdrawing it takes them all out" {
  with_server(() => {
    (ann, gale) = (add_person("ann"), scenes.define("Gale", ["N1"], 1, 2))
    (north, south) = (add_home(ann, "NORTH"), add_home(ann, "SOUTH", "S9"))
    claims = [north.report(1, "roof", 500_000), south.report(2, "roof", 300_000)]
    moved = scenes.redefine(gale, event_json("Gale", ["S9"], 1, 2))
    expect changes(moved) == ["NORTH ann 400000 to 0 by -400000", "SOUTH ann 0 to 200000 by 200000"]

    expect admin().post("/events/{gale}/withdraw", `{}`).text_at("code") == "event_retired"
    gone =
      admin().post("/events/{moved.int_at("new_events.0.id")}/withdraw", `{"reason":"No storm"}`)
    expect changes(gone) == ["SOUTH ann 200000 to 0 by -200000"]
      and gone.text_at("reason") == "No storm"
    expect claims.map(status_of) == ["unmatched", "unmatched"]
  })
}

test "a regrouping keeps a record of each claim that it moved, flagged or left waiting" {
  with_server(() => {
    (home, storms) = (add_home(add_person("ann"), "HO-1"), two_storms())
    _ = [scenes.define("Flood", ["N1"], 3, 3), scenes.define("Frost", ["N1"], 9, 9)]
    _ = [home.report(1, "roof", 1), home.report(5, "roof", 1), home.report(9, "roof", 1)]
    flooded = home.report(3, "interior", 1)
    result = scenes.merge(storms)
    expect result.json_at("claims") == `{"refiled":3,"waiting":1,"flagged":1}`

    path = "/regroupings/{result.int_at("id")}/claims"
    listed = admin().get(path)
    expect listed.int_at("items.size") == 3 and listed.int_at("items.1.event_before") == storms[1]
    expect listed.int_at("items.1.event_after") == result.int_at("new_events.0.id")
    expect listed.json_at("items.1.possible_repeat_of") == "[1]"
    expect admin().get("{path}?status=waiting").int_at("items.0.claim_id") == flooded
    expect admin().get("/regroupings/99/claims").status() == 404
  })
}

// ## Which claims a split's parts have to cover

const roof = 1
const windows = 2
const walls = 3

// A home with those three claims, on the 1st, the 3rd and the 5th.
fn struck_three_times() -> Home {
  home = add_home(add_person("ann"), "HO-1")
  expect [
    home.report(1, "roof", 500_000),
    home.report(3, "windows", 300_000),
    home.report(5, "walls", 200_000),
  ] == [roof, windows, walls]
  home
}

// Both storms cover the 3rd and the 4th.
fn long_and_hail() -> (Int, Int) {
  (scenes.define("Long", ["N1"], 1, 6), scenes.define("Hail", ["N1"], 3, 4))
}

fn split_around_hail(event_id: Int, resumes: Int = 5) -> Reply {
  scenes.split(event_id, [
    event_json("Early", ["N1"], 1, 2),
    event_json("Late", ["N1"], resumes, 6),
  ])
}

fn expect_left_out(claim_id: Int, split: fn() -> Reply) {
  before = all_records()
  refused = split()
  expect refused.status() == 409 and refused.text_at("code") == "claim_left_out"
  expect refused.text_at("error") == "No part covers claim {claim_id}."
  expect all_records() == before
}

test "a claim that's filed under another event doesn't stop a split, and stays there" {
  with_server(() => {
    (home, (long, hail)) = (struck_three_times(), long_and_hail())
    expect home.choose(windows, hail).status() == 200 and home.pay(800_000, "a").status() == 201
    payments = admin().get("/payments").body

    result = split_around_hail(long)
    expect result.status() == 201 and show_claim(windows).int_at("event_id") == hail
    expect changes(result) == ["HO-1 ann 800000 to 700000 by -100000"]
    expect result.int_at("changed_policies.0.balance_cents") == -100_000
    expect admin().get("/payments").body == payments
  })
}

test "a waiting claim doesn't stop a split, and is filed under the one event that's left" {
  with_server(() => {
    (_, (long, hail)) = (struck_three_times(), long_and_hail())
    result = split_around_hail(long)
    expect result.status() == 201 and changes(result) == ["HO-1 ann 600000 to 700000 by 100000"]
    expect status_of(windows) == "counted" and show_claim(windows).int_at("event_id") == hail
  })
}

test "a waiting claim still waits after a split, if several other events cover it" {
  with_server(() => {
    (_, (long, hail)) = (struck_three_times(), long_and_hail())
    squall = scenes.define("Squall", ["N1"], 3, 3)
    result = split_around_hail(long)
    expect result.status() == 201 and changes(result) == ["HO-1 ann 600000 to 500000 by -100000"]
    expect status_of(windows) == "waiting"
    expect show_claim(windows).json_at("candidates") == "[{hail},{squall}]"
  })
}

test "a split has to cover a claim that a person chose to file under its event" {
  with_server(() => {
    (home, (long, _)) = (struck_three_times(), long_and_hail())
    expect home.choose(windows, long).status() == 200 and home.payable() == 900_000
    expect_left_out(windows, () => split_around_hail(long))
  })
}

test "a refused split names a claim of its own event, and not an earlier one of another's" {
  with_server(() => {
    (home, (long, hail)) = (struck_three_times(), long_and_hail())
    expect home.choose(windows, hail).status() == 200
    expect_left_out(walls, () => split_around_hail(long, resumes: 6))
    expect home.payable() == 800_000
  })
}

test "a split has to cover a flagged claim and a confirmed repeat, but not a withdrawn one" {
  with_server(() => {
    (home, long) = (add_home(add_person("ann"), "HO-1"), scenes.define("Long", ["N1"], 1, 6))
    first = home.report(1, "roof", 500_000)
    (flagged, repeat) = (home.report(4, "roof", 500_000), home.report(3, "roof", 500_000))
    expect home.call_repeat(repeat, first).status() == 200
    expect [flagged, repeat].map(status_of) == ["flagged", "repeat"]

    // The lowest id is named first, though its loss is the later one.
    for id in [flagged, repeat] {
      expect_left_out(id, () => split_around_hail(long))
      expect home.set_withdrawn(id, true).status() == 200
    }

    expect split_around_hail(long).status() == 201
  })
}

test "a merge of two storms with a third between them can be split back" {
  with_server(() => {
    home = struck_three_times()
    (gale, _) = (scenes.define("Gale", ["N1"], 1, 2), scenes.define("Hail", ["N1"], 3, 4))
    wind = scenes.define("Wind", ["N1"], 5, 6)
    expect home.payable() == 700_000
    merged = scenes.merge([gale, wind]).int_at("new_events.0.id")
    expect status_of(windows) == "waiting" and home.payable() == 600_000

    expect split_around_hail(merged).status() == 201
    expect [roof, windows, walls].map(status_of) == ["counted", "counted", "counted"]
    expect home.payable() == 700_000
  })
}
