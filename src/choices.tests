import server/scenarios
import ./scenes {
  add_home, add_person, admin, all_records, choice_json, choosing, define, regrouping_bodies,
  show_claim, status_of, three_storms, totals, with_fields, with_server,
}

with scenarios

const hail = 2

// A claim's status, its event and who chose that.
fn filing_of(claim_id: Int) -> Text {
  shown = show_claim(claim_id)
  "{shown.text_at("status")} {shown.json_at("event_id")} {shown.json_at("chosen_by")}"
}

test "a merge files an overlapping claim as its manager chose, and later claims still wait" {
  with_server(() => {
    book = three_storms()
    result = book.merge(choosing([choice_json(["big", "Hail"], "HAIL")]))
    expect result.json_at("claims") == `{"refiled":3,"waiting":0,"flagged":0}`
    expect result.int_at("changed_policies.size") == 1 and totals(result) == [100_000, 0, 0]
    expect result.text_at("changed_policies.0.policy_number") == "P"
    expect filing_of(book.walls) == "counted {hail} {book.manager.id}"
    expect book.q.adjustments() == [300_000]
    expect status_of(book.q.report(4, "roof", 1)) == "waiting"
  })
}

test "a manager's choice can be changed, and lapses, like any other" {
  with_server(() => {
    book = three_storms()
    big = book.merge(choosing([choice_json(["Hail", "Big"], "Hail")])).int_at("new_events.0.id")
    expect book.q.choose(book.walls, big).status() == 200
    expect filing_of(book.walls) == "counted {big} {book.adjuster.id}"
    _ = define("Sleet", ["B"], 3, 3)
    expect filing_of(book.walls) == "waiting null null"
  })
}

test "flags and deductibles are worked out with the choices made, in one adjustment" {
  with_server(() => {
    book = three_storms()
    later = book.q.report(5, "walls", 200_000)
    expect book.q.pay(100_000, "second").status() == 201
    result = book.merge(choosing([choice_json(["Hail", "Big"], "Big")]))
    expect result.json_at("claims") == `{"refiled":4,"waiting":0,"flagged":1}`
    expect scenes.standing(later) == "flagged [{book.walls}] null"
    expect book.q.adjustments() == [300_000, 100_000, -100_000]
    expect totals(result) == [100_000, 100_000, 100_000]
  })
}

test "a choice is for claims whose events change and that have none, whatever their status" {
  with_server(() => {
    ann = add_person("ann")
    (x, y) = (define("X", ["C", "D"], 1, 6), define("Y", ["C", "D"], 1, 6))
    (z, home) = (define("Z", ["C"], 1, 6), add_home(ann, "HO-C", "C"))
    (roof, windows) = (home.report(2, "roof", 500_000), home.report(2, "windows", 300_000))
    (walls, elsewhere) =
      (home.report(2, "walls", 1), add_home(ann, "HO-D", "D").report(2, "roof", 1))
    expect home.choose(roof, x).status() == 200 and home.set_withdrawn(walls, true).status() == 200

    // The waiting roof in D isn't touched, even on a policy that's reassessed.
    cabin = home.with_property("The Cabin", "D").report(2, "roof", 1)
    result = admin()
      .post("/events/{z}/withdraw", with_fields(`{}`, choosing([choice_json(["X", "Y"], "Y")])))
    expect [roof, windows, walls, elsewhere, cabin].map(filing_of) == [
      "counted {x} {ann.id}",
      "counted {y} 1",
      "withdrawn {y} 1",
      "waiting null null",
      "waiting null null",
    ]
    expect result.json_at("claims") == `{"refiled":3,"waiting":0,"flagged":0}`
    expect totals(result) == [200_000, 0, 0]
  })
}

test "a choice is for exactly its events, and one that applies to no claim is harmless" {
  with_server(() => {
    (book, _) = (three_storms(), define("Fog", ["S9"], 1, 1))
    entries = [choice_json(["Hail", "Big", "Fog"], "Hail"), choice_json(["Hail", "Fog"], "Hail")]
    expect book.merge(choosing(entries)).int_at("claims.waiting") == 1
  })
}

test "a new event that takes a retired one's name is the one that's chosen" {
  with_server(() => {
    book = three_storms()
    body = with_fields(`{"event_ids":[1,3],"name":"Gale"}`, choosing([
      choice_json(["Gale", "Hail"], " gale"),
    ]))
    merged = admin().post("/events/merge", body).int_at("new_events.0.id")
    expect filing_of(book.walls) == "counted {merged} 1"
  })
}

test "every kind of regrouping refuses a malformed choice or an unknown name" {
  (path, body) = each(regrouping_bodies())
  with_server(() => {
    (_, before) = (three_storms(), all_records())
    for entries in [
      choosing([choice_json(["Hail", "Big"], "Wind")]),
      choosing([choice_json(["Hail"], "Hail")]),
      choosing([choice_json(["Hail", "hail ", "Big"], "Hail")]),
      choosing([choice_json(["Hail", " "], "Hail")]),
      choosing([choice_json(["Hail", "Big"], "Hail"), choice_json(["BIG", "Hail"], "Big")]),
      choosing(List.filled_by(1001, n => choice_json(["Hail", "Storm {n}"], "Hail"))),
    ] {
      expect admin().post(path, with_fields(body, entries)).status() == 400
    }

    unknown = choosing(List.filled_by(1000, n => choice_json(["Hail", "Storm {n}"], "Hail")))
    refused = admin().post(path, with_fields(body, unknown))
    expect refused.status() == 409 and refused.text_at("code") == "unknown_event"
    expect all_records() == before
  })
}

test "a choice of a retired event is refused after a taken name, and before a limit" {
  with_server(() => {
    book = three_storms()
    more = choosing([choice_json(["Gale", "Hail"], "Gale")]) + `,"at_most":{"waiting":0}`
    expect book.merge(more).text_at("error")
      == "choices[0] has a name that no current event would have."
    taken = admin().post("/events/merge", with_fields(`{"event_ids":[1,3],"name":"hail"}`, more))
    expect taken.text_at("code") == "name_taken"
  })
}
