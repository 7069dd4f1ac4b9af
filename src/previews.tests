import server/scenarios
import ./scenes {
  Adjustment, add_home, admin, all_records, ann_id, big_json, choice_json, choosing,
  confirmed_repeat, event_json, figures, merge_json, preview_and_regroup, redefine_json,
  regrouping_bodies, split_json, status_of, three_storms, totals, with_fields, with_server,
}

with scenarios

test "a merge's preview shows its figures and its overlaps, and changes nothing" {
  with_server(() => {
    (book, before) = (three_storms(), all_records())
    shown = book.preview()
    expect shown.status() == 200 and all_records() == before
    expect shown.json_at("claims") == `{"refiled":3,"waiting":1,"flagged":0}`
    expect [0, 1].map(at => shown.int_at("changed_policies.{at}.adjustment_cents"))
      == [100_000, -300_000]
    expect totals(shown) == [100_000, 300_000, 300_000]
    expect shown.json_at("overlaps")
      == `[{"between":["Hail","Big"],"claims":1,"amount_cents":400000}]`

    // It didn't even use up an id.
    result = book.merge()
    expect result.int_at("id") == 4 and result.int_at("new_events.0.id") == 4
    expect figures(result) == figures(shown)
    expect figures(admin().get("/regroupings/4")) == figures(shown)
  })
}

test "a preview makes the choices, and ignores the limits" {
  with_server(() => {
    book = three_storms()
    expect book.preview(`"at_most":{"newly_overpaid_cents":299999}`).status() == 200
    more = choosing([choice_json(["big", "Hail"], "HAIL")])
    shown = book.preview(more)
    expect shown.json_at("overlaps") == "[]" and totals(shown) == [100_000, 0, 0]
    expect figures(book.merge(more)) == figures(shown)
  })
}

test "a preview's totals go by what's been paid, and it's worked out afresh under one key" {
  with_server(() => {
    (book, retrying) = (three_storms(), admin().with_header("idempotency-key", "k"))
    expect book.q.set_amount(book.walls, 300_000).status() == 200
    expect totals(retrying.post("/events/merge/preview", big_json())) == [100_000, 200_000, 200_000]
    expect book.q.set_amount(book.walls, 900_000).status() == 200
    expect totals(retrying.post("/events/merge/preview", big_json())) == [100_000, 800_000, 300_000]
  })
}

test "overlaps go by their lowest claim, and name new events last, in the order given" {
  with_server(() => {
    book = three_storms()
    _ = [scenes.define("Squall", ["B"], 4, 4), scenes.define("Fog", ["B"], 3, 3)]
    later = add_home(book.adjuster, "R", "B")
    _ = [later.report(4, "roof", 20), book.q.report(4, "roof", 1), book.q.report(3, "other", 300)]
    expect book.q.set_withdrawn(book.walls, true).status() == 200

    parts = [event_json("Zephyr", ["B"], 3, 4), event_json("Arctic", ["B"], 4, 4)]
    overlaps = admin().post("/events/2/split/preview", split_json(parts)).json_at("overlaps")
    expect json.decode<List<Overlap>>(overlaps) == [
      Overlap { between: ["Squall", "Zephyr", "Arctic"], claims: 2, amount_cents: 21 },
      Overlap { between: ["Fog", "Zephyr"], claims: 1, amount_cents: 300 },
    ]
  })
}

test "every kind of regrouping has a preview, which only a manager may see" {
  (path, body) = each(regrouping_bodies())
  with_server(() => {
    (book, before) = (three_storms(), all_records())
    expect book.adjuster.client.post("{path}/preview", body).status() == 403
    shown = book.manager.client.post("{path}/preview", body)
    expect all_records() == before and figures(admin().post(path, body)) == figures(shown)
  })
}

// A path, a body and the status that it's refused with, once event 4 has been retired.
fn refused_requests() -> List<(Text, Text, Int)> {
  (south, taken) = (event_json("South", ["B"], 5, 6), event_json("HAIL", ["A", "B"], 5, 6))
  gale_or_hail = choosing([choice_json(["Gale", "Hail"], "Gale")])
  [
    ("/events/merge", big_json(choosing([choice_json(["Hail", "Big"], "Wind")])), 400),
    ("/events/merge", big_json(gale_or_hail), 409),
    ("/events/merge", big_json(`"at_most":{"waiting":-1}`), 400),
    ("/events/merge", merge_json([1, 3], "hail"), 409),
    ("/events/merge", with_fields(merge_json([1, 3], "hail"), gale_or_hail), 409),
    ("/events/merge", merge_json([1, 4], "hail"), 409),
    ("/events/merge", merge_json([1, 9], "Big"), 404),
    ("/events/merge", merge_json([1, 3], "B\u{0}g"), 400),
    ("/events/merge", with_fields(merge_json([1, 3], "hail"), `"reason":"\u0000"`), 400),
    ("/events/3/split", split_json([south, event_json("Other", ["B"], 5, 6)]), 409),
    ("/events/3/split", split_json([south, event_json("Other", ["A"], 4, 6)]), 409),
    ("/events/3/split", split_json([south, event_json(" south", ["A"], 5, 6)]), 409),
    ("/events/3/split", split_json([south, taken]), 409),
    ("/events/3/redefine", redefine_json(taken), 409),
    ("/events/4/redefine", redefine_json(south), 409),
    ("/events/1/withdraw", with_fields(`{}`, gale_or_hail), 409),
    ("/events/4/withdraw", `{}`, 409),
    ("/events/9/withdraw", `{}`, 404),
    ("/events", taken, 409),
  ]
}

test "a preview gets the same refusal as its regrouping, and neither changes anything" {
  with_server(() => {
    (_, fog) = (three_storms(), scenes.define("Fog", ["S9"], 1, 1))
    expect admin().post("/events/{fog}/withdraw", `{}`).status() == 201
    before = all_records()
    for (path, body, status) in refused_requests() {
      expect preview_and_regroup(path, body).result.status() == status
    }

    expect all_records() == before
  })
}

test "a preview may give a new event the name of one that it retires" {
  with_server(() => {
    _ = three_storms()
    shown = admin().post("/events/merge/preview", merge_json([1, 3], "GALE"))
    expect shown.json_at("overlaps.0.between") == `["Hail","GALE"]`
  })
}

test "a confirmed repeat is refiled with its original, but doesn't wait or add to an overlap" {
  with_server(() => {
    home = confirmed_repeat()
    sent = preview_and_regroup("/events", event_json("Hail", ["A"], 1, 2))
    expect sent.result.json_at("claims") == `{"refiled":2,"waiting":1,"flagged":0}`
    expect sent.shown.json_at("overlaps")
      == `[{"between":["Gale","Hail"],"claims":1,"amount_cents":500000}]`
    expect [1, 2].map(status_of) == ["waiting", "repeat"]

    expect home.choose(1, sent.result.int_at("new_events.0.id")).status() == 200
    expect home.adjustments_in_full().last()
      == Adjustment { cause: "event_chosen", amount_cents: 400_000, made_by: ann_id, claim_id: 1 }
    expect status_of(2) == "repeat"
  })
}
