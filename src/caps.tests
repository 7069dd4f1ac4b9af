import server/scenarios { Reply }
import ./scenes {
  add_paid_home, admin, all_records, regrouping_bodies, three_storms, with_fields, with_server,
}

with scenarios

fn expect_over(name: Str, figure: Int, regroup: fn() -> Reply) {
  before = all_records()
  refused = regroup()
  expect refused.status() == 409 and refused.text_at("code") == "over_limit"
  expect refused.text_at("error") == "{name} would be {figure}, which is over its limit."
  expect all_records() == before
}

test "a merge is refused if its figures have got worse, and may equal its limits" {
  with_server(() => {
    book = three_storms()
    expect_over("newly_overpaid_cents", 300_000, () => {
      book.merge(`"at_most":{"newly_overpaid_cents":299999}`)
    })

    _ = add_paid_home(book.adjuster, "P2", "A")
    expect_over("increase_cents", 200_000, () => {
      book.merge(`"at_most":{"waiting":1,"increase_cents":100000}`)
    })

    expect book.merge(`"at_most":{"waiting":1,"increase_cents":200000}`).status() == 201
  })
}

test "a refusal names the first limit that's exceeded, in a fixed order" {
  with_server(() => {
    book = three_storms()
    _ = [book.p.report(5, "roof", 1), book.p.report(6, "roof", 1), book.q.report(4, "roof", 7)]
    _ = book.q.report(4, "other", 1)
    figures = [
      ("waiting", 3),
      ("flagged", 2),
      ("increase_cents", 99_999),
      ("decrease_cents", 300_008),
      ("newly_overpaid_cents", 300_000),
    ]
    for exceeded in 0..=figures.size {
      var limits = json.object()
      for at, (name, figure) in reverse figures {
        limits = limits.put(name, if at < exceeded { figure } else { figure - 1 })
      }

      more = "\"at_most\":{limits.finish()}"
      if figures.get(exceeded) is some((name, figure)) {
        expect_over(name, figure, () => book.merge(more))
      } else {
        expect book.merge(more).status() == 201
      }
    }
  })
}

test "every kind of regrouping takes limits, which are whole numbers from 0 up" {
  (path, body) = each(regrouping_bodies())
  with_server(() => {
    _ = three_storms()
    for bad in ["-1", "1.5", `"1"`, "null"] {
      more = "\"at_most\":\{\"waiting\":{bad}}"
      expect admin().post(path, with_fields(body, more)).status() == 400
    }

    for misspelled in [`"at_most":{"refiled":1}`, `"at_mots":{}`] {
      expect admin().post(path, with_fields(body, misspelled)).status() == 400
    }

    refused = admin().post(path, with_fields(body, `"at_most":{"decrease_cents":0}`))
    expect refused.text_at("code") == "over_limit"
    expect admin().post(path, with_fields(body, `"at_most":{}`)).status() == 201
  })
}

test "another refusal comes before a limit's" {
  with_server(() => {
    _ = three_storms()
    body = `{"event_ids":[1,3],"name":"hail","at_most":{"waiting":0}}`
    expect admin().post("/events/merge", body).text_at("code") == "name_taken"
  })
}
