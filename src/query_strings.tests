// Writes that come with a query string, which `QueryFirst` in main.stet refuses.
import server/scenarios { anonymous }
import server/test_db
import ./requests { Request, other_requests, request }
import ./scenes { admin, paid_in_full, regrouping_bodies, two_reports, with_server }

with scenarios

test "a query string doesn't make a write into a preview, so it's refused" {
  with_server(() => {
    home = two_reports()
    payment = `{"amount_cents":100,"reference":"check 1"}`
    expect admin().post("/events/1/withdraw?preview=true", `{}`).status() == 400
    expect admin().post("/policies/1/payments?dry_run", payment).status() == 400
    expect admin().patch("/claims/1?x=1", `{"amount_cents":1}`).status() == 400
    expect admin().get("/events/1").json_at("retired_in") == "null"
    expect home.payable() == 400_000 and home.show().int_at("paid_cents") == 0

    expect admin().post("/events/1/withdraw/preview", `{}`).status() == 200
    expect admin().get("/payments?policy=1").status() == 200
    expect admin().post("/policies/1/payments?", payment).status() == 201
  })
}

fn stored_rows() -> List<List<Text?>> {
  test_db.rows("""
    select query_to_xml('table ' || quote_ident(tablename), true, false, '')::text from pg_tables
    where schemaname = 'public' order by tablename
    """)
}

test "each route but a GET refuses any query string and changes nothing, and a GET ignores it" {
  with_server(() => {
    _ = paid_in_full()
    regroupings = regrouping_bodies().map(((path, body)) => request("POST {path}", 201, body))
    before = stored_rows()
    for plain in other_requests() + regroupings {
      for query in ["preview=true", "dry_run", "limit=1", "x=", "=", "&", "?", "%20"] {
        reply = Request { ..plain, path: "{plain.path}?{query}" }.send()
        if plain.method == "GET" {
          expect reply.status() == 200
        } else {
          expect reply.status() == 400 and reply.text_at("code") == "unexpected_query"
        }
      }
    }

    expect stored_rows() == before
  })
}

test "a write with a query string neither takes its Idempotency-Key nor gets that key's reply" {
  with_server(() => {
    home = two_reports()
    retrying = home.adjuster.with_header("idempotency-key", "k")
    replies = ["?dry_run", "", "?dry_run", ""].map(query => {
      retrying.post("{home.path}/payments{query}", `{"amount_cents":100,"reference":"check 1"}`)
    })

    expect replies.map(reply => reply.status()) == [400, 201, 400, 201]
    expect replies[1].body == replies[3].body and home.show().int_at("paid_cents") == 100
  })
}

test "a query string is refused before an unknown path or a missing token" {
  with_server(() => {
    refused = anonymous().post("/nowhere?x=1", `{}`)
    expect refused.status() == 400 and refused.text_at("code") == "unexpected_query"
  })
}

test "with no query string, a request is refused for its path, then its method, then its caller" {
  with_server(() => {
    paths = ["/claims/../events", "/nowhere", "/claims", "/events"]
    expect paths.map(path => anonymous().post(path, `{}`).status()) == [400, 404, 405, 401]
  })
}
