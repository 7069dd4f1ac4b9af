// A request for each route, for the tests that try them all. They suit `scenes.paid_in_full`.
import server/scenarios { Reply }
import ./scenes { admin, event_json, merge_json, redefine_json, split_json }

pub data Request { method: Text, path: Text, body: Text, status: Int }

pub fn request(route: Str, status: Int, body: Str = `{}`) -> Request {
  (method, path) = route.cut(' ')
  Request { method, path: path else panic("a route has a path"), body, status }
}

pub fn Request.send(self) -> Reply {
  admin().call(@method, @path, if @method == "GET" { "" } else { @body })
}

// Every route that changes events, with what it answers once a merge has retired events 1 and 2.
pub fn regrouping_requests() -> List<Request> {
  (early, late) = (event_json("Early", ["N1"], 1, 1), event_json("Late", ["N1"], 2, 2))
  [
    request("POST /events", 201, early),
    request("POST /events/merge", 409, merge_json([1, 2], "Week")),
    request("POST /events/1/split", 409, split_json([early, late])),
    request("POST /events/1/redefine", 409, redefine_json(early)),
    request("POST /events/1/withdraw", 409),
  ]
}

// Every route that doesn't change events, with what it answers during a merge. Accounts 2 and 3 are
// the policy's adjuster and the manager who's merging.
pub fn other_requests() -> List<Request> {
  terms = `{"number":"NEW","holder":"Pat","deductible_cents":1,"adjuster_id":2}`
  loss = `{"property_id":1,"loss_date":"2027-02-01","damage":"other","amount_cents":1}`
  (early, late) = (event_json("Early", ["N1"], 1, 1), event_json("Late", ["N1"], 2, 2))
  [
    request("POST /accounts", 201, `{"name":"Cy","role":"manager"}`),
    request("POST /accounts/2/token", 201),
    request("POST /accounts/3/token", 201),
    request("DELETE /accounts/2/token", 204),
    request("DELETE /accounts/3/token", 204),
    request("POST /policies", 503, terms),
    request("PATCH /policies/1", 503),
    request("POST /policies/1/properties", 503, `{"address":"The Cabin","area":"N1"}`),
    request("PATCH /policies/1/properties/1", 503),
    request("POST /policies/1/claims", 503, loss),
    request("PATCH /claims/1", 503),
    request("POST /claims/1/choice", 503, `{"event_id":1}`),
    request("POST /claims/2/review", 503, `{"repeat_of":1}`),
    request("POST /policies/1/payments", 503, `{"amount_cents":1,"reference":"a"}`),
    request("POST /payments/1/corrections", 503, `{"amount_cents":50000,"reason":"A slip"}`),
    request("POST /events/preview", 200, early),
    request("POST /events/merge/preview", 200, merge_json([1, 2], "Week")),
    request("POST /events/1/split/preview", 200, split_json([early, late])),
    request("POST /events/1/redefine/preview", 200, redefine_json(early)),
    request("POST /events/1/withdraw/preview", 200),
    request("GET /accounts", 200),
    request("GET /policies", 200),
    request("GET /policies/1", 200),
    request("GET /claims", 200),
    request("GET /claims/1", 200),
    request("GET /payments", 200),
    request("GET /payments/1/corrections", 200),
    request("GET /adjustments", 200),
    request("GET /events", 200),
    request("GET /events/1", 200),
    request("GET /regroupings", 200),
    request("GET /regroupings/1", 200),
    request("GET /regroupings/1/claims", 200),
  ]
}
