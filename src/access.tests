import server/access_test { Customer }
import server/request_search
import server/scenarios { TestClient }
import ./scenes {
  add_home, add_person, admin, define, event_json, merge, redefine, split, with_server_after,
}

with scenarios

// Each table's ids have a range of their own, so that the tests below can tell what an id refers
// to.
fn with_server(scene: fn()) {
  with_server_after(
    [
      """
        select setval('policy_id_seq', 1000), setval('property_id_seq', 2000),
          setval('claim_id_seq', 3000), setval('event_id_seq', 4000), setval('payment_id_seq', 5000),
          setval('adjustment_id_seq', 6000), setval('regrouping_id_seq', 7000),
          setval('correction_id_seq', 8000)
        """,
    ],
    scene,
  )
}

// Gives an adjuster a policy that has been through every kind of work, in an area of its own.
fn set_up_adjuster(name: Str) -> Customer {
  (adjuster, area) = (add_person(name), Text(name.upper_ascii()))
  home = add_home(adjuster, name, area)
  (gale, hail) = (define("{name} gale", [area], 1, 3), define("{name} hail", [area], 3, 5))
  (first, second) = (home.report(1, "roof", 500_000), home.report(3, "roof", 400_000))
  _ = [
    home.choose(second, hail),
    home.call_repeat(second, first),
    home.call_separate(second, [first]),
  ]
  payments = [home.pay(1000, "{name} 1"), home.pay(1000, "{name} 2")]
  _ = home.correct_payment(payments[0].int_at("id"), 100, "{name}'s slip")
  _ = home.adjuster.patch("/claims/{first}", "\{\"description\":\"{name}'s roof\"}")
  _ = home.adjuster.patch(home.property_path(), `{}`)
  week = merge([gale, hail], "{name} week").int_at("new_events.0.id")
  parts =
    split(week, [event_json("{name} gale", [area], 1, 3), event_json("{name} hail", [area], 3, 5)])
  _ = home.choose(second, parts.int_at("new_events.0.id"))

  Customer {
    people: [adjuster.client],
    staff: [add_person("a manager", "manager").client],
    staff_only: [
      "POST /policies",
      "PATCH /policies/:id",
      "POST /events/*",
      "/regroupings/*",
      "GET /accounts",
    ],
  }
}

// Adds each kind of preview, and bodies with choices and limits. The search below does without
// these, since it replays its set-up for each of its runs.
fn set_up_previews(name: Str) -> Customer {
  (customer, area) = (set_up_adjuster(name), Text(name.upper_ascii()))
  choice = scenes.choosing([scenes.choice_json(["{name} gale", "{name} hail"], "{name} gale")])
  counts = `"waiting":9,"flagged":9`
  cents = `"increase_cents":9,"decrease_cents":9,"newly_overpaid_cents":9`
  terms = "{choice},\"at_most\":\{{counts},{cents}}"
  spares = ["fog", "mist"].map(word => {
    body = scenes.with_fields(event_json("{name} {word}", [area], 7, 9), terms)
    admin().post("/events", body).int_at("new_events.0.id")
  })

  (early, late) = (event_json("{name} sleet", [area], 7, 8), event_json("{name} ice", [area], 8, 9))
  for (path, body) in [
    ("/events/preview", early),
    ("/events/merge/preview", scenes.merge_json(spares, "{name} week")),
    ("/events/{spares[0]}/split/preview", scenes.split_json([early, late])),
    ("/events/{spares[0]}/redefine/preview", scenes.redefine_json(late)),
    ("/events/{spares[0]}/withdraw/preview", `{}`),
    ("/events/{spares[1]}/withdraw", `{}`),
  ] {
    expect admin().post(path, scenes.with_fields(body, terms)).status() is 200 | 201
  }

  customer
}

// This finds each route by itself, including any that's added later.
test "each route keeps adjusters apart" {
  set_time_limit(5m)
  access_test.run(with_server, set_up_previews, [
    :shared("GET /events/*"),
    :untested("POST DELETE /accounts/*"),  // Only the admin can call these: see accounts.tests.
  ])
}

// A search can only repeat a regrouping with other ids if its names are free, and if some current
// events have the days that it needs. So this withdraws what it made, and leaves spare events.
fn set_up_regroupings(name: Str) -> Customer {
  customer = set_up_adjuster(name)
  (manager, area) = (customer.staff[0], Text(name.upper_ascii()))
  storms = ["wind", "rain"].map(word => define_spare(manager, "{name} {word}", area))
  week = merge(storms, "{name} long", by: manager).int_at("new_events.0.id")
  parts = [event_json("{name} early", [area], 1, 3), event_json("{name} late", [area], 3, 5)]
  halves = split(week, parts, by: manager)
  (early, late) = (halves.int_at("new_events.0.id"), halves.int_at("new_events.1.id"))
  moved = redefine(early, event_json("{name} squall", [area], 1, 2), by: manager)
  choices = scenes.choosing([scenes.choice_json(["{name} gale", "{name} hail"], "{name} gale")])
  for id in [late, moved.int_at("new_events.0.id")] {
    body = scenes.with_fields(`{"at_most":{"waiting":9}}`, choices)
    expect manager.post("/events/{id}/withdraw", body).status() == 201
  }

  for word in ["snow", "sleet"] { _ = define_spare(manager, "{name} {word}", area) }
  Customer { people: customer.staff + customer.people }
}

fn define_spare(manager: TestClient, name: Str, area: Text) -> Int {
  manager.post("/events", event_json(name, [area], 1, 5)).int_at("new_events.0.id")
}

// A search takes about four minutes, so trying every seed would take hours of CPU time.
type SomeSeed = request_search.Seed where it < 8

test "no sequence of requests breaks a rule or gets a 500" (seed: SomeSeed) {
  set_time_limit(15m)

  // Only the admin can make the first three save, and a preview never does. Unless they're listed,
  // the search goes on trying to.
  request_search.run(with_server, seed, set_up_regroupings, except: [
    "POST /accounts",
    "POST /accounts/:id/token",
    "DELETE /accounts/:id/token",
    "POST /events/preview",
    "POST /events/merge/preview",
    "POST /events/:id/split/preview",
    "POST /events/:id/redefine/preview",
    "POST /events/:id/withdraw/preview",
  ])
}
