// Each scene is played in two worlds that differ only in Ann's policies. Bo, another adjuster, has
// to get the same bytes from every route in both.
import server/db
import server/scenarios
import server/test_db
import server/two_worlds
import ./scenes { Home, Person, add_home, add_person, define, february, with_server }

with scenarios

// A home whose claims are counted, flagged and waiting, and whose payment has been corrected.
fn struck_home(adjuster: Person, number: Str) -> Home {
  home = add_home(adjuster, number)
  _ = [
    home.report(1, "roof", 500_000),
    home.report(2, "roof", 400_000),
    home.report(3, "walls", 300_000),
  ]
  payment_id = home.pay(1000, "check for {number}").int_at("id")
  expect home.correct_payment(payment_id, 100, "A slip on {number}").status() == 201
  home
}

const filters: List<Text> = [
  "/policies?number=HO-ANN",
  "/policies?adjuster_id=2",
  "/policies?limit=1",
  "/claims?limit=3",
  "/claims?event_id=1",
  "/claims?status=waiting&limit=1",
  "/claims?status=flagged",
  "/payments?limit=1",
  "/payments/1/corrections?limit=1",
  "/payments/2/corrections",
  "/adjustments?limit=1",
]

// Ids come from counters that all adjusters share, so a gap in them shows that someone else added a
// row (see NOTES.md). This moves the counters to the same place in both worlds.
fn skip_ids(to: Int) {
  with db.Pool = db.new_pool(), db.Db = test_db.of_scene() {
    _ = db.execute("""
      select setval('policy_id_seq', {to}), setval('property_id_seq', {to}),
        setval('claim_id_seq', {to}), setval('payment_id_seq', {to}), setval('adjustment_id_seq', {to}),
        setval('correction_id_seq', {to})
      """)
  }
}

// Each of these names a row of Ann's, or repeats a text of hers, and is otherwise valid.
fn pry(own: Home) {
  (policy_id, property_id, payment_id, roof, flagged, waiting) = (2, 2, 2, 4, 5, 6)
  hers = Home { ..own, path: "/policies/{policy_id}", property_id }
  _ = [
    hers.post_claim(february(1), "roof", 1),
    hers.pay(1, "check 2"),
    hers.pay(999_999, "check 3"),
    hers.correct_payment(payment_id, 100),
    hers.correct_payment(payment_id, 999_999),
    hers.adjuster.patch("{own.path}/properties/{property_id}", `{}`),
    Home { ..own, property_id }.post_claim(february(1), "roof", 1),
    own.choose(waiting, 1),
    own.call_separate(flagged, [roof]),
    own.call_repeat(own.report(1, "roof", 1), roof),
    own.pay(1, "check for HO-ANN"),
    own.with_property("1 HO-ANN Road", "N1").post_claim(february(1), "roof", 500_000),
  ]
}

test "but for gaps in ids, an adjuster can't tell that another's policy exists" {
  set_time_limit(20m)
  two_worlds.run(with_server, worlds => {
    (ann, bo) = (add_person("ann"), add_person("bo"))
    _ = [define("Gale", ["N1"], 1, 3), define("Hail", ["N1"], 3, 5)]
    own = struck_home(bo, "HO-BO")
    _ = worlds.secretly(
      owner: ann.client,
      outsiders: [bo.client],
      () => struck_home(ann, "HO-ANN").show(),
    )
    skip_ids(100)
    pry(own)

    // This refiles both adjusters' claims.
    _ = define("Squall", ["N1"], 1, 1)
    skip_ids(200)
    worlds.also_get(filters)
  })
}
