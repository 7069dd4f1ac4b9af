// Regroupings that take several batches, compared with the model one household at a time.
import json { Json }
import random { Rng }
import server/scenarios
import server/test_db
import ./model { Model, Overlap, Report, Storm }
import ./scenes { add_person, february, with_server }

with scenarios

const households = 500
const areas: List<Text> = ["N1", "N2", "N3"]
const damages: List<Text> = ["roof", "walls", "windows", "interior", "contents", "grounds"]

// Each household has a model of its own, a deductible of its own, and two properties.
type Town { homes: List<Model>, property_areas: List<Text> }

fn adjuster_of(home: Int) -> Int { 2 + home % 3 }

// The households' claims are interleaved. Some have none, and a few have dozens.
fn draw_town(edit rng: Rng) -> Town {
  var town = Town { homes: [], property_areas: [] }
  for _ in 0..households {
    town.homes.push(Model { deductibles: [rng.below(4000)] })
    for _ in 0..2 { town.property_areas.push(areas[rng.below(3)]) }
  }

  for id in 1..=3 * batch_claims {
    home = rng.below(1 + rng.below(households))
    property = 2 * home + rng.below(2)
    town.homes[home].reports.push(Report {
      id,
      policy: 0,
      property,
      area: town.property_areas[property],
      day: 1 + rng.below(8),
      damage: damages[rng.below(6)],
      cents: rng.below(2500),
    })
  }

  town
}

// Requests would take too long. No event exists yet, so every claim is rightly unmatched.
fn Town.store(self) {
  reports = @homes.flat_map(home => home.reports)
  with db.Pool = db.new_pool(), db.Db = test_db.of_scene() {
    _ = db.execute("""
      insert into policy (id, number, number_key, holder, deductible_cents, adjuster_id)
      select id, id::text, id::text, 'A. Holder', cents, adjuster_id
      from unnest({@homes.map(home => home.deductibles[0])}::int8[],
        {List.filled_by(households, adjuster_of)}::int8[]) with ordinality drawn (cents, adjuster_id, id)
      """)
    _ = db.execute("""
      insert into property (id, policy_id, address, address_key, area)
      select id, (id + 1) / 2, id::text, id::text, area
      from unnest({@property_areas}::text[]) with ordinality drawn (area, id)
      """)
    _ = db.execute("""
      insert into claim
        (id, policy_id, property_id, loss_date, damage, amount_cents, description, recorded_by)
      select id, (property_id + 1) / 2, property_id, day::date, damage, cents, '', 1
      from unnest({reports.map(report => report.id)}::int8[],
        {reports.map(report => report.property + 1)}::int8[],
        {reports.map(report => february(report.day))}::text[],
        {reports.map(report => report.damage)}::text[],
        {reports.map(report => report.cents)}::int8[]) drawn (id, property_id, day, damage, cents)
      """)
  }
}

data Change is Json { policy_id: Int, adjuster_id: Int, adjustment_cents: Int }

fn lines(query: Sql) -> List<Text> {
  test_db.rows(query).map(row => row.map(value => value else "0").join(" "))
}

fn Town.expect_regrouped(edit self, path: Str, body: Str, retired: [Int], added: [Storm]) {
  sent = scenes.preview_and_regroup(path, body)
  var waiting = List<(Report, List<Int>)>()
  var changes = List<Change>(), claims = List<Text>(), settlements = List<Text>(), reassessed = 0
  for at, edit home in @homes {
    (policy_id, before) = (at + 1, home.payable(0))
    regrouped = home.storms.filter(storm => retired.has(storm.id)) + added
    if home.reports.any(report => regrouped.any(storm => storm.struck(report))) {
      reassessed += home.reports.size
    }

    earlier = copy home
    home.regroup(retired, added)
    waiting.append(home.left_waiting(earlier))
    adjustment_cents = home.payable(0) - before
    if adjustment_cents != 0 {
      changes.push(Change { policy_id, adjuster_id: adjuster_of(at), adjustment_cents })
    }

    for report in home.reports {
      claims.push("{report.id} {home.status(report)} {home.event_of(report) else 0}")
    }

    for share in home.shares(0) {
      settlements.push("{policy_id} {share.event_id} {share.loss_cents} {share.payable_cents}")
    }
  }

  expect reassessed > 2 * batch_claims + 500  // So it took three batches.
  expect json.decode<List<Change>>(sent.result.json_at("changed_policies")) == changes
  expect json.decode<List<Overlap>>(sent.shown.json_at("overlaps")) == model.overlaps(waiting)
  expect lines("select id, status, event_id from claim order by policy_id, id") == claims
  expect lines(
    "select policy_id, event_id, loss_cents, payable_cents from settlement order by 1, 2"
  ) == settlements
}

test "regroupings of several batches agree with the model for every household" {
  set_time_limit(5m)
  with_server(() => {
    var rng = random.new(1)
    var town = draw_town(edit rng)
    _ = ["ann", "bo", "cy"].map(name => add_person(name))
    town.store()

    gale = Storm { id: 1, areas: ["N1", "N2"], first: 1, last: 3 }
    town.expect_regrouped("/events", gale.json(), [], [gale])
    hail = Storm { id: 2, areas: ["N2", "N3"], first: 3, last: 7 }
    town.expect_regrouped("/events", hail.json(), [], [hail])
    week = Storm { id: 3, areas, first: 1, last: 7 }
    town.expect_regrouped("/events/merge", scenes.merge_json([1, 2], "Storm 3"), [1, 2], [week])
    parts = [Storm { id: 4, areas, first: 1, last: 4 }, Storm { id: 5, areas, first: 4, last: 7 }]
    halves = scenes.split_json(parts.map(storm => storm.json()))
    town.expect_regrouped("/events/3/split", halves, [3], parts)
    moved = Storm { id: 6, areas: ["N1", "N3"], first: 5, last: 8 }
    town.expect_regrouped("/events/5/redefine", scenes.redefine_json(moved.json()), [5], [moved])
    town.expect_regrouped("/events/4/withdraw", `{}`, [4], [])
  })
}
