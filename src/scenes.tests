// Helpers for the tests that run the real server beside an empty database.
import json
import sql
import unicode
import server/db { Schema }
import server/row
import server/scenarios { Reply, TestClient, as_user }
import server/test_db
import ./database
import ./main

// ## The server and its callers

const admin_token: Str = "the admin's token for tests"

pub fn with_server(scene: fn()) { with_server_after([], scene) }

pub fn with_server_after(statements: [Sql], scene: fn()) {
  with_upgrade(database.Migrations.steps, statements, scene)
}

// The statements run after these migrations, and the server runs the rest as it starts.
pub fn with_upgrade(steps: [db.Step], statements: [Sql], scene: fn()) {
  test_db.run(main.main, steps, settings: ["ADMIN_TOKEN={admin_token}"], inserts: statements, scene)
}

pub fn with_token(name: Str, token: Str) -> TestClient {
  as_user(name).with_header("authorization", "Bearer {token}")
}

pub fn admin() -> TestClient { with_token("admin", admin_token) }

pub data Person { id: Int, client: TestClient }

pub fn add_person(name: Str, role: Str = "adjuster") -> Person {
  added = admin().post("/accounts", json.object().put("name", name).put("role", role).finish())
  Person { id: added.int_at("id"), client: with_token(name, added.text_at("token")) }
}

// ## Policies and properties

pub fn post_policy(
  client: TestClient,
  number: Str,
  adjuster_id: Int,
  deductible_cents: Int = 100_000,
) -> Reply {
  client.post(
    "/policies",
    json.object()
      .put("number", number)
      .put("holder", "Holder of {number}")
      .put("deductible_cents", deductible_cents)
      .put("adjuster_id", adjuster_id)
      .finish(),
  )
}

// A policy with one property, as its adjuster sees it.
pub data Home { adjuster: TestClient, path: Text, policy_id: Int, property_id: Int }

// The deductible is $1,000 unless it's given.
pub fn add_home(
  adjuster: Person,
  number: Str,
  area: Str = "N1",
  deductible_cents: Int = 100_000,
) -> Home {
  policy_id = post_policy(admin(), number, adjuster.id, deductible_cents).int_at("id")
  home = Home {
    adjuster: adjuster.client,
    path: "/policies/{policy_id}",
    policy_id,
    property_id: 0,
  }

  home.with_property("1 {number} Road", area)
}

pub fn Home.post_property(self, address: Str, area: Str = "N1") -> Reply {
  body = json.object().put("address", address).put("area", area).finish()
  @adjuster.post("{@path}/properties", body)
}

// Adds a property to the policy, and returns the policy with that one.
pub fn Home.with_property(self, address: Str, area: Str) -> Home {
  Home { ..self, property_id: @post_property(address, area).int_at("id") }
}

pub fn Home.property_path(self) -> Text { "{@path}/properties/{@property_id}" }

pub fn Home.correct_address(self, address: Str) -> Reply {
  @adjuster.patch(@property_path(), json.object().put("address", address).finish())
}

pub fn Home.show(self) -> Reply { @adjuster.get(@path) }

// ## Claims

// A scene begins on 1 March 2027, so its storms are in February.
pub fn february(day: Int) -> Text { "2027-02-{day.zero_pad(2)}" }

pub fn Home.post_claim(self, loss_date: Str, damage: Str, amount_cents: Int) -> Reply {
  @adjuster.post(
    "{@path}/claims",
    json.object()
      .put("property_id", @property_id)
      .put("loss_date", loss_date)
      .put("damage", damage)
      .put("amount_cents", amount_cents)
      .finish(),
  )
}

// Records a loss on a day of February, and returns the claim's id.
pub fn Home.report(self, day: Int, damage: Str, amount_cents: Int) -> Int {
  @post_claim(february(day), damage, amount_cents).int_at("id")
}

pub fn show_claim(id: Int) -> Reply { admin().get("/claims/{id}") }
pub fn status_of(claim_id: Int) -> Text { show_claim(claim_id).text_at("status") }

// A claim's status, `possible_repeat_of` and `repeat_of`.
pub fn standing(claim_id: Int) -> Text {
  shown = show_claim(claim_id)
  "{shown.text_at("status")} {shown.json_at("possible_repeat_of")} {shown.json_at("repeat_of")}"
}

pub fn Home.choose(self, claim_id: Int, event_id: Int) -> Reply {
  @adjuster.post("/claims/{claim_id}/choice", json.object().put("event_id", event_id).finish())
}

pub fn Home.call_repeat(self, claim_id: Int, original: Int) -> Reply {
  @adjuster.post("/claims/{claim_id}/review", json.object().put("repeat_of", original).finish())
}

pub fn Home.call_separate(self, claim_id: Int, others: [Int]) -> Reply {
  @adjuster.post("/claims/{claim_id}/review", json.object().put("separate_from", others).finish())
}

pub fn Home.set_withdrawn(self, claim_id: Int, is_withdrawn: Bool) -> Reply {
  @adjuster.patch("/claims/{claim_id}", json.object().put("is_withdrawn", is_withdrawn).finish())
}

pub fn Home.set_amount(self, claim_id: Int, amount_cents: Int) -> Reply {
  @adjuster.patch("/claims/{claim_id}", json.object().put("amount_cents", amount_cents).finish())
}

pub fn Home.set_day(self, claim_id: Int, day: Int) -> Reply {
  @adjuster.patch("/claims/{claim_id}", json.object().put("loss_date", february(day)).finish())
}

// ## Money

pub fn Home.payable(self) -> Int { @show().int_at("payable_cents") }

pub data Adjustment { cause: Text, amount_cents: Int, made_by: Int, claim_id: Int? = none }
Adjustment is json.Json

pub fn Home.adjustments_in_full(self) -> List<Adjustment> {
  listed = @adjuster.get("/adjustments?policy_id={@policy_id}")
  json.decode<List<Adjustment>>(listed.json_at("items"))
}

pub fn Home.adjustments(self) -> List<Int> { @adjustments_in_full().map(item => item.amount_cents) }

pub fn Home.pay(self, amount_cents: Int, reference: Str) -> Reply {
  body = json.object().put("amount_cents", amount_cents).put("reference", reference).finish()
  @adjuster.post("{@path}/payments", body)
}

pub fn Home.correct_payment(self, id: Int, amount_cents: Int, reason: Str = "A slip") -> Reply {
  body = json.object().put("amount_cents", amount_cents).put("reason", reason).finish()
  @adjuster.post("/payments/{id}/corrections", body)
}

// What's payable, what's been paid, and the balance.
pub fn Home.money(self) -> List<Int> {
  shown = @show()
  ["payable", "paid", "balance"].map(name => shown.int_at("{name}_cents"))
}

// Lists the corrections of payment 1.
pub fn Home.corrections(self, query: Str = "") -> Reply {
  @adjuster.get("/payments/1/corrections{query}")
}

// Corrects the payment of a home like `paid_in_full`'s to a tenth, and then pays the rest.
pub fn expect_extra_zero_is_mended(home: Home) {
  (recorded, adjustments) = (home.adjuster.get("/payments"), home.adjuster.get("/adjustments"))
  made = home.correct_payment(1, 60_000, "Typed an extra zero")
  expect made.status() == 201
  expect made.body
    == json.object()
      .put("id", 1)
      .put("payment_id", 1)
      .put("before_cents", 600_000)
      .put("amount_cents", 60_000)
      .put("reason", "Typed an extra zero")
      .put("made_by", 2)
      .put("made_at", made.text_at("made_at"))
      .finish()
  expect home.money() == [600_000, 60_000, 540_000]

  listed = home.adjuster.get("/payments")
  expect listed.int_at("items.0.amount_cents") == 600_000
    and listed.int_at("items.0.net_cents") == 60_000
  expect listed.body == recorded.body.replace(`"net_cents":600000`, `"net_cents":60000`)
  expect home.adjuster.get("/adjustments").body == adjustments.body

  rest = home.pay(540_000, "check 1002")
  expect rest.status() == 201 and rest.int_at("net_cents") == 540_000
  expect home.money() == [600_000, 600_000, 0]
}

// ## Regroupings

// An event's JSON, for some days of February.
pub fn event_json(name: Str, areas: [Text], first: Int, last: Int) -> Text {
  json.object()
    .put("name", name)
    .put("areas", areas)
    .put("first_day", february(first))
    .put("last_day", february(last))
    .finish()
}

// Returns the event's id.
pub fn define(name: Str, areas: [Text], first: Int, last: Int) -> Int {
  admin().post("/events", event_json(name, areas, first, last)).int_at("new_events.0.id")
}

pub fn merge(event_ids: [Int], name: Str = "Merged", by: TestClient = admin()) -> Reply {
  by.post("/events/merge", merge_json(event_ids, name))
}

pub fn merge_json(event_ids: [Int], name: Str) -> Text {
  json.object().put("event_ids", event_ids).put("name", name).finish()
}

// Each part is an `event_json`.
pub fn split(event_id: Int, parts: [Text], by: TestClient = admin()) -> Reply {
  by.post("/events/{event_id}/split", split_json(parts))
}

pub fn split_json(parts: [Text]) -> Text { "\{\"parts\":[{parts.join(",")}]}" }

pub fn redefine(event_id: Int, event: Str, by: TestClient = admin()) -> Reply {
  by.post("/events/{event_id}/redefine", redefine_json(event))
}

pub fn redefine_json(event: Str) -> Text { "\{\"event\":{event}}" }

pub fn with_fields(object: Str, more: Str) -> Text {
  if more.is_empty() { return object }
  if object == `{}` { "\{{more}}" } else { "\{{more},{object[1..]}" }
}

// A body's field `choices`. Each entry is a `choice_json`.
pub fn choosing(entries: [Text]) -> Text { "\"choices\":[{entries.join(",")}]" }

pub fn choice_json(between: [Text], choose: Str) -> Text {
  json.object().put("between", between).put("choose", choose).finish()
}

// What a result and its preview have in common.
pub fn figures(result: Reply) -> List<Text> {
  ["claims", "changed_policies", "totals"].map(name => Text(result.json_at(name)))
}

// A result's increase, its decrease and what it newly overpays.
pub fn totals(result: Reply) -> List<Int> {
  ["increase", "decrease", "newly_overpaid"].map(name => result.int_at("totals.{name}_cents"))
}

pub data Previewed { shown: Reply, result: Reply }

// Previews a regrouping and then carries it out, which has to give the same figures or refusal.
pub fn preview_and_regroup(path: Str, body: Str) -> Previewed {
  (shown, result) = (admin().post("{path}/preview", body), admin().post(path, body))
  if result.status() == 201 {
    expect shown.status() == 200 and figures(shown) == figures(result)
  } else {
    expect (shown.status(), shown.body) == (result.status(), result.body)
  }

  Previewed { shown, result }
}

pub fn all_records() -> List<Text> {
  paths = ["/events?with_retired=true", "/regroupings", "/claims", "/adjustments", "/policies/1"]
  paths.map(path => admin().get(path).body)
}

// ## Writes that go straight to the database

// Sends a statement straight to the scene's database, as another program might, and returns the
// name of the constraint or the rule that refused it.
pub fn refusal(statement: sql.Statement) -> Text? {
  with db.Pool = db.new_pool(), db.Db = test_db.of_scene() {
    _ = db.execute(statement) catch e {
      return match e.cause {
        :constraint(name) | :duplicate(name) => name
        else => "{e.log_tag()}"
      }
    }

    none
  }
}

// Like `with_property`, with a key as older releases made them, which keeps the spacing.
pub fn Home.with_old_property(self, address: Str) -> Home {
  with db.Pool = db.new_pool(), db.Db = test_db.of_scene() {
    id = db.execute_one<Int>("""
      insert into property (policy_id, address, address_key, area)
      values ({@policy_id}, {address}, {unicode.name_key(address)}, 'N1') returning id
      """)
    Home { ..self, property_id: row.required(id) }
  }
}

// Stores a payment of one cent, with a key as older releases made them.
pub fn Home.store_old_payment(self, reference: Str) {
  with db.Pool = db.new_pool(), db.Db = test_db.of_scene() {
    _ = db.execute("""
      insert into payment (policy_id, amount_cents, reference, reference_key, recorded_by)
      values ({@policy_id}, 1, {reference}, {unicode.name_key(reference)}, 1)
      """)
  }
}

// Corrects payment 1 of policy 1, and returns any `refusal`.
pub fn store_correction(id: Int, before_cents: Int, amount_cents: Int) -> Text? {
  refusal("insert into correction values ({id}, 1, 1, {before_cents}, {amount_cents}, 'A slip', 1)")
}

// ## Scenes to start from
// Each begins with an empty database, so its ids are known. Its adjuster is Ann.

pub const ann_id = 2

// Gale is event 1, in the area N1 on the 1st and 2nd. Claim 1 is a $5,000 roof, so 400,000 cents
// are payable.
pub fn struck_once() -> Home {
  (home, _) = (add_home(add_person("ann"), "HO-1"), define("Gale", ["N1"], 1, 2))
  _ = home.report(1, "roof", 500_000)
  home
}

// The same, and payments 1 and 2 leave 50,000 of that owed.
pub fn paid_twice() -> Home {
  home = struck_once()
  _ = [home.pay(300_000, "a"), home.pay(50_000, "b")]
  home
}

// Gale and Hail are events 1 and 2 in the area N1, on the 1st and 2nd, and on the 5th and 6th.
pub fn two_storms() -> List<Int> { [define("Gale", ["N1"], 1, 2), define("Hail", ["N1"], 5, 6)] }

// A home with a claim in each of `two_storms`, on which 600,000 cents are payable.
pub fn struck_twice() -> Home {
  _ = two_storms()
  add_struck_home(add_person("ann"), "HO-1", "N1")
}

// The same, and payment 1 is for all of that.
pub fn paid_in_full() -> Home {
  _ = two_storms()
  add_paid_home(add_person("ann"), "HO-1", "N1")
}

// It has a $5,000 roof on the 1st, and $3,000 windows on the 5th.
fn add_struck_home(adjuster: Person, number: Str, area: Str) -> Home {
  home = add_home(adjuster, number, area)
  _ = [home.report(1, "roof", 500_000), home.report(5, "windows", 300_000)]
  home
}

// Adds such a home, and pays it in full. Each of those days needs an event of its own.
pub fn add_paid_home(adjuster: Person, number: Str, area: Str) -> Home {
  home = add_struck_home(adjuster, number, area)
  expect home.pay(600_000, "check 1001").status() == 201
  home
}

// Gale is event 1, on the 1st and 2nd. Claim 1 is a $5,000 roof on the 1st, and claim 2 is for
// $8,000 on the 2nd.
pub fn two_reports(second_damage: Str = "roof") -> Home {
  (home, _) = (add_home(add_person("ann"), "P", "A"), define("Gale", ["A"], 1, 2))
  _ = [home.report(1, "roof", 500_000), home.report(2, second_damage, 800_000)]
  home
}

// The same, and claim 2 has been confirmed as a repeat of claim 1.
pub fn confirmed_repeat(second_damage: Str = "roof") -> Home {
  home = two_reports(second_damage)
  expect home.call_repeat(2, 1).text_at("status") == "repeat" and home.payable() == 400_000
  home
}

// Gale, Hail and Wind have the ids 1 to 3. Hail lies between the others, so a merge of those two
// covers Q's walls as well. Both homes have been paid in full.
pub data Book { adjuster: Person, manager: Person, p: Home, q: Home, walls: Int }

pub fn three_storms() -> Book {
  (adjuster, manager) = (add_person("ann"), add_person("mia", "manager"))
  _ = [define("Gale", ["A"], 1, 2), define("Hail", ["B"], 3, 4), define("Wind", ["A", "B"], 5, 6)]
  (p, q) = (add_paid_home(adjuster, "P", "A"), add_home(adjuster, "Q", "B"))
  walls = q.report(3, "walls", 400_000)
  expect q.pay(300_000, "first").status() == 201
  Book { adjuster, manager, p, q, walls }
}

// The body that merges Gale and Wind. `more` is any other fields, as JSON.
pub fn big_json(more: Str = "") -> Text { with_fields(`{"event_ids":[1,3],"name":"Big"}`, more) }

pub fn Book.merge(self, more: Str = "") -> Reply {
  @manager.client.post("/events/merge", big_json(more))
}

pub fn Book.preview(self, more: Str = "") -> Reply {
  @manager.client.post("/events/merge/preview", big_json(more))
}

// The path and the body of each kind of regrouping of `three_storms`. Each lowers what's payable.
pub fn regrouping_bodies() -> List<(Text, Text)> {
  (first, second) = (event_json("Sleet", ["B"], 3, 3), event_json("Ice", ["B"], 3, 4))
  [
    ("/events", first),
    ("/events/merge", big_json()),
    ("/events/2/split", split_json([first, second])),
    ("/events/1/redefine", redefine_json(second)),
    ("/events/2/withdraw", `{}`),
  ]
}
