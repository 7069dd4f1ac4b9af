// Random weeks of work, done on both the server and the model.
import json { Json }
import random { Rng }
import server/scenarios { Reply }
import ./model { Model, Overlap, Payment, Pick, Report, Share, Storm }
import ./scenes { Home, Person, Previewed, add_home, add_person, admin, february, with_server }

with scenarios

// The first two homes are properties of one policy.
const policy_of_home = [0, 0, 1]
const damages: List<Text> = ["roof", "walls", "windows"]
const all_areas: List<Text> = ["N1", "N2"]

type Week {
  rng: Rng,
  homes: List<Home>,
  adjusters: List<Person>,  // Of each policy.
  model: Model,
  area_of_home: List<Text> = ["N1", "N2", "N1"],
  next_event: Int = 1,
  sends_choices: Bool = false,
  adjustments: [List<Int>; 2] = [[], []],
}

fn Week.new_storm(edit self, areas: [Text], first: Int, last: Int) -> Storm {
  @next_event += 1
  Storm { id: @next_event - 1, areas, first, last }
}

data Change is Json {
  policy_id: Int,
  adjuster_id: Int,
  payable_before_cents: Int,
  payable_after_cents: Int,
  adjustment_cents: Int,
  paid_cents: Int,
  balance_cents: Int,
}

// Chooses for most of the sets of storms that a claim would fit, in any order.
fn Week.draw_picks(edit self, retired: [Int], added: [Storm]) -> List<Pick> {
  if not @sends_choices { return [] }
  var after = copy @model, picks = List<Pick>()
  after.regroup(retired, added)
  for fitting in Set.of(after.reports.map(report => after.fitting(report))) {
    if fitting.size < 2 or @rng.below(4) == 0 { continue }
    var between = copy fitting
    @rng.shuffle(edit between)
    picks.push(Pick { choose: between[@rng.below(between.size)], between })
  }

  picks
}

fn Pick.json(self) -> Text {
  scenes.choice_json(@between.map(id => "storm {id}"), "STORM {@choose}")
}

fn send_regrouping(path: Str, body: Str, picks: [Pick]) -> Previewed {
  more = if picks.is_empty() { "" } else { scenes.choosing(picks.map(pick => pick.json())) }
  scenes.preview_and_regroup(path, scenes.with_fields(body, more))
}

fn Week.regroup(edit self, path: Str, body: Str, retired: [Int], added: [Storm]) {
  picks = @draw_picks(retired, added)
  @expect_regrouped(send_regrouping(path, body, picks), retired, added, picks)
}

fn Week.expect_regrouped(
  edit self,
  sent: Previewed,
  retired: [Int],
  added: [Storm],
  picks: [Pick],
) {
  (before, result) = (copy @model, sent.result)
  @model.regroup(retired, added, picks)
  expect json.decode<List<Overlap>>(sent.shown.json_at("overlaps"))
    == model.overlaps(@model.left_waiting(before))
  changes = [0, 1].map(policy => {
    (was, now) = (before.payable(policy), @model.payable(policy))
    Change {
      policy_id: policy + 1,
      adjuster_id: @adjusters[policy].id,
      payable_before_cents: was,
      payable_after_cents: now,
      adjustment_cents: now - was,
      paid_cents: @model.paid(policy),
      balance_cents: now - @model.paid(policy),
    }
  })

  expect json.decode<List<Change>>(result.json_at("changed_policies"))
    == changes.filter(change => change.adjustment_cents != 0)
  expect scenes.totals(result) == model_totals(changes)
  expect_refiled(result, before, @model)
  for storm in added { expect_stored(storm) }
  @note_adjustments()
}

fn model_totals(changes: [Change]) -> List<Int> {
  amounts = changes.map(change => change.adjustment_cents)
  growths = changes.map(change => {
    max(change.paid_cents - change.payable_after_cents, 0)
      - max(change.paid_cents - change.payable_before_cents, 0)
  })

  [
    amounts.filter(cents => cents > 0).sum(),
    -amounts.filter(cents => cents < 0).sum(),
    growths.filter(cents => cents > 0).sum(),
  ]
}

data Move is Json {
  claim_id: Int,
  event_before: Int?,
  event_after: Int?,
  status_before: Text,
  status_after: Text,
}

fn expect_refiled(result: Reply, before: Model, after: Model) {
  moves = after.reports.filter_map(report => {
    was = before.reports[report.id - 1]
    if shown_by(before, was) == shown_by(after, report) { return none }
    some(Move {
      claim_id: report.id,
      event_before: before.event_of(was),
      event_after: after.event_of(report),
      status_before: before.status(was),
      status_after: after.status(report),
    })
  })

  listed = admin().get("/regroupings/{result.int_at("id")}/claims")
  expect json.decode<List<Move>>(listed.json_at("items")) == moves
  expect result.int_at("claims.refiled") == moves.size
  for status in ["waiting", "flagged"] {
    expect result.int_at("claims.{status}") == moves.count(move => move.status_after == status)
  }
}

fn expect_stored(storm: Storm) {
  shown = admin().get("/events/{storm.id}")
  expect json.decode<List<Text>>(shown.json_at("areas")) == Set.of(storm.areas).keys().sorted()
  expect shown.text_at("first_day") == february(storm.first)
  expect shown.text_at("last_day") == february(storm.last)
}

// Each request that changes what's payable owes the policy one adjustment.
fn Week.note_adjustments(edit self) {
  for policy in 0..2 {
    cents = @model.payable(policy) - @adjustments[policy].sum()
    if cents != 0 { @adjustments[policy].push(cents) }
  }
}

fn Week.define(edit self) {
  (areas, first) = (all_areas.filter(_ => @rng.below(4) > 0), 1 + @rng.below(7))
  if areas.is_empty() or @model.storms.size >= 4 { return }
  storm = @new_storm(areas, first, first + @rng.below(3))
  @regroup("/events", storm.json(), [], [storm])
}

// The storms are named in any order.
fn Week.merge(edit self, count: Int = 2) {
  if @model.storms.size < count { return }
  var storms = copy @model.storms
  @rng.shuffle(edit storms)
  storms.truncate(count)
  days = storms.flat_map(storm => [storm.first, storm.last]).sorted()
  merged = @new_storm(storms.flat_map(storm => storm.areas), days[0], days[days.size - 1])
  ids = storms.map(storm => storm.id)
  @regroup("/events/merge", scenes.merge_json(ids, "Storm {merged.id}"), ids, [merged])
}

// The new storm needn't share a day or an area with the old one.
fn Week.redefine(edit self) {
  id = @rng.choice(@model.storms)?.id else return
  (areas, first) = (all_areas.filter(_ => @rng.below(4) > 0), 1 + @rng.below(7))
  if areas.is_empty() { return }
  storm = @new_storm(areas, first, first + @rng.below(5))
  @regroup("/events/{id}/redefine", scenes.redefine_json(storm.json()), [id], [storm])
}

fn Week.split(edit self) {
  whole = copy @rng.choice(@model.storms) else return
  if whole.first == whole.last { return }
  day = whole.first + @rng.below(whole.last - whole.first)
  parts = [
    @new_storm(whole.areas, whole.first, day),
    @new_storm(whole.areas, day + @rng.below(2), whole.last),
  ]
  @try_split(whole.id, parts)
}

// The parts may leave out any of the storm's days and areas.
fn Week.split_with_gaps(edit self) {
  whole = copy @rng.choice(@model.storms) else return
  @try_split(whole.id, [@new_part(whole), @new_part(whole)])
}

fn Week.new_part(edit self, whole: Storm) -> Storm {
  kept = @rng.below(whole.areas.size)
  areas = if @rng.below(3) == 0 { whole.areas[kept..kept + 1] } else { whole.areas[..] }
  first = whole.first + @rng.below(whole.last - whole.first + 1)
  @new_storm(areas, first, first + @rng.below(whole.last - first + 1))
}

fn Week.try_split(edit self, id: Int, parts: [Storm]) {
  (before, picks) = (shown_claims(), @draw_picks([id], parts))
  body = scenes.split_json(parts.map(storm => storm.json()))
  sent = send_regrouping("/events/{id}/split", body, picks)
  result = sent.result
  if @model.left_out(id, parts) is some(claim_id) {
    expect result.status() == 409 and result.text_at("error") == "No part covers claim {claim_id}."
    @next_event -= parts.size
    return
  }

  expect result.status() == 201
  expect_none_stranded(before, shown_claims(), id, parts)
  @expect_regrouped(sent, [id], parts, picks)
}

fn shown_claims() -> List<Shown> {
  json.decode<List<Shown>>(admin().get("/claims").json_at("items"))
}

// What a split must never do to a household's claim, judged without the model.
fn expect_none_stranded(before: [Shown], after: [Shown], id: Int, parts: [Storm]) {
  for at, was in before {
    if was.status == "withdrawn" or was.candidates.is_empty() { continue }
    expect not after[at].candidates.is_empty()
    if was.event_id is none or parts.any(piece => after[at].candidates.has(piece.id)) { continue }
    expect was.event_id != id and after[at].event_id == was.event_id
  }
}

fn Week.withdraw(edit self) {
  id = @rng.choice(@model.storms)?.id else return
  @regroup("/events/{id}/withdraw", `{}`, [id], [])
}

fn Week.report(edit self) {
  (home, day, cents) = (@rng.below(3), 1 + @rng.below(8), @rng.below(2500))
  damage = damages[@rng.below(3)]
  id = @homes[home].report(day, damage, cents)
  policy = policy_of_home[home]
  @model.reports.push(Report {
    id,
    policy,
    property: home,
    area: @area_of_home[home],
    day,
    damage,
    cents,
  })

  @note_adjustments()
}

// Has a person do something about one of the claims, most often one that needs them.
fn Week.decide(edit self) {
  held = @model.reports.filter(report => @model.status(report) is "waiting" | "flagged")
  var report = copy @rng.choice(if @rng.below(4) > 0 { held } else { @model.reports }) else return
  (home, fitting, alike) =
    (@homes[report.property], @model.fitting(report), @model.lookalikes(report))
  if fitting.size > 1 and (report.chosen is none or alike.is_empty()) {
    chosen = fitting[@rng.below(fitting.size)]
    expect home.choose(report.id, chosen).status() == 200
    report = Report { ..report, chosen, offered: fitting }
  } else if alike.is_empty() or report.repeat_of is not none {
    report.is_withdrawn = not report.is_withdrawn
    expect home.set_withdrawn(report.id, report.is_withdrawn).status() == 200
  } else if @rng.below(3) == 0 {
    expect home.call_repeat(report.id, alike[0]).status() == 200
    report = @model.judged(report, alike[0], is_repeat: true)
  } else {
    expect home.call_separate(report.id, [alike[0]]).status() == 200
    report = @model.judged(report, alike[0], is_repeat: false)
  }

  at = report.id - 1
  @model.reports[at] = report
  @note_adjustments()
}

// Gives any claim a verdict on any earlier one for its property, most often that it's a repeat.
fn Week.review(edit self) {
  var report = copy @rng.choice(@model.reports) else return
  earlier = @model.reports[..report.id - 1].filter(other => other.property == report.property)
  other = @rng.choice(earlier) else return
  home = @homes[report.property]
  if @rng.below(3) == 0 {
    expect home.call_separate(report.id, [other.id]).status() == 200
    report = @model.judged(report, other.id, is_repeat: false)
  } else if other.is_withdrawn {
    expect home.call_repeat(report.id, other.id).text_at("code") == "original_withdrawn"
  } else {
    expect home.call_repeat(report.id, other.id).status() == 200
    report = @model.judged(report, other.id, is_repeat: true)
  }

  at = report.id - 1
  @model.reports[at] = report
  @note_adjustments()
}

fn Week.withdraw_or_reinstate(edit self) {
  at = @rng.below(@model.reports.size)
  edit report = @model.reports[at]
  report.is_withdrawn = not report.is_withdrawn
  expect @homes[report.property].set_withdrawn(report.id, report.is_withdrawn).status() == 200
  @note_adjustments()
}

fn Week.zero_or_restore(edit self) {
  at = @rng.below(@model.reports.size)
  edit report = @model.reports[at]
  report.cents = if report.cents == 0 { 2000 } else { 0 }
  expect @homes[report.property].set_amount(report.id, report.cents).status() == 200
  @note_adjustments()
}

// Corrects some of a claim's date, amount and damage. Half the time, a person had chosen its event.
fn Week.correct_claim(edit self) {
  chosen = @model.reports.filter(report => report.chosen is not none)
  reports = if @rng.below(2) == 0 and not chosen.is_empty() { chosen } else { copy @model.reports }
  var report = copy @rng.choice(reports) else return
  var body = json.object()
  if @rng.below(3) > 0 {
    report.day = (report.day + @rng.below(5) - 2).clamp(1, 8)
    body = body.put("loss_date", february(report.day))
  }

  if @rng.below(2) == 0 {
    report.cents = @rng.below(2500)
    body = body.put("amount_cents", report.cents)
  }

  if @rng.below(2) == 0 {
    report.damage = damages[@rng.below(3)]
    body = body.put("damage", report.damage)
  }

  expect @homes[report.property].adjuster.patch("/claims/{report.id}", body.finish()).status()
    == 200
  at = report.id - 1
  @model.reports[at] = report
  @model.lapse_choices()
  @note_adjustments()
}

fn Week.correct_deductible(edit self) {
  (home, cents) = (@rng.below(3), [0, 1, 333, 1000, 5000][@rng.below(5)])
  body = json.object().put("deductible_cents", cents).finish()
  expect admin().patch(@homes[home].path, body).status() == 200
  @model.deductibles[policy_of_home[home]] = cents
  @note_adjustments()
}

fn Week.correct_area(edit self) {
  at = @rng.below(3)
  (home, area) = (@homes[at], if @area_of_home[at] == "N1" { "N2" } else { "N1" })
  body = json.object().put("area", area).finish()
  expect home.adjuster.patch(home.property_path(), body).status() == 200
  @area_of_home[at] = area
  for edit report in @model.reports {
    if report.property == at { report.area = area }
  }

  @model.lapse_choices()
  @note_adjustments()
}

// Gives a policy to a new adjuster, whom later results have to name.
fn Week.hand_over(edit self, name: Str) {
  (policy, adjuster) = (@rng.below(2), add_person(name))
  body = json.object().put("adjuster_id", adjuster.id).finish()
  expect admin().patch("/policies/{policy + 1}", body).status() == 200
  expect @adjusters[policy].client.get("/policies/{policy + 1}").status() == 404
  for at, edit home in @homes {
    if policy_of_home[at] == policy { home.adjuster = adjuster.client }
  }

  @adjusters[policy] = adjuster
}

fn Week.pay(edit self, reference: Str) {
  (home, cents) = (@rng.below(3), 1 + @rng.below(2000))
  policy = policy_of_home[home]
  is_owed = @model.paid(policy) + cents <= @model.payable(policy)
  reply = @homes[home].pay(cents, reference)
  expect reply.status() == if is_owed { 201 } else { 409 }
  if is_owed {
    @model.payments.push(Payment { id: reply.int_at("id"), policy, amounts: [cents] })
  }
}

// The new amounts lie around the edges: nothing, no change, and all that's owed.
fn Week.correct_payment(edit self) {
  if @model.payments.is_empty() { return }
  at = @rng.below(@model.payments.size)
  payment = copy @model.payments[at]
  (net, owed) = (payment.net(), @model.payable(payment.policy) - @model.paid(payment.policy))
  cents = max([0, net, net + owed, @rng.below(2000)][@rng.below(4)] + @rng.below(3) - 1, 0)
  reply = @home_of(payment).correct_payment(payment.id, cents)
  if cents == net {
    expect reply.text_at("code") == "no_change"
  } else if cents > net + max(owed, 0) {
    expect reply.text_at("code") == "more_than_owed"
  } else {
    expect reply.status() == 201
    @model.payments[at].amounts.push(cents)
  }
}

fn Week.home_of(self, payment: Payment) -> Home { @homes[[0, 2][payment.policy]] }

data ShownPayment is Json { id: Int, amount_cents: Int, net_cents: Int }
data ShownCorrection is Json { before_cents: Int, amount_cents: Int }

fn Week.expect_same_payments(self) {
  expect json.decode<List<ShownPayment>>(admin().get("/payments").json_at("items"))
    == @model.payments.map(payment => ShownPayment {
      id: payment.id,
      amount_cents: payment.amounts[0],
      net_cents: payment.net(),
    })
}

fn Week.expect_same_corrections(self) {
  for payment in @model.payments {
    listed = @home_of(payment).adjuster.get("/payments/{payment.id}/corrections")
    made = json.decode<List<ShownCorrection>>(listed.json_at("items"))
    expect made.map(correction => correction.amount_cents) == payment.amounts[1..]
    expect made.map(correction => correction.before_cents) == payment.amounts[..made.size]
  }
}

data Shown is Json {
  status: Text,
  event_id: Int?,
  candidates: List<Int>,
  possible_repeat_of: List<Int>,
  repeat_of: Int?,
}

fn shown_by(model: Model, report: Report) -> Shown {
  Shown {
    status: model.status(report),
    event_id: model.event_of(report),
    candidates: model.fitting(report),
    possible_repeat_of: model.flags(report),
    repeat_of: report.repeat_of,
  }
}

fn Week.expect_agreement(self) {
  expect shown_claims() == @model.reports.map(report => shown_by(@model, report))
  for home in [0, 2] {
    (shown, policy) = (@homes[home].show(), policy_of_home[home])
    expect json.decode<List<Share>>(shown.json_at("settlements")) == @model.shares(policy)
    expect shown.int_at("payable_cents") == @model.payable(policy)
    expect shown.int_at("balance_cents") == @model.payable(policy) - @model.paid(policy)
    expect @homes[home].adjustments() == @adjustments[policy]
  }
}

fn new_week(seed: Int) -> Week {
  adjusters = [add_person("ann"), add_person("bo")]
  first = add_home(adjusters[0], "HO-1", deductible_cents: 1000)
  homes = [
    first,
    first.with_property("The Cabin", "N2"),
    add_home(adjusters[1], "HO-2", deductible_cents: 333),
  ]
  Week { rng: random.new(seed), homes, adjusters, model: Model { deductibles: [1000, 333] } }
}

test "the server agrees with a plain model after every step" {
  set_time_limit(5m)
  seed = each(1..=8)
  with_server(() => {
    var week = new_week(seed)
    for step in 0..100 {
      match week.rng.below(20) {
        0..=4 => week.report()
        5..=9 => week.decide()
        10..=11 => week.pay("check {step}")
        12..=14 => week.define()
        15..=16 => week.merge()
        17..=18 => week.split()
        else => week.withdraw()
      }

      week.expect_agreement()
    }
  })
}

test "the server agrees with the model through corrections, redefinitions and wide merges" {
  set_time_limit(5m)
  seed = each(1..=12)
  with_server(() => {
    var week = new_week(seed)
    for _ in 0..10 { week.report() }
    for round in 0..4 {
      while week.model.storms.size < 4 { week.define() }
      for _ in 0..3 { week.decide() }
      for step in 0..15 {
        match week.rng.below(16) {
          0..=4 => week.correct_claim()
          5..=6 => week.correct_deductible()
          7..=8 => week.correct_area()
          9..=10 => week.redefine()
          11..=13 => week.decide()
          14 => week.pay("check {round} {step}")
          else => week.hand_over("adjuster {round} {step}")
        }

        week.expect_agreement()
      }

      week.merge(count: 3 + week.rng.below(2))
      week.expect_agreement()
      week.split()
    }
  })
}

test "a split is refused just when it leaves out a claim of its own, and strands none" {
  set_time_limit(5m)
  seed = each(1..=16)
  with_server(() => {
    var week = new_week(seed)
    for _ in 0..12 { week.report() }
    for _ in 0..4 { week.define() }
    for _ in 0..10 {
      week.merge()  // This makes long storms, with others inside them.
      week.define()
      for _ in 0..3 { week.decide() }
      for _ in 0..3 { week.split_with_gaps() }
      week.expect_agreement()
    }
  })
}

test "the server agrees with the model when regroupings come with choices" {
  set_time_limit(5m)
  seed = each(1..=10)
  with_server(() => {
    var week = Week { ..new_week(seed), sends_choices: true }
    for _ in 0..12 { week.report() }
    for step in 0..40 {
      while week.model.storms.size < 3 { week.define() }
      match week.rng.below(12) {
        0..=1 => week.define()
        2..=3 => week.merge()
        4..=5 => week.split()
        6 => week.redefine()
        7 => week.withdraw()
        8 => week.decide()
        9 => week.review()
        10 => week.withdraw_or_reinstate()
        else => week.pay("check {step}")
      }

      week.expect_agreement()
    }
  })
}

test "the server agrees with the model as payments are corrected between regroupings" {
  set_time_limit(5m)
  seed = each(1..=6)
  with_server(() => {
    var week = new_week(seed)
    for _ in 0..12 { week.report() }
    for step in 0..70 {
      while week.model.storms.size < 3 { week.define() }
      match week.rng.below(16) {
        0..=6 => week.correct_payment()
        7..=10 => week.pay("check {step}")
        11 => week.decide()
        12 => week.hand_over("adjuster {step}")
        13 => week.merge()
        14 => week.split()
        else => week.withdraw()
      }

      week.expect_agreement()
      week.expect_same_payments()
    }

    week.expect_same_corrections()
    expect week.model.payments.any(payment => payment.amounts.size > 2)
  })
}

// What a withdrawal must never do to a household's other claims, judged without the model.
fn expect_no_repeat_of_withdrawn(claims: [Shown]) {
  for shown in claims {
    if shown.status == "repeat" and shown.repeat_of is some(original) {
      expect claims[original - 1].status != "withdrawn"
    }
  }
}

test "whatever is withdrawn, reinstated or reviewed, no claim stays a repeat of a withdrawn one" {
  set_time_limit(5m)
  seed = each(1..=6)
  with_server(() => {
    var week = new_week(seed)
    for _ in 0..10 { week.report() }
    for _ in 0..3 { week.define() }
    for _ in 0..70 {
      match week.rng.below(16) {
        0..=5 => week.review()
        6..=9 => week.withdraw_or_reinstate()
        10 => week.decide()
        11 => week.correct_claim()
        12 => week.correct_area()
        13 => week.define()
        14 => week.merge()
        else => week.redefine()
      }

      expect_no_repeat_of_withdrawn(shown_claims())
      week.expect_agreement()
    }
  })
}

test "the server agrees with the model as originals go out and come back in every way" {
  set_time_limit(5m)
  seed = each(1..=8)
  with_server(() => {
    var week = new_week(seed)
    for _ in 0..8 { week.report() }
    for _ in 0..100 {
      while week.model.storms.size < 2 { week.define() }
      match week.rng.below(16) {
        0..=7 => week.review()
        8 => week.withdraw_or_reinstate()
        9..=11 => week.zero_or_restore()
        12 => week.correct_claim()
        13 => week.correct_area()
        else => week.redefine()
      }

      week.expect_agreement()
    }
  })
}
