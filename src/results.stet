// What each regrouping did.
import error
import format
import json { Json }
import sql { Row }
import server/db { Page, Tx }
import server/http
import server/row
import server/verbs { Verbs }
import ./access { Manager }
import ./books { Refiling }
import ./claim_file { Status }
import ./events
import ./fields { Paging }

pub fn add_routes(edit router: http.Router<Text>) {
  router.query("GET /regroupings", list_regroupings)
  router.query("GET /regroupings/:id/claims", list_refilings)
  router.with(large_storm, group => group.query("GET /regroupings/:id", show_regrouping))
}

// A storm may strike hundreds of thousands of policies, and its result lists them all.
pub const large_storm = http.Options { time_limit: 10m, cpu: 5s, memory: 1 << 30 }

pub type Kind = define | merge | split | redefine | withdraw
pub Kind is Json
pub Kind is Row

data Regrouping is Json, Row { id: Int, kind: Kind, reason: Text, made_by: Int, made_at: Moment }

fn list_regroupings(manager: Manager, edit tx: Tx, paging: Paging) -> Page<Regrouping> {
  tx.page<Regrouping>(access.regroupings(manager), "id", paging.page())
}

// The amounts and the adjuster are those at the time of the regrouping.
pub data ChangedPolicy is Json, Row {
  policy_id: Int,
  policy_number: Text,
  adjuster_id: Int,
  adjuster_name: Text,
  payable_before_cents: Int,
  payable_after_cents: Int,
  adjustment_cents: Int,
  paid_cents: Int,
  balance_cents: Int,
}

// How many claims were refiled, and how many of those it left for a person.
pub data ClaimCounts is Json, Row { refiled: Int, waiting: Int, flagged: Int }

// None of these is negative.
pub data Totals { increase_cents: Int = 0, decrease_cents: Int = 0, newly_overpaid_cents: Int = 0 }
pub Totals is Json

spec fn overpayment(paid_cents: Int, payable_cents: Int) -> Int {
  if paid_cents > payable_cents { paid_cents - payable_cents } else { 0 }
}

spec fn growth(before: Int, after: Int) -> Int {
  if after > before { after - before } else { 0 }
}

fn totals_of(changes: [ChangedPolicy]) -> Totals {
  claim result.increase_cents == changes.sum(change => growth(0, change.adjustment_cents))
  claim result.decrease_cents == changes.sum(change => growth(change.adjustment_cents, 0))
  claim result.newly_overpaid_cents == changes.sum(change => {
    growth(
      overpayment(change.paid_cents, change.payable_before_cents),
      overpayment(change.paid_cents, change.payable_after_cents),
    )
  })

  var totals = Totals {}
  for change in changes {
    totals.increase_cents += max(change.adjustment_cents, 0)
    totals.decrease_cents += max(-change.adjustment_cents, 0)

    // Whatever was paid beyond the old amount was overpaid already.
    rightly_paid = min(change.paid_cents, change.payable_before_cents)
    totals.newly_overpaid_cents += max(rightly_paid - change.payable_after_cents, 0)
  }

  totals
}

// What a regrouping does to claims and to money.
pub data Figures { claims: ClaimCounts, changed_policies: List<ChangedPolicy>, totals: Totals }
pub Figures is Json

pub fn Figures.new(claims: ClaimCounts, take changed_policies: List<ChangedPolicy>) -> Figures {
  Figures { claims, totals: totals_of(changed_policies), changed_policies }
}

pub data Result {
  regrouping: format.Flat<Regrouping>,
  retired_events: List<events.Summary>,
  new_events: List<events.Summary>,
  figures: format.Flat<Figures>,
}

pub Result is Json

pub fn show_regrouping(manager: Manager, edit tx: Tx, id: Int) -> Result {
  user = manager.user
  regrouping = error.found(tx.find<Regrouping>(access.regroupings(manager), id))
  retired_events = tx.all<events.Summary>(
    "select * from {access.events(user)} where retired_in = {id} order by id"
  )
  new_events = tx.all<events.Summary>(
    "select * from {access.events(user)} where defined_in = {id} order by id"
  )
  Result {
    regrouping: format.Flat(regrouping),
    retired_events,
    new_events,
    figures: format.Flat(stored_figures(edit tx, manager, id)),
  }
}

pub fn stored_figures(edit tx: Tx, manager: Manager, id: Int) -> Figures {
  user = manager.user
  claims = row.required(tx.one<ClaimCounts>("""
    select count(*) as refiled, count(*) filter (where status_after = {Status.waiting}) as waiting,
      count(*) filter (where status_after = {Status.flagged}) as flagged
    from {access.refilings(user)} where regrouping_id = {id}
    """))
  changed_policies = tx.all<ChangedPolicy>("""
    select adjustment.policy_id, policy.number as policy_number, adjustment.adjuster_id,
      account.name as adjuster_name, adjustment.payable_before_cents,
      adjustment.payable_after_cents, adjustment.amount_cents as adjustment_cents,
      adjustment.paid_cents, adjustment.payable_after_cents - adjustment.paid_cents as balance_cents
    from {access.adjustments(user)}
      join {access.policies(user)} on policy.id = adjustment.policy_id
      join {access.accounts(user)} on account.id = adjustment.adjuster_id
    where adjustment.regrouping_id = {id} order by adjustment.policy_id
    """)
  Figures(claims, changed_policies)
}

data RefilingFilter is http.Query { status: Status? }

fn list_refilings(
  manager: Manager,
  edit tx: Tx,
  id: Int,
  filter: RefilingFilter,
  paging: Paging,
) -> Page<Refiling> {
  regrouping = error.found(tx.find<Regrouping>(access.regroupings(manager), id))
  var rows = access.refilings(manager.user).where("regrouping_id = {regrouping.id}")
  if filter.status is some(status) { rows = rows.where("status_after = {status}") }
  tx.page<Refiling>(rows, "claim_id", paging.page())
}
