// The routes that show what a regrouping would do. They make its plan and its assessments by the
// same code, from a snapshot of the database, and tally those in place of storing them.
import format
import json { Json }
import sql { Row }
import server/db { Tx }
import server/http
import server/verbs { Verbs }
import ./access { Manager, User }
import ./batches { affected_by, in_batches }
import ./books { NewAdjustment, Refiled }
import ./choices
import ./events { Named }
import ./fields
import ./locks { SteadyEvents }
import ./regroupings { Addition, Merge, Plan, Redefinition, Split, Withdrawal }
import ./results { ChangedPolicy, ClaimCounts, Figures }

pub fn add_routes(edit router: http.Router<Text>) {
  router.with(regroupings.options, group => {
    group.query("POST /events/preview", define)
    group.query("POST /events/merge/preview", merge)
    group.query("POST /events/:id/split/preview", split)
    group.query("POST /events/:id/redefine/preview", redefine)
    group.query("POST /events/:id/withdraw/preview", withdraw)
  })
}

fn define(manager: Manager, edit tx: Tx, wanted: Addition) -> Preview {
  steady = locks.begin_preview(edit tx, manager)
  preview(edit tx, steady, wanted.plan())
}

fn merge(manager: Manager, edit tx: Tx, wanted: Merge) -> Preview {
  steady = locks.begin_preview(edit tx, manager)
  plan = wanted.plan(edit tx, steady)
  preview(edit tx, steady, plan)
}

fn split(manager: Manager, edit tx: Tx, id: Int, wanted: Split) -> Preview {
  steady = locks.begin_preview(edit tx, manager)
  plan = wanted.plan(edit tx, steady, id)
  preview(edit tx, steady, plan)
}

fn redefine(manager: Manager, edit tx: Tx, id: Int, wanted: Redefinition) -> Preview {
  steady = locks.begin_preview(edit tx, manager)
  plan = wanted.plan(edit tx, steady, id)
  preview(edit tx, steady, plan)
}

fn withdraw(manager: Manager, edit tx: Tx, id: Int, wanted: Withdrawal) -> Preview {
  steady = locks.begin_preview(edit tx, manager)
  plan = wanted.plan(edit tx, steady, id)
  preview(edit tx, steady, plan)
}

data Overlap is Json { between: List<Text>, claims: Int, amount_cents: Int }
data Preview is Json { figures: format.Flat<Figures>, overlaps: List<Overlap> }

fn preview(edit tx: Tx, steady: SteadyEvents, plan: Plan) -> Preview {
  fields.check_storable(edit tx, plan.reason)
  user = steady.manager.user
  draft = events.draft(edit tx, steady, plan.change)
  chosen = choices.resolve(plan.instructions.choices, draft.names, user.id)
  var tally = Tally {}, changes = List<ChangedPolicy>()
  for ids in in_batches(affected_by(edit tx, user, plan.change)) {
    forecast = books.forecast(edit tx, user, ids, draft, chosen)
    for refiled in forecast.refiled { tally.add(refiled) }
    changes.append(as_changes(edit tx, user, forecast.adjustments))
  }

  Preview {
    figures: format.Flat(Figures(tally.counts, changes)),
    overlaps: tally.overlaps(draft.names),
  }
}

data Waiting { lowest_id: Int, claims: Int = 0, amount_cents: Int = 0 }

data Tally {
  counts: ClaimCounts = ClaimCounts { refiled: 0, waiting: 0, flagged: 0 },
  by_candidates: Map<List<Int>, Waiting> = Map(),
}

fn Tally.add(edit self, refiled: Refiled) {
  @counts.refiled += 1
  if refiled.status is :flagged { @counts.flagged += 1 }
  if refiled.status is not :waiting { return }

  @counts.waiting += 1
  edit group = @by_candidates.get_or_insert(refiled.candidates, Waiting { lowest_id: refiled.id })
  group.lowest_id = min(group.lowest_id, refiled.id)
  group.claims += 1
  group.amount_cents += refiled.amount_cents
}

fn Tally.overlaps(self, current: [Named]) -> List<Overlap> {
  names = Map.of(current, event => (event.id, event.name))
  @by_candidates.entry_list().sorted_by(group => group.value.lowest_id).map(group => Overlap {
    between: group.key.map(id => names.get(id) else panic("a candidate is a current event")),
    claims: group.value.claims,
    amount_cents: group.value.amount_cents,
  })
}

data Heading is Row { id: Int, number: Text, adjuster_name: Text }

fn as_changes(edit tx: Tx, user: User, adjustments: [NewAdjustment]) -> List<ChangedPolicy> {
  found = tx.all<Heading>("""
    select policy.id, policy.number, account.name as adjuster_name
    from {access.policies(user)} join {access.accounts(user)} on account.id = policy.adjuster_id
    where policy.id = any({adjustments.map(new => new.policy_id)})
    """)
  headings = Map.of(found, heading => (heading.id, heading))
  adjustments.map(new => {
    heading = headings.get(new.policy_id) else panic("the policy was read from this snapshot")
    ChangedPolicy {
      policy_id: new.policy_id,
      policy_number: heading.number,
      adjuster_id: new.adjuster_id,
      adjuster_name: heading.adjuster_name,
      payable_before_cents: new.payable_before_cents,
      payable_after_cents: new.payable_after_cents,
      adjustment_cents: new.amount_cents,
      paid_cents: new.paid_cents,
      balance_cents: new.payable_after_cents - new.paid_cents,
    }
  })
}
