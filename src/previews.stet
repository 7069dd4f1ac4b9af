// The routes that show what a regrouping would do. They make its plan and its assessments by the
// same code, from a snapshot of the database, and tally those in place of storing them.
import format
import json { Json }
import sql { Row }
import server/db { Tx }
import server/http
import server/verbs { Verbs }
import ./access { Manager, User }
import ./batches { affected_by, in_batches }
import ./choices
import ./events { Named }
import ./fields
import ./locks { SteadyEvents }
import ./reassessment { ClaimChange, PayableChange }
import ./regroupings { Addition, Merge, Plan, Redefinition, Split, Withdrawal }
import ./results { ChangedPolicy, ClaimCounts, Figures }

pub fn add_routes(edit router: http.Router<Text>) {
  router.with(regroupings.options, group => {
    group.query("POST /events/preview", define)
    group.query("POST /events/merge/preview", merge)
    group.query("POST /events/:id/split/preview", split)
    group.query("POST /events/:id/redefine/preview", redefine)
    group.query("POST /events/:id/withdraw/preview", withdraw)
  })
}

fn define(manager: Manager, edit tx: Tx, wanted: Addition) -> Preview {
  steady = locks.begin_preview(edit tx, manager)
  preview(edit tx, steady, wanted.plan())
}

fn merge(manager: Manager, edit tx: Tx, wanted: Merge) -> Preview {
  steady = locks.begin_preview(edit tx, manager)
  plan = wanted.plan(edit tx, steady)
  preview(edit tx, steady, plan)
}

fn split(manager: Manager, edit tx: Tx, id: Int, wanted: Split) -> Preview {
  steady = locks.begin_preview(edit tx, manager)
  plan = wanted.plan(edit tx, steady, id)
  preview(edit tx, steady, plan)
}

fn redefine(manager: Manager, edit tx: Tx, id: Int, wanted: Redefinition) -> Preview {
  steady = locks.begin_preview(edit tx, manager)
  plan = wanted.plan(edit tx, steady, id)
  preview(edit tx, steady, plan)
}

fn withdraw(manager: Manager, edit tx: Tx, id: Int, wanted: Withdrawal) -> Preview {
  steady = locks.begin_preview(edit tx, manager)
  plan = wanted.plan(edit tx, steady, id)
  preview(edit tx, steady, plan)
}

data Overlap is Json { between: List<Text>, claims: Int, amount_cents: Int }
data Preview is Json { figures: format.Flat<Figures>, overlaps: List<Overlap> }

fn preview(edit tx: Tx, steady: SteadyEvents, plan: Plan) -> Preview {
  fields.check_storable(edit tx, plan.reason)
  user = steady.manager.user
  draft = events.draft(edit tx, steady, plan.change)
  chosen = choices.resolve(plan.instructions.choices, draft.names, user.id)
  var tally = Tally {}, policies = List<ChangedPolicy>()
  for ids in in_batches(affected_by(edit tx, user, plan.change)) {
    batch = reassessment.load_batch(edit tx, user, ids)
    found = batch.assess(draft.current_in(edit tx, user, batch.areas()), chosen)
    for change in found.claim_changes { tally.add(change) }
    policies.append(changed_policies(edit tx, user, found.payable_changes))
  }

  Preview {
    figures: format.Flat(Figures(tally.counts, policies)),
    overlaps: tally.overlaps(draft.names),
  }
}

data Waiting { lowest_id: Int, claims: Int = 0, amount_cents: Int = 0 }

data Tally {
  counts: ClaimCounts = ClaimCounts { refiled: 0, waiting: 0, flagged: 0 },
  by_candidates: Map<List<Int>, Waiting> = Map(),
}

fn Tally.add(edit self, change: ClaimChange) {
  ClaimChange { claim_id, amount_cents, after, .. } = change
  @counts.refiled += 1
  if after.status is :flagged { @counts.flagged += 1 }
  if after.status is not :waiting { return }

  @counts.waiting += 1
  edit group =
    @by_candidates.get_or_insert(after.filing.candidates, Waiting { lowest_id: claim_id })
  group.lowest_id = min(group.lowest_id, claim_id)
  group.claims += 1
  group.amount_cents += amount_cents
}

fn Tally.overlaps(self, current: [Named]) -> List<Overlap> {
  names = Map.of(current, event => (event.id, event.name))
  @by_candidates.entry_list().sorted_by(group => group.value.lowest_id).map(group => Overlap {
    between: group.key.map(id => names.get(id) else panic("a candidate is a current event")),
    claims: group.value.claims,
    amount_cents: group.value.amount_cents,
  })
}

data Heading is Row { id: Int, number: Text, adjuster_name: Text }

fn changed_policies(edit tx: Tx, user: User, changes: [PayableChange]) -> List<ChangedPolicy> {
  found = tx.all<Heading>("""
    select policy.id, policy.number, account.name as adjuster_name
    from {access.policies(user)} join {access.accounts(user)} on account.id = policy.adjuster_id
    where policy.id = any({changes.map(change => change.policy_id)})
    """)
  headings = Map.of(found, heading => (heading.id, heading))
  changes.map(change => {
    heading = headings.get(change.policy_id) else panic("the policy was read from this snapshot")
    ChangedPolicy {
      policy_id: change.policy_id,
      policy_number: heading.number,
      adjuster_id: change.adjuster_id,
      adjuster_name: heading.adjuster_name,
      payable_before_cents: change.payable_before_cents,
      payable_after_cents: change.payable_after_cents,
      adjustment_cents: change.amount_cents,
      paid_cents: change.paid_cents,
      balance_cents: change.payable_after_cents - change.paid_cents,
    }
  })
}
