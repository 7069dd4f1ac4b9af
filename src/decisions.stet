// The routes for what only a person can decide about a claim.
import error
import json { Json }
import sql { Row }
import server/db { Tx }
import server/http
import server/verbs { Verbs }
import ./access { User }
import ./books
import ./claim_file { Claim, Review }
import ./claims { ClaimView }
import ./duplicates
import ./filing { Filing }
import ./locks { LockedPolicy }

pub fn add_routes(edit router: http.Router<Text>) {
  router.change("POST /claims/:id/choice", choose_event)
  router.change("POST /claims/:id/review", review_repeat)
}

data ChosenEvent is Json { event_id: Int }
data Filed is Row { id: Int, filing: Filing }

fn choose_event(user: User, edit tx: Tx, id: Int, choice: ChosenEvent) -> ClaimView {
  policy = locks.lock_policy_of_claim(edit tx, user, id)
  before = error.found(tx.find<Filed>(access.claims(user), id))
  filing = before.filing.with_choice(choice.event_id, chosen_by: user.id) else fail error.conflict(
    "The claim has no choice between that event and another.",
    code: "not_a_choice",
  )

  tx.save(access.claims(user), before, Filed { id, filing })
  books.reassess(edit tx, policy, :event_chosen, id)
  claims.show_claim(user, edit tx, id)
}

// A verdict names the claims that it's about, so it can't clear a flag that its maker never saw.
data Verdict is Json { repeat_of: Int?, separate_from: List<Int> = [] }
  where (repeat_of is none) != separate_from.is_empty(), "needs either repeat_of or separate_from"

fn Verdict.others(self) -> List<Int> {
  if @repeat_of is some(original) { [original] } else { @separate_from }
}

fn review_repeat(user: User, edit tx: Tx, id: Int, verdict: Verdict) -> ClaimView {
  policy = locks.lock_policy_of_claim(edit tx, user, id)
  named = load_claims(edit tx, policy, verdict.others() + [id])
  later = named.get(id) else fail error.not_found()
  others = verdict.others()
    .filter_map(other => named.get(other))
    .filter(other => other.id < id and other.loss.property_id == later.loss.property_id)
  if others.size != verdict.others().size {
    fail error.bad_request(
      "That isn't an earlier claim for the same property.",
      code: "not_comparable",
    )
  }

  if verdict.repeat_of is some(original) and others.any(other => other.loss.is_withdrawn) {
    fail error.conflict("Claim {original} is withdrawn.", code: "original_withdrawn")
  }

  // A new field won't compile until it's listed here.
  Review { repeat_of, separate_from, in_place_of } = match verdict.repeat_of {
    some(original) => duplicates.as_repeat(later.review, original)
    none => duplicates.as_separate(later, others)
  }

  tx.must_change("""
    update {access.claims(user)}
    set repeat_of = {repeat_of}, separate_from = {separate_from}::int8[],
      in_place_of = {in_place_of}::int8[], reviewed_by = {user.id}
    where id = {id}
    """)
  books.reassess(edit tx, policy, :repeat_reviewed, id)
  claims.show_claim(user, edit tx, id)
}

// Returns those of the claims that are on the policy, by id.
fn load_claims(edit tx: Tx, policy: LockedPolicy, ids: [Int]) -> Map<Int, Claim> {
  user = policy.user
  found = tx.all<Claim>("""
    select claim.*, property.area
    from {access.claims(user)} join {access.properties(user)} on property.id = claim.property_id
    where claim.policy_id = {policy.id} and claim.id = any({ids})
    """)
  Map.of(found, report => (report.id, report))
}
