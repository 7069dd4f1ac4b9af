// The limits that a manager may set on a regrouping's result.
import error
import json { Json }
import ./results { ClaimCounts, Totals }

type Cap = Int where it >= 0, "must be 0 or more"

pub data Caps {
  waiting: Cap? = none,
  flagged: Cap? = none,
  increase_cents: Cap? = none,
  decrease_cents: Cap? = none,
  newly_overpaid_cents: Cap? = none,
}

// A null is refused, so that a figure that a client failed to fill in doesn't lift its limit.
pub Caps is Json { null_is_none = false }

spec fn is_under(figure: Int, cap: Cap?) -> Bool {
  if cap is some(most) { figure <= most } else { true }
}

pub spec fn are_within(claims: ClaimCounts, totals: Totals, caps: Caps) -> Bool {
  is_under(claims.waiting, caps.waiting)
    and is_under(claims.flagged, caps.flagged)
    and is_under(totals.increase_cents, caps.increase_cents)
    and is_under(totals.decrease_cents, caps.decrease_cents)
    and is_under(totals.newly_overpaid_cents, caps.newly_overpaid_cents)
}

// Fails with 409, naming the first limit that's exceeded.
pub fn Caps.enforce(self, claims: ClaimCounts, totals: Totals) {
  claim succeeds == are_within(claims, totals, self)
  claim if fails problem { problem.status == 409 and problem.code == "over_limit" }

  check_cap("waiting", claims.waiting, @waiting)
  check_cap("flagged", claims.flagged, @flagged)
  check_cap("increase_cents", totals.increase_cents, @increase_cents)
  check_cap("decrease_cents", totals.decrease_cents, @decrease_cents)
  check_cap("newly_overpaid_cents", totals.newly_overpaid_cents, @newly_overpaid_cents)
}

fn check_cap(name: Literal, figure: Int, cap: Cap?) {
  if cap is some(most) and figure > most {
    fail error.conflict("{name} would be {figure}, which is over its limit.", code: "over_limit")
  }
}
