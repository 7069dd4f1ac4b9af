// The routes for a policy's money. Rows are only ever added.
import json { Json }
import sql { Row }
import server/db { Page, Tx }
import server/http
import server/verbs { Verbs }
import ./access { User }
import ./books { Cause }
import ./fields { Paging }

pub fn add_routes(edit router: http.Router<Text>) {
  router.query("GET /adjustments", list_adjustments)
}

data Adjustment is Json, Row {
  id: Int,
  policy_id: Int,
  cause: Cause,
  claim_id: Int?,
  regrouping_id: Int?,
  payable_before_cents: Int,
  payable_after_cents: Int,
  amount_cents: Int,
  made_by: Int,
  made_at: Moment,
}

data AdjustmentFilter is http.Query { policy_id: Int?, regrouping_id: Int? }

fn list_adjustments(
  user: User,
  edit tx: Tx,
  filter: AdjustmentFilter,
  paging: Paging,
) -> Page<Adjustment> {
  var rows = access.adjustments(user)
  if filter.policy_id is some(id) { rows = rows.where("policy_id = {id}") }
  if filter.regrouping_id is some(id) { rows = rows.where("regrouping_id = {id}") }
  tx.page<Adjustment>(rows, "id", paging.page())
}
