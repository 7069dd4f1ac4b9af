// An insurer's catastrophe service, which merges and divides storm events, refiles their claims and
// reapplies each household's deductible. Any number of copies can share the database.
//
// What must never happen, and what stops it. NOTES.md has the same rules in a user's words.
//
// Filing and deductibles
// - A household bears two deductibles in one event, or a claim is filed under an event that doesn't
//   fit or that nobody chose. `assessment.assess` is proved not to do those, and books.stet stores
//   its answer after every change. The database refuses a commit that leaves a claim's events or a
//   settlement's loss out of step, as a missed policy would.
//
// Repeated reports
// - The same damage counts twice. `assessment.assess` is proved to hold the later report.
// - A claim stays a settled repeat of one that's out, so that neither is paid and nobody is told.
//   `assessment.assess` is proved to flag it, and the database refuses such a commit.
// - A claim that was paid in its original's place counts beside it, with no new verdict. A verdict
//   is proved to note that in `in_place_of`, and `assessment.assess` to flag the claim.
//
// Money
// - A payment is rewritten, recorded twice or larger than what's owed, or a payable amount changes
//   with no adjustment. The constraints and rules in database.stet refuse those. References are
//   compared by `fields.label_key`, and fields.tests tries the ways to type one.
// - A correction raises a payment by more than is owed, or is changed or lost. The rules in
//   database.stet refuse those, and one that doesn't begin where its payment stood.
//   `ledger.check_correction` is proved to refuse the first too.
// - What a policy has been paid isn't the sum of its payments' net amounts. No total is stored, and
//   `balances.with_totals` adds up the same rows that payments are listed from.
//
// Regroupings and their previews
// - A regrouping is half done, or misses a claim that's recorded meanwhile. It's one transaction,
//   and books.stet can only be called with a lock from locks.stet.
// - A regrouping is saved though it exceeds its limits. `regroupings.regroup` is proved to fail
//   then, going by the rows that its result is read from.
// - A split leaves out a claim that's filed under its event. regroupings.stet is proved to refuse
//   that, for the claims that its query finds.
// - A valid split is turned away. Before its event is read, that's proved to happen only if the
//   line of regroupings in locks.stet is full, or the database fails.
// - A preview differs from its regrouping. They share a plan, batches.stet and reassessment.stet,
//   and the model's tests preview every regrouping first.
// - A preview saves something. It's a `query`, which can't write.
//
// Holding people up
// - A regrouping keeps people from reading, or a token from being revoked. locks.stet lets only a
//   few requests wait for one, and locks.tests tries each route during a merge.
// - A regrouping holds up writes for minutes because of a bad plan. The lookups in database.stet
//   leave Postgres no choice of joins, and test/histories.py counts what it reads.
// - A preview holds someone up. locks.stet lets only a few run, in places of their own.
//
// Requests
// - An adjuster reaches another's policy. A statement can only name a table through access.stet,
//   and the claims below say which rows that gives. privacy.tests looks for other leaks.
// - A write is made though its query string asked for something else, such as a preview.
//   `QueryFirst` refuses it before any route runs, and query_strings.tests tries each route.

import cores
import error
import keys
import settings
import sql
import system
import server/config
import server/db { Db }
import server/http
import server/tables
import ./access { Role }
import ./accounts
import ./books
import ./claims
import ./database
import ./decisions
import ./events
import ./ledger
import ./policies
import ./previews
import ./regroupings
import ./results

// Policies are only looked up for a caller who has signed in, with that caller's own id and role.
claim before access.policies(user) {
  any access.user_of(_) returned caller { caller == user }
}

// A policy's properties, claims and money are reached through those same policies.
claim before sql.Writable<access.Policies, sql.Everyone>.as_parents(rows) {
  any access.policies(_) returned own { identical(rows, own) }
}

// Nothing gets round `access.policies`. The others here give tables that hold no household's data.
claim never uses tables.Shared.rows except [
  access.policies,
  access.accounts,
  access.accounts_to_manage,
  access.events,
  access.events_to_manage,
  access.event_areas,
  access.event_areas_to_manage,
  access.regroupings,
]

// A whole table is only for finding a token, naming an id's column, and storing an assessment.
claim never uses tables.Shared.whole except [
  access.sign_in,
  access.Policies.column,
  access.Properties.column,
  access.Claims.column,
  access.Payments.column,
  access.Corrections.column,
  access.all_settlements,
  access.all_adjustments,
  access.all_refilings,
]

claim never uses access.all_settlements except [books.reassess_batch]
claim never uses access.all_adjustments except [books.reassess_batch]
claim never uses access.all_refilings except [books.reassess_batch]
claim never uses books.reassess_batch except [books.reassess, books.reassess_regrouped]

fn add_routes(edit router: http.Router<Text>) {
  accounts.add_routes(edit router)
  policies.add_routes(edit router)
  claims.add_routes(edit router)
  decisions.add_routes(edit router)
  events.add_routes(edit router)
  regroupings.add_routes(edit router)
  previews.add_routes(edit router)
  results.add_routes(edit router)
  ledger.add_routes(edit router)
  router.health("/healthz", () => true)
}

// No write reads its query string, so one that's sent with `?preview=true` would really be made.
data QueryFirst {}

QueryFirst is http.Order<Text> {
  fn answer(self, edit arrived: http.Arrived<Text>, steps: http.OrderSteps<Text>) -> http.Response {
    check_query(arrived.request())
    arrived.require_path()
    found = arrived.require_route()
    arrived.run(steps, found)
  }
}

fn check_query(request: http.Request) {
  (_, query) = request.target().cut('?')
  if request.method is "POST" | "PATCH" | "DELETE" and query is some(text) and not text.is_empty() {
    fail error.bad_request("Only a GET takes a query string.", code: "unexpected_query")
  }
}

// HOSTS lists the names that the server answers to, and DATABASE_URL names the database.
fn main() {
  system.private_file_modes()  // so that this machine's other users can't read what it saves
  host = settings.host("HOST") else "127.0.0.1"
  port = settings.port("PORT") else 8080
  admin_token = Keys.get("ADMIN_TOKEN") else fail config.invalid("ADMIN_TOKEN", "it isn't set")
  if not keys.has_min_size(admin_token, 16) {
    fail config.invalid("ADMIN_TOKEN", "it's under 16 bytes, so it could be guessed")
  }

  http_config = http.Config { max_body: 65_536, staff_role: Int(Role.manager) }

  // Check the settings first, since a migration can't be undone.
  http_config.validate(host)

  // Writes take turns by the locks in locks.stet. A serializable regrouping would conflict with
  // every claim that's recorded while it runs, and in a busy week might never finish.
  var opened = db.open_from_settings(db.all_read_committed())
  opened.migrate<database.Migrations>()

  // Up to four cores serve requests. They share what's created above, and the database's
  // connections.
  cores.each(config.core_count(port), _ => {
    with Db = opened {
      http.serve(
        host,
        port,
        http_config,
        request => access.sign_in(request, admin_token),
        http.json_errors,
        add_routes,
        order: QueryFirst {},
      )
    }
  })
}
