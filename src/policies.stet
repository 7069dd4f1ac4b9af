// The routes for policies and their properties.
import error
import format
import json { Json }
import sql { Row }
import unicode
import server/db { Page, Tx }
import server/http { Created }
import server/row
import server/row_ids { Id }
import server/verbs { Verbs }
import ./access { Manager, Policies, Properties, Role, User }
import ./balances
import ./books
import ./claim_file { Cents }
import ./deductible { Settlement }
import ./fields { Label, Name, Paging, StoredLabel, label_key, matches_older_label }
import ./footprint { Area }
import ./locks { LockedPolicy }

pub fn add_routes(edit router: http.Router<Text>) {
  router.change("POST /policies", add_policy)
  router.query("GET /policies", list_policies)
  router.query("GET /policies/:id", show_policy)
  router.change("PATCH /policies/:id", correct_policy)
  router.change("POST /policies/:id/properties", add_property)
  router.change("PATCH /policies/:id/properties/:property_id", correct_property)
}

const max_properties = 500

data Terms is Json, Row { number: Name, holder: Name, deductible_cents: Cents, adjuster_id: Int }

data Policy is Json, Row {
  id: Id<Policies>,
  number: Text,
  holder: Text,
  deductible_cents: Int,
  adjuster_id: Int,
}

fn add_policy(manager: Manager, edit tx: Tx, new: Terms) -> Created<Policy> {
  // Without this, the database's rules could keep the commit waiting for a large regrouping's.
  locks.hold_off_regroupings(edit tx)
  check_adjuster(edit tx, manager, new.adjuster_id)
  added = tx.execute_one<Policy>("""
    insert into {access.policies(manager.user)} (number, number_key, holder, deductible_cents, adjuster_id)
    values ({new.number}, {unicode.name_key(new.number)}, {new.holder}, {new.deductible_cents}, {new.adjuster_id})
    on conflict (number_key) do nothing returning *
    """)
  Created(added else fail number_taken())
}

// A new deductible applies to all of the policy's events, including past ones.
fn correct_policy(manager: Manager, edit tx: Tx, id: Int, patch: http.Patch<Terms>) -> Policy {
  policy = locks.lock_policy(edit tx, manager.user, id)
  policies = access.policies(manager.user)
  current = row.required(tx.one<Terms>("select * from {policies} where id = {policy.id}"))
  terms = patch.applied_to(current)
  check_adjuster(edit tx, manager, terms.adjuster_id)
  corrected = tx.execute_one<Policy>("""
    update {policies} set number = {terms.number}, number_key = {unicode.name_key(terms.number)},
      holder = {terms.holder}, deductible_cents = {terms.deductible_cents},
      adjuster_id = {terms.adjuster_id}
    where id = {policy.id} returning *
    """) catch error.Error { cause: :duplicate(_), .. } {
    fail number_taken()
  }

  books.reassess(edit tx, policy, :policy_corrected)
  row.required(corrected)
}

fn number_taken() -> error.Error {
  error.conflict("Another policy has that number.", code: "number_taken")
}

fn check_adjuster(edit tx: Tx, manager: Manager, id: Int) {
  role = tx.one<Role>("select role from {access.accounts(manager.user)} where id = {id}")
  error.check(role == :adjuster, "No adjuster has that id.", code: "unknown_adjuster")
}

data PolicyFilter is http.Query { number: Name?, adjuster_id: Int? }

fn list_policies(user: User, edit tx: Tx, filter: PolicyFilter, paging: Paging) -> Page<Policy> {
  var rows = access.policies(user)
  if filter.number is some(number) { rows = rows.where("number_key = {unicode.name_key(number)}") }
  if filter.adjuster_id is some(id) { rows = rows.where("adjuster_id = {id}") }
  tx.page<Policy>(rows, "id", paging.page())
}

data PolicyInFull is Json {
  policy: format.Flat<Policy>,
  properties: List<Property>,
  settlements: List<Settlement>,
  payable_cents: Int,
  paid_cents: Int,
  balance_cents: Int,
}

fn show_policy(user: User, edit tx: Tx, id: Int) -> PolicyInFull {
  policy = error.found(tx.find<Policy>(access.policies(user), id))
  properties =
    tx.all<Property>("select * from {access.properties(user)} where policy_id = {id} order by id")
  settlements = tx.all<Settlement>(
    "select * from {access.settlements(user)} where policy_id = {id} order by event_id"
  )
  totals = balances.of_policy(edit tx, user, id)
  PolicyInFull {
    policy: format.Flat(policy),
    properties,
    settlements,
    payable_cents: totals.payable_cents,
    paid_cents: totals.paid_cents,
    balance_cents: totals.balance_cents(),
  }
}

data NewPlace is Json { address: Label, area: Area }
data Property is Json, Row { id: Id<Properties>, policy_id: Int, address: Text, area: Text }

// One house can't be on a policy twice, or its repeated reports wouldn't be compared.
fn add_property(user: User, edit tx: Tx, id: Int, new: NewPlace) -> Created<Property> {
  policy = locks.lock_policy(edit tx, user, id)
  properties = access.properties(user)
  count =
    row.required(tx.one<Int>("select count(*) from {properties} where policy_id = {policy.id}"))
  if count >= max_properties {
    fail error.conflict(
      "A policy can have {max_properties} properties.",
      code: "too_many_properties",
    )
  }

  if matches_older_label(edit tx, new.address, addresses_of(policy)) { fail address_taken() }
  added = tx.execute_one<Property>("""
    insert into {properties.under_parent(policy.id)} (address, address_key, area)
    values ({new.address}, {label_key(new.address)}, {new.area})
    on conflict (policy_id, address_key) do nothing returning *
    """)
  Created(added else fail address_taken())
}

// An address that an older release stored may not be a Label, or may match another's.
data Place is Json, Row { address: Name, area: Area }

fn correct_property(
  user: User,
  edit tx: Tx,
  id: Int,
  property_id: Int,
  patch: http.Patch<Place>,
) -> Property {
  policy = locks.lock_policy(edit tx, user, id)
  properties = access.properties(user).under_parent(policy.id)
  current = error.found(tx.one<Place>("select * from {properties} where id = {property_id}"))
  place = patch.applied_to(current)
  var changes: sql.Assign<Properties> = "area = {place.area}"
  if place.address != current.address {
    address = error.check_field("address", Label.of(place.address), "must not be blank")
    others = addresses_of(policy, other_than: property_id)
    if matches_older_label(edit tx, address, others) { fail address_taken() }
    changes.add("address = {address}, address_key = {label_key(address)}")
  }

  corrected = tx.execute_one<Property>("""
    update {properties} set {changes} where id = {property_id} returning *
    """) catch error.Error { cause: :duplicate(_), .. } {
    fail address_taken()
  }

  books.reassess(edit tx, policy, :property_corrected)
  row.required(corrected)
}

fn addresses_of(policy: LockedPolicy, other_than: Int? = none) -> sql.Rows<StoredLabel> {
  """
    select address as label, address_key as stored_key
    from {access.properties(policy.user).under_parent(policy.id)}
    where id is distinct from {other_than}
    """
}

fn address_taken() -> error.Error {
  error.conflict("The policy has that address.", code: "address_taken")
}
