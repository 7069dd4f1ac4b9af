// Who is calling, and which rows they may reach. A statement can only take a table from one of
// these functions, so a handler can't forget the rule.
import json { Json }
import keys
import sql { Row }
import server/auth
import server/http { SignedIn }
import server/row_ids
import server/tables
import server/verbs

// ## Callers

// In order of rank, since the library knows a role by its number.
pub type Role = adjuster | manager | admin
pub Role is Json
pub Role is Row

// Anyone who is signed in.
pub check User { pub readonly id: Int, role: Role }

pub User is verbs.Caller<Text> {
  checks = ["account"]
  never_refuses = true
  fn admit(take by: SignedIn<Text>, _given: (), edit _tx: verbs.NoDatabase) -> User { user_of(by) }
}

// A catastrophe manager, or the admin.
pub check Manager { pub readonly user: User }

pub Manager is verbs.Caller<Text> {
  checks = ["manager"]
  role = Int(Role.manager)
  never_refuses = true
  fn admit(take by: SignedIn<Text>, _given: (), edit _tx: verbs.NoDatabase) -> Manager {
    Manager { user: user_of(by) }
  }
}

pub type Admin = verbs.HasRole<Text, 2>

fn user_of(caller: SignedIn<Text>) -> User {
  claim caller.id.to_int() == result.id and Int(result.role) == caller.role

  User {
    id: caller.id.to_int() else panic("sign_in gives an account's id"),
    role: Role.all[caller.role],
  }
}

// The first migration adds this account.
pub const admin_id = 1

data TokenOwner is Row { id: Int, role: Role }

// The admin's token is a setting. Every other is stored, as its hash.
pub fn sign_in(request: http.SignInRequest, admin_token: keys.Key) -> auth.SignIn<Text> {
  proof = auth.verify_key("ADMIN_TOKEN", request.bearer(), admin_token) catch e {
    return auth.key_unavailable(e)
  }

  if proof is not none {
    return auth.by_proof_lookup(proof, _ => :found("{admin_id}", Int(Role.admin)))
  }

  auth.by_hash(request.bearer(), hash => {
    owner = Accounts.whole().find_by_token<TokenOwner>("token_hash", hash) else return :unknown
    :found("{owner.id}", Int(owner.role))
  })
}

// ## Tables

pub type Table<T> = sql.Writable<T, sql.Everyone>

pub type Accounts {}
Accounts is tables.Shared { name = "account" }

pub fn accounts(_: User) -> sql.Rows<Accounts> { Accounts.rows().read_only() }
pub fn accounts_to_manage(_: Admin) -> Table<Accounts> { Accounts.rows() }

pub type Policies {}
Policies is tables.Shared { name = "policy" }

// A change that replies with a row's text has to give that row's `Id`, which this line allows.
pub Policies is row_ids.Table {
  Key = Int
  fn column() -> row_ids.Column { Policies.whole().ids_in("id") }
}

fn is_adjusted_by(account_id: Int) -> sql.Where<Policies> { "adjuster_id = {account_id}" }

// An adjuster reaches the policies that they're responsible for, and a manager reaches them all.
pub fn policies(user: User) -> Table<Policies> {
  claim if user.role is :adjuster {
    any sql.Writable<Policies, sql.Everyone>.where(_, condition) returned narrowed {
      identical(result, narrowed) and identical(condition, is_adjusted_by(user.id))
    }
  }

  if user.role is :adjuster {
    Policies.rows().where(is_adjusted_by(user.id))
  } else {
    Policies.rows()
  }
}

pub type Properties {}

Properties is tables.OfParent {
  Parent = Policies
  name = "property"
  parent_column = "policy_id"
}

pub Properties is row_ids.Table {
  Key = Int
  fn column() -> row_ids.Column { Properties.whole(Policies.whole()).ids_in("id") }
}

pub fn properties(user: User) -> sql.Writable<Properties, sql.Children> {
  Properties.under(policies(user).as_parents()).writable()
}

pub type Claims {}

Claims is tables.OfParent {
  Parent = Policies
  name = "claim"
  parent_column = "policy_id"
  mentions = ["property_id", "repeat_of"]
}

pub Claims is row_ids.Table {
  Key = Int
  fn column() -> row_ids.Column { Claims.whole(Policies.whole()).ids_in("id") }
}

pub fn claims(user: User) -> sql.Writable<Claims, sql.Children> {
  Claims.under(policies(user).as_parents()).writable()
}

// Events say nothing about any household, so everyone may read them.
pub type Events {}

Events is tables.Shared {
  name = "event"
  fixed = ["first_day", "last_day"]
}

pub fn events(_: User) -> sql.Rows<Events> { Events.rows().read_only() }
pub fn events_to_manage(_: Manager) -> Table<Events> { Events.rows() }

pub type EventAreas {}
EventAreas is tables.Shared { name = "event_area" }

pub fn event_areas(_: User) -> sql.Rows<EventAreas> { EventAreas.rows().read_only() }
pub fn event_areas_to_manage(_: Manager) -> Table<EventAreas> { EventAreas.rows() }

pub type Regroupings {}
Regroupings is tables.Shared { name = "regrouping" }

pub fn regroupings(_: Manager) -> Table<Regroupings> { Regroupings.rows() }

pub type Settlements {}

Settlements is tables.OfParent {
  Parent = Policies
  name = "settlement"
  parent_column = "policy_id"
}

pub fn settlements(user: User) -> sql.Rows<Settlements> {
  Settlements.under(policies(user).as_parents()).readable()
}

pub type Adjustments {}

Adjustments is tables.OfParent {
  Parent = Policies
  name = "adjustment"
  parent_column = "policy_id"
  mentions = ["claim_id"]
}

pub fn adjustments(user: User) -> sql.Rows<Adjustments> {
  Adjustments.under(policies(user).as_parents()).readable()
}

pub type Payments {}

Payments is tables.OfParent {
  Parent = Policies
  name = "payment"
  parent_column = "policy_id"
}

pub Payments is row_ids.Table {
  Key = Int
  fn column() -> row_ids.Column { Payments.whole(Policies.whole()).ids_in("id") }
}

pub fn payments(user: User) -> sql.Writable<Payments, sql.Children> {
  Payments.under(policies(user).as_parents()).writable()
}

pub type Corrections {}

Corrections is tables.OfParent {
  Parent = Policies
  name = "correction"
  parent_column = "policy_id"
  mentions = ["payment_id"]
}

pub Corrections is row_ids.Table {
  Key = Int
  fn column() -> row_ids.Column { Corrections.whole(Policies.whole()).ids_in("id") }
}

pub fn corrections(user: User) -> sql.Writable<Corrections, sql.Children> {
  Corrections.under(policies(user).as_parents()).writable()
}

pub type Refilings {}

Refilings is tables.OfParent {
  Parent = Policies
  name = "refiling"
  parent_column = "policy_id"
  mentions = ["claim_id"]
}

pub fn refilings(user: User) -> sql.Rows<Refilings> {
  Refilings.under(policies(user).as_parents()).readable()
}

// ## The books
// A regrouping writes to thousands of policies in each statement. package.stet lets only books.stet
// call these, and that only writes to policies that are locked.

pub fn all_settlements() -> Table<Settlements> { Settlements.whole(Policies.whole()).shared() }
pub fn all_adjustments() -> Table<Adjustments> { Adjustments.whole(Policies.whole()).shared() }
pub fn all_refilings() -> Table<Refilings> { Refilings.whole(Policies.whole()).shared() }
