// The tables, and the rules that the database keeps whichever route or program writes to it.
import server/db
import server/idempotency_sql

pub type Migrations {}

// At startup the server runs any of these that it hasn't run before. To change a table, add a step
// at the end, and never edit one that has run.
pub Migrations is db.Schema {
  steps = [
    // Another app has another id, so neither starts on the other's database.
    db.app_id("1e8002525e9062ec"),
    idempotency_sql.create_table,
    db.step(
      "create_account",
      """
        create table account (
          id bigserial primary key,
          name text not null,
          role text not null check (role in ('adjuster', 'manager', 'admin')),
          token_hash bytea unique);
        insert into account (name, role) values ('admin', 'admin')
        """,
    ),
    db.step(
      "create_policy",
      """
        create table policy (
          id bigserial primary key,
          number text not null,
          number_key text not null unique,
          holder text not null,
          deductible_cents bigint not null check (deductible_cents >= 0),
          adjuster_id bigint not null references account);
        create index policy_by_adjuster on policy (adjuster_id, id);
        create table property (
          id bigserial primary key,
          policy_id bigint not null references policy,
          address text not null,
          address_key text not null,
          area text not null,
          unique (policy_id, address_key),
          unique (policy_id, id));
        create index property_by_area on property (area)
        """,
    ),
    db.step(
      "create_claim",
      """
        create table claim (
          id bigserial primary key,
          policy_id bigint not null references policy,
          property_id bigint not null,
          loss_date date not null,
          damage text not null,
          amount_cents bigint not null check (amount_cents >= 0),
          description text not null,
          is_withdrawn boolean not null default false,
          recorded_by bigint not null references account,
          recorded_at timestamptz not null default now(),
          candidates bigint[] not null default array[]::bigint[],
          event_id bigint,
          chosen_by bigint references account,
          repeat_of bigint check (repeat_of < id),
          separate_from bigint[] not null default array[]::bigint[],
          possible_repeat_of bigint[] not null default array[]::bigint[],
          status text not null default 'unmatched',
          unique (policy_id, id),
          foreign key (policy_id, property_id) references property (policy_id, id),
          foreign key (policy_id, repeat_of) references claim (policy_id, id),
          constraint event_is_a_candidate check (event_id is null or event_id = any (candidates)),
          constraint a_person_chooses
            check (event_id is null or cardinality(candidates) = 1 or chosen_by is not null));
        create index claim_by_property on claim (property_id, loss_date);
        create index claim_by_event on claim (event_id, id);
        create index claim_by_status on claim (status, id)
        """,
    ),
  ]
}
