// The tables, and the rules that the database keeps whichever route or program writes to it.
//
// The steps below are a history, and some replace parts of others. This is what's in force today,
// with the step that has its present text. If you replace something, change it here, and add a
// comment that begins "Replaced" to its old step.
//
// Tables and their constraints
//   account                  create_account, token_is_not_a_key, admin_token_is_a_setting
//   policy, property         create_policy
//   claim                    create_claim, add_claim_reviewed_by, add_claim_in_place_of
//   regrouping, event,       create_event, which also has a claim's key to its event, and
//     event_area               index_event_by_days
//   refiling                 create_refiling
//   settlement, adjustment   create_settlement_and_adjustment, and create_payment for paid_cents
//   payment                  create_payment, index_payment_by_policy
//   correction               create_correction
//
// Rules that are each one step, of the same name
//   settlements              deductible_is_exact, losses_add_up
//   adjustments              adjustments_add_up, adjustment_is_final, adjustment_is_kept
//   payments                 payment_is_still_owed, payment_is_final, payment_is_kept
//   corrections              correction_follows_on, correction_is_owed, correction_is_final,
//                              correction_is_kept
//   events                   event_days_are_final, event_area_is_final, event_area_is_kept
//
// No claim is misfiled
//   triggers                 claim_is_filed, property_is_refiled, event_is_refiled,
//                              check_added_area_as_an_event for area_is_refiled
//   check_filing()           look_up_one_table_at_a_time. Those four triggers call it.
//   misfiled_claim and       look_up_one_table_at_a_time. These views state the rule.
//     misfiled_area
//   lock_moved_property()    property_moves_alone, with its trigger
//
// No claim is a settled repeat of one that's out
//   check_original() and     original_is_not_out, with the trigger original_stands
//     is_out()
//
// The search for a regrouping's policies
//   policies_struck()        look_up_one_table_at_a_time
import server/db
import server/db_rules
import server/idempotency_sql

pub type Migrations {}

// At startup the server runs any of these that it hasn't run before. Never edit a step that has
// run. Each list ends where a release did, and upgrades.tests starts from those places, so give a
// new release's steps a list of their own.
pub Migrations is db.Schema {
  steps = first_steps + withdrawn_original_steps + correction_steps + lookup_and_original_steps
}

pub const first_steps: List<db.Step> = [
  // Another app has another id, so neither starts on the other's database.
  db.app_id("1e8002525e9062ec"),
  idempotency_sql.create_table,
  // Replaced in part: `token_is_not_a_key` has the unique index on tokens.
  db.step(
    "create_account",
    """
      create table account (
        id bigserial primary key,
        name text not null,
        role text not null check (role in ('adjuster', 'manager', 'admin')),
        token_hash bytea unique);
      insert into account (name, role) values ('admin', 'admin')
      """,
  ),
  db.step(
    "create_policy",
    """
      create table policy (
        id bigserial primary key,
        number text not null,
        number_key text not null unique,
        holder text not null,
        deductible_cents bigint not null check (deductible_cents >= 0),
        adjuster_id bigint not null references account);
      create index policy_by_adjuster on policy (adjuster_id, id);
      create table property (
        id bigserial primary key,
        policy_id bigint not null references policy,
        address text not null,
        address_key text not null,
        area text not null,
        unique (policy_id, address_key),
        unique (policy_id, id));
      create index property_by_area on property (area)
      """,
  ),
  db.step(
    "create_claim",
    """
      create table claim (
        id bigserial primary key,
        policy_id bigint not null references policy,
        property_id bigint not null,
        loss_date date not null,
        damage text not null,
        amount_cents bigint not null check (amount_cents >= 0),
        description text not null,
        is_withdrawn boolean not null default false,
        recorded_by bigint not null references account,
        recorded_at timestamptz not null default now(),
        candidates bigint[] not null default array[]::bigint[],
        event_id bigint,
        chosen_by bigint references account,
        repeat_of bigint check (repeat_of < id),
        separate_from bigint[] not null default array[]::bigint[],
        possible_repeat_of bigint[] not null default array[]::bigint[],
        status text not null default 'unmatched',
        unique (policy_id, id),
        foreign key (policy_id, property_id) references property (policy_id, id),
        foreign key (policy_id, repeat_of) references claim (policy_id, id),
        constraint event_is_a_candidate check (event_id is null or event_id = any (candidates)),
        constraint a_person_chooses
          check (event_id is null or cardinality(candidates) = 1 or chosen_by is not null));
      create index claim_by_property on claim (property_id, loss_date);
      create index claim_by_event on claim (event_id, id);
      create index claim_by_status on claim (status, id)
      """,
  ),
  // An event is never edited. A regrouping retires some events and defines others.
  db.step(
    "create_event",
    """
      create table regrouping (
        id bigserial primary key,
        kind text not null,
        reason text not null,
        made_by bigint not null references account,
        made_at timestamptz not null default now());
      create table event (
        id bigserial primary key,
        name text not null,
        name_key text not null,
        first_day date not null,
        last_day date not null check (first_day <= last_day),
        defined_in bigint not null references regrouping,
        retired_in bigint references regrouping);
      create unique index event_by_name on event (name_key) where retired_in is null;
      create index event_by_definition on event (defined_in);
      create index event_by_retirement on event (retired_in);
      create table event_area (
        event_id bigint not null references event,
        area text not null,
        primary key (event_id, area));
      create index event_by_area on event_area (area, event_id);
      alter table claim add foreign key (event_id) references event
      """,
  ),
  db.step(
    "create_settlement_and_adjustment",
    """
      create table settlement (
        policy_id bigint not null references policy,
        event_id bigint not null references event,
        loss_cents bigint not null,
        deductible_cents bigint not null,
        payable_cents bigint not null check (payable_cents = loss_cents - deductible_cents),
        constraint one_deductible_per_event primary key (policy_id, event_id));
      create table adjustment (
        id bigserial primary key,
        policy_id bigint not null references policy,
        cause text not null,
        claim_id bigint,
        regrouping_id bigint references regrouping,
        payable_before_cents bigint not null,
        payable_after_cents bigint not null,
        amount_cents bigint not null
          check (amount_cents = payable_after_cents - payable_before_cents and amount_cents <> 0),
        adjuster_id bigint not null references account,
        made_by bigint not null references account,
        made_at timestamptz not null default now(),
        foreign key (policy_id, claim_id) references claim (policy_id, id));
      create index adjustment_by_policy on adjustment (policy_id, id);
      create index adjustment_by_regrouping on adjustment (regrouping_id, id)
      """,
  ),
  db_rules.always(
    "deductible_is_exact",
    "settlement",
    """
      deductible_cents = least(loss_cents,
        (select policy.deductible_cents from policy where policy.id = settlement.policy_id))
      """,
  ),
  db_rules.always(
    "adjustments_add_up",
    "policy",
    """
      (select coalesce(sum(amount_cents), 0) from adjustment where policy_id = policy.id)
        = (select coalesce(sum(payable_cents), 0) from settlement where policy_id = policy.id)
      """,
  ),
  db_rules.on_update("adjustment_is_final", "adjustment", "false"),
  db_rules.on_delete("adjustment_is_kept", "adjustment", "false"),
  db.step("add_claim_reviewed_by", "alter table claim add reviewed_by bigint references account"),
  // A payment belongs to a policy and not to an event, so no regrouping has a reason to touch it.
  db.step(
    "create_payment",
    """
      create table payment (
        id bigserial primary key,
        policy_id bigint not null references policy,
        amount_cents bigint not null check (amount_cents > 0),
        reference text not null,
        reference_key text not null,
        recorded_by bigint not null references account,
        recorded_at timestamptz not null default now(),
        constraint paid_once unique (policy_id, reference_key));
      alter table adjustment add paid_cents bigint not null default 0
      """,
  ),
  db_rules.on_update("payment_is_final", "payment", "false"),
  db_rules.on_delete("payment_is_kept", "payment", "false"),
  // Replaced by `payment_is_still_owed`, and dropped.
  db_rules.on_insert(
    "payment_is_owed",
    "payment",
    """
      (select sum(amount_cents) from payment where policy_id = new.policy_id)
        <= (select coalesce(sum(payable_cents), 0) from settlement where policy_id = new.policy_id)
      """,
  ),
  db.step(
    "create_refiling",
    """
      create table refiling (
        regrouping_id bigint not null references regrouping,
        claim_id bigint not null,
        policy_id bigint not null references policy,
        event_before bigint,
        event_after bigint,
        status_before text not null,
        status_after text not null,
        possible_repeat_of bigint[] not null,
        primary key (regrouping_id, claim_id),
        foreign key (policy_id, claim_id) references claim (policy_id, id))
      """,
  ),
  // A policy has a settlement for just the events that it has counted claims in, and each one's
  // loss is their sum. The status is tested in `having`, since in `where` it could lead Postgres
  // to read every counted claim for each policy.
  db_rules.always(
    "losses_add_up",
    "policy",
    """
      array(select array[event_id, loss_cents] from settlement
          where policy_id = policy.id order by event_id)
        = array(
          select array[event_id, (sum(amount_cents) filter (where status = 'counted'))::bigint]
          from claim where policy_id = policy.id
          group by event_id having bool_or(status = 'counted') order by event_id)
      """,
  ),
  // Replaced by `look_up_one_table_at_a_time`, which defines both the view and the function again.
  db.step(
    "create_misfiled_claim",
    """
      create view misfiled_claim as select id, property_id from claim
      where candidates <> array(
          select event.id from property
            join event_area on event_area.area = property.area
            join event on event.id = event_area.event_id
          where property.id = claim.property_id and event.retired_in is null
            and claim.loss_date between event.first_day and event.last_day
          order by event.id)
        or (cardinality(candidates) = 1 and event_id is null)
        or (status = 'counted') <> (event_id is not null and not is_withdrawn
          and repeat_of is null and cardinality(possible_repeat_of) = 0);

      create function check_filing() returns trigger language plpgsql as $$
      declare
        events_lock constant bigint := x'53746F726D'::bigint;
        is_broken boolean;
      begin
        if tg_table_name = 'event' then
          perform pg_advisory_xact_lock(events_lock);
          is_broken := exists (
            select 1 from event
              join event_area on event_area.event_id = event.id
              join property on property.area = event_area.area
              join claim on claim.property_id = property.id
            where event.id = new.id and claim.loss_date between event.first_day and event.last_day
              and (event.id = any (claim.candidates)) <> (event.retired_in is null));
        elsif tg_table_name = 'property' then
          perform pg_advisory_xact_lock_shared(events_lock);
          is_broken := exists (select 1 from misfiled_claim where property_id = new.id);
        else
          perform pg_advisory_xact_lock_shared(events_lock);
          is_broken := exists (select 1 from misfiled_claim where id = new.id);
        end if;

        if is_broken then
          raise using errcode = '23R01', constraint = tg_name, message = 'a claim is misfiled';
        end if;

        return null;
      end $$
      """,
  ),
  db.step(
    "claim_is_filed",
    """
      create constraint trigger claim_is_filed after insert or update on claim
        initially deferred for each row execute function check_filing()
      """,
  ),
  db.step(
    "property_is_refiled",
    """
      create constraint trigger property_is_refiled after update of area on property
        initially deferred for each row execute function check_filing()
      """,
  ),
  db.step(
    "event_is_refiled",
    """
      create constraint trigger event_is_refiled after insert or update on event
        initially deferred for each row execute function check_filing()
      """,
  ),
  // `event_is_refiled` only looks within an event, so one must never shrink.
  db_rules.on_update(
    "event_days_are_final",
    "event",
    "new.first_day = old.first_day and new.last_day = old.last_day",
  ),
  db_rules.on_update("event_area_is_final", "event_area", "false"),
  db_rules.on_delete("event_area_is_kept", "event_area", "false"),
  db.step(
    "check_stored_filings",
    """
      do $$ begin
        if exists (select 1 from misfiled_claim) then
          raise 'some claims are misfiled, and the view misfiled_claim lists them';
        end if;
      end $$
      """,
  ),
  // Postgres takes a column with a plain unique index for a key, and an update of a key waits for
  // each transaction that refers to the row, such as a regrouping. A partial index isn't a key.
  db.step(
    "token_is_not_a_key",
    """
      alter table account drop constraint account_token_hash_key;
      create unique index account_token_hash_key on account (token_hash) where token_hash is not null
      """,
  ),
  // The first account's token is ADMIN_TOKEN. A stored one would outlast a change of that.
  db.step(
    "admin_token_is_a_setting",
    """
      update account set token_hash = null where id = 1;
      alter table account add constraint admin_token_is_a_setting check (id <> 1 or token_hash is null)
      """,
  ),
  // Replaced by `check_added_area_as_an_event`, which drops the function and makes the trigger
  // again.
  db.step(
    "area_is_refiled",
    """
      create function check_added_area() returns trigger language plpgsql as $$
      begin
        perform pg_advisory_xact_lock(x'53746F726D'::bigint);
        if exists (
          select 1 from event, property join claim on claim.property_id = property.id
          where event.id = new.event_id and event.retired_in is null and property.area = new.area
            and claim.loss_date between event.first_day and event.last_day
            and event.id <> all (claim.candidates))
        then
          raise using errcode = '23R01', constraint = tg_name, message = 'a claim is misfiled';
        end if;

        return null;
      end $$;

      create constraint trigger area_is_refiled after insert on event_area
        initially deferred for each row execute function check_added_area()
      """,
  ),
  // Writers of claims and of properties share the lock on events, so neither's check would see
  // the other. The first lock here makes them take turns over a new claim, and the second over
  // the rest.
  db.step(
    "property_moves_alone",
    """
      create function lock_moved_property() returns trigger language plpgsql as $$
      begin
        perform 1 from property where id = new.id for update;
        perform 1 from claim where property_id = new.id for share;
        return null;
      end $$;

      create trigger property_moves_alone after update of area on property
        for each row when (new.area <> old.area) execute function lock_moved_property()
      """,
  ),
  // A trigger keeps its plans, and a table that was tiny when those were made may grow within one
  // regrouping. JIT is off too, since a scan that can't be avoided would now look costly enough
  // for it.
  //
  // Replaced along with both functions, though the present checks keep these settings.
  db.step(
    "checks_use_indexes",
    """
      alter function check_filing set enable_seqscan = off set jit = off;
      alter function check_added_area set enable_seqscan = off set jit = off
      """,
  ),
]

pub const withdrawn_original_steps: List<db.Step> = [
  // Replaced by `original_is_not_out`, which defines both the function and the trigger again.
  db.step(
    "original_stands",
    """
      create function check_original() returns trigger language plpgsql
        set enable_seqscan = off set jit = off as $$
      begin
        perform 1 from claim where id = new.repeat_of for share;
        if (select bool_or(status = 'repeat'
              and (select is_withdrawn from claim where id = later.repeat_of))
            from claim later where policy_id = new.policy_id and new.id in (id, repeat_of))
        then
          raise using errcode = '23R01', constraint = tg_name,
            message = 'a claim repeats one that is withdrawn';
        end if;

        return null;
      end $$;

      create constraint trigger original_stands after insert or update on claim
        initially deferred for each row when (new.is_withdrawn or new.status = 'repeat')
        execute function check_original()
      """,
  ),
  // This takes the lock on events, since an older copy of the server may still be writing.
  db.step(
    "flag_repeats_of_withdrawn",
    """
      select pg_advisory_xact_lock(x'53746F726D'::bigint);
      update claim set
        possible_repeat_of =
          array(select distinct unnest(possible_repeat_of || repeat_of) order by 1),
        status = case
          when is_withdrawn then 'withdrawn'
          when event_id is not null then 'flagged'
          when cardinality(candidates) > 0 then 'waiting'
          else 'unmatched' end
      where repeat_of in (select id from claim where is_withdrawn)
      """,
  ),
]

pub const correction_steps: List<db.Step> = [
  db.step(
    "index_payment_by_policy",
    "create unique index concurrently if not exists payment_by_policy on payment (policy_id, id)",
  ),
  // An older build would ignore corrections, and store the wrong amounts paid in its results.
  db.step(
    "create_correction",
    """
      create table correction (
        id bigserial primary key,
        policy_id bigint not null references policy,
        payment_id bigint not null,
        before_cents bigint not null,
        amount_cents bigint not null check (amount_cents >= 0 and amount_cents <> before_cents),
        reason text not null check (reason <> ''),
        made_by bigint not null references account,
        made_at timestamptz not null default now(),
        foreign key (policy_id, payment_id) references payment (policy_id, id));
      create index correction_by_payment on correction (policy_id, payment_id, id)
      """,
  ).block_rollback(),
  db_rules.on_update("correction_is_final", "correction", "false"),
  db_rules.on_delete("correction_is_kept", "correction", "false"),
  // A new correction is its payment's latest, and begins where that stood. So the next two rules
  // can add up the differences to get what's been paid.
  db_rules.on_insert(
    "correction_follows_on",
    "correction",
    """
      new.id = (select max(id) from correction
          where policy_id = new.policy_id and payment_id = new.payment_id)
        and new.before_cents = coalesce(
          (select amount_cents from correction
            where policy_id = new.policy_id and payment_id = new.payment_id and id < new.id
            order by id desc limit 1),
          (select amount_cents from payment where policy_id = new.policy_id and id = new.payment_id))
      """,
  ),
  db_rules.on_insert(
    "correction_is_owed",
    "correction",
    """
      new.amount_cents < new.before_cents
        or (select sum(amount_cents) from payment where policy_id = new.policy_id)
          + (select sum(amount_cents - before_cents) from correction where policy_id = new.policy_id)
          <= (select coalesce(sum(payable_cents), 0) from settlement where policy_id = new.policy_id)
      """,
  ),
  // This takes over from `payment_is_owed`, which went by the amounts as first recorded. It only
  // holds when a payment is made, since a later regrouping may leave a policy overpaid.
  db_rules.on_insert(
    "payment_is_still_owed",
    "payment",
    """
      (select sum(amount_cents) from payment where policy_id = new.policy_id)
        + (select coalesce(sum(amount_cents - before_cents), 0) from correction
          where policy_id = new.policy_id)
        <= (select coalesce(sum(payable_cents), 0) from settlement where policy_id = new.policy_id)
      """,
  ),
  db_rules.drop("payment_is_owed"),
]

pub const lookup_and_original_steps: List<db.Step> = [
  db.step(
    "index_event_by_days",
    """
      create index concurrently if not exists event_by_days on event (last_day, first_day)
      where retired_in is null
      """,
  ),
  // The triggers that call `check_filing` keep both views empty at each commit, so a regrouping
  // can't miss a policy. With `event_is_a_candidate` and `losses_add_up`, no settlement names a
  // retired event either.
  //
  // As a step of db_rules, this made all writers of claims take turns, and a regrouping two or
  // three times as slow. The triggers take the lock on events from locks.stet in its place.
  // They fail with db_rules's error code, which is a 500, where a check's would be a 400.
  //
  // Postgres plans by its last statistics, and a storm may be unlike anything in those. If it may
  // choose how to join areas, properties and claims, it can read all of one for each of another.
  // So each lookup here reads one table, in an order that only the right index has, with sorting
  // off. They say `between` because `=` would let Postgres drop that order.
  db.step(
    "look_up_one_table_at_a_time",
    """
      create function policies_struck(struck_area text, days datemultirange)
        returns setof bigint language plpgsql stable rows 10
        set enable_seqscan = off set enable_sort = off set jit = off
        set plan_cache_mode = force_generic_plan as $$
      begin
        return query select policy_id
        from (select id from property
            where area between struck_area and struck_area order by area) property,
          lateral (select policy_id from claim
            where property_id between property.id and property.id and loss_date <@ days
            order by property_id) claim;
      end $$;

      create or replace view misfiled_claim as select id, property_id from claim
      where candidates <> (
          select array(
            select event_id from event_area
            where area between property.area and property.area
              and event_id = any (array(
                select id from event
                where retired_in is null and claim.loss_date between first_day and last_day
                order by last_day))
            order by area, event_id)
          from property where id = claim.property_id)
        or (cardinality(candidates) = 1 and event_id is null)
        or (status = 'counted') <> (event_id is not null and not is_withdrawn
          and repeat_of is null and cardinality(possible_repeat_of) = 0);

      create view misfiled_area as select event_id, area from event_area
      where (
        select exists (
          select 1
          from (select id from property
              where area between event_area.area and event_area.area order by area) property,
            lateral (select candidates from claim
              where property_id between property.id and property.id
                and loss_date between event.first_day and event.last_day order by property_id) claim
          where (event.id = any (claim.candidates)) <> (event.retired_in is null))
        from event where id = event_area.event_id);

      create or replace function check_filing() returns trigger language plpgsql
        set enable_seqscan = off set enable_sort = off set jit = off
        set plan_cache_mode = force_generic_plan as $$
      declare
        events_lock constant bigint := x'53746F726D'::bigint;
        is_broken boolean;
      begin
        if tg_table_name = 'event' then
          perform pg_advisory_xact_lock(events_lock);
          is_broken := exists (select 1 from misfiled_area where event_id = new.id);
        elsif tg_table_name = 'event_area' then
          perform pg_advisory_xact_lock(events_lock);
          is_broken :=
            exists (select 1 from misfiled_area where event_id = new.event_id and area = new.area);
        elsif tg_table_name = 'property' then
          perform pg_advisory_xact_lock_shared(events_lock);
          is_broken := exists (select 1 from misfiled_claim where property_id = new.id);
        else
          perform pg_advisory_xact_lock_shared(events_lock);
          is_broken := exists (select 1 from misfiled_claim where id = new.id);
        end if;

        if is_broken then
          raise using errcode = '23R01', constraint = tg_name, message = 'a claim is misfiled';
        end if;

        return null;
      end $$
      """,
  ),
  // An area may be added to an event without a write to the event's own row.
  db.step(
    "check_added_area_as_an_event",
    """
      drop trigger area_is_refiled on event_area;
      drop function check_added_area;
      create constraint trigger area_is_refiled after insert on event_area
        initially deferred for each row execute function check_filing()
      """,
  ),
  // No claim is a settled repeat of one that's out, as duplicates.stet defines that. The lock makes
  // a verdict and a change to its original take turns. The status isn't tested in `where`, for the
  // same reason as in `losses_add_up`.
  db.step(
    "original_is_not_out",
    """
      create function is_out(original claim, later claim) returns boolean language sql immutable
        return original.is_withdrawn or original.amount_cents = 0
          or (cardinality(original.candidates) = 0 and cardinality(later.candidates) > 0);

      create or replace function check_original() returns trigger language plpgsql
        set enable_seqscan = off set enable_sort = off set jit = off
        set plan_cache_mode = force_generic_plan as $$
      begin
        perform 1 from claim where id = new.repeat_of for share;
        if (select bool_or(status = 'repeat'
              and (select is_out(claim, later) from claim where id = later.repeat_of))
            from (select * from claim
              where policy_id between new.policy_id and new.policy_id and new.id in (id, repeat_of)
              order by policy_id) later)
        then
          raise using errcode = '23R01', constraint = tg_name,
            message = 'a claim repeats one that is out';
        end if;

        return null;
      end $$;

      drop trigger original_stands on claim;
      create constraint trigger original_stands after insert or update on claim
        initially deferred for each row
        when (new.is_withdrawn or new.amount_cents = 0 or cardinality(new.candidates) = 0
          or new.status = 'repeat')
        execute function check_original()
      """,
  ),
  db.step(
    "flag_repeats_of_out_originals",
    """
      select pg_advisory_xact_lock(x'53746F726D'::bigint);
      update claim later set
        possible_repeat_of =
          array(select distinct unnest(possible_repeat_of || repeat_of) order by 1),
        status = case
          when is_withdrawn then 'withdrawn'
          when event_id is not null then 'flagged'
          when cardinality(candidates) > 0 then 'waiting'
          else 'unmatched' end
      where exists (select 1 from claim where id = later.repeat_of and is_out(claim, later))
      """,
  ),
  // An older build would count such a claim beside its original.
  db.step(
    "add_claim_in_place_of",
    "alter table claim add in_place_of bigint[] not null default array[]::bigint[]",
  ).block_rollback(),
]
