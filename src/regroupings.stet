// The routes that change events. Each is a regrouping: in one transaction, it replaces some events
// with others, and reassesses every policy that has a claim in any of them.
import error
import format
import json { Json }
import sql { Row }
import time { Date }
import server/db { Tx }
import server/http { Created }
import server/row
import server/verbs { Verbs }
import ./access { Manager }
import ./books
import ./caps { Caps }
import ./choices { NamedChoices }
import ./events { Replacement, Definition }
import ./fields { Name, Remark }
import ./footprint { Area, Day, Footprint }
import ./locks { LockedEvents, SteadyEvents }
import ./results { Kind }

pub const options = http.Options { ..results.large_storm, max_body: 4 << 20 }

pub fn add_routes(edit router: http.Router<Text>) {
  router.with(options, group => {
    group.change_then("POST /events", define, reply)
    group.change_then("POST /events/merge", merge, reply)
    group.change_then("POST /events/:id/split", split, reply)
    group.change_then("POST /events/:id/redefine", redefine, reply)
    group.change_then("POST /events/:id/withdraw", withdraw, reply)
  })
}

// A handler gives only its regrouping's id, and the reply is read once that's committed. So a retry
// gets the result too, however large it is.
type Done = http.Noted<db.NoNote, Int>

fn reply(manager: Manager, edit tx: Tx, id: Int) -> Created<results.Result>? {
  Created(results.show_regrouping(manager, edit tx, id))
}

// What the body of any regrouping may add.
pub data Instructions is Json { choices: NamedChoices = [], at_most: Caps = Caps {} }

// A body's `plan` checks it against the events that it names, and stores nothing.
pub data Plan { kind: Kind, reason: Text = "", change: Replacement, instructions: Instructions }

spec fn is_added(new: Definition, regrouping_id: Int) -> Bool {
  any events.add(_, _, added, added_in) returned _ {
    identical(added, new) and added_in == regrouping_id
  }
}

fn regroup(edit tx: Tx, locked: LockedEvents, plan: Plan) -> Done {
  // It carries out the plan and nothing else, and only then reassesses.
  claim before events.retire(_, _, retired, _) { plan.change.retired.has(retired) }
  claim before events.add(_, _, added, _) {
    any new in plan.change.added { identical(new, added) }
  }

  claim before books.reassess_regrouped(_, _, regrouping_id, change, _) {
    identical(change, plan.change)
      and (every event_id in plan.change.retired {
        events.retire(_, _, event_id, regrouping_id) returned _
      })
      and every new in plan.change.added { is_added(new, regrouping_id) }
  }

  claim if succeeds {
    books.reassess_regrouped(_, _, result.reply, _, _) returned _
  }

  // The only choices that it makes are those of its body, in its manager's name.
  claim before books.reassess_regrouped(_, _, _, _, made) {
    any choices.resolve(named, _, chosen_by) returned resolved {
      identical(made, resolved)
        and named == plan.instructions.choices
        and chosen_by == locked.manager.user.id
    }
  }

  // It only succeeds, and so is only saved, if its result is within any limits that were set.
  claim if succeeds and plan.instructions.at_most != (Caps {}) {
    any results.stored_figures(_, _, asked) returned figures {
      asked == result.reply
        and caps.are_within(figures.claims, figures.totals, plan.instructions.at_most)
    }
  }

  claim before results.stored_figures(_, _, asked) {
    books.reassess_regrouped(_, _, asked, _, _) returned _
  }

  id = row.required(tx.execute_one<Int>("""
    insert into {access.regroupings(locked.manager)} (kind, reason, made_by)
    values ({plan.kind}, {plan.reason}, {locked.manager.user.id}) returning id
    """))

  // Retiring comes first, so that a new event can take an old one's name.
  for event_id in plan.change.retired { events.retire(edit tx, locked, event_id, id) }
  for new in plan.change.added { events.add(edit tx, locked, new, id) }
  user = locked.manager.user
  chosen = choices.resolve(plan.instructions.choices, events.current_names(edit tx, user), user.id)
  books.reassess_regrouped(edit tx, locked, id, plan.change, chosen)
  if plan.instructions.at_most != (Caps {}) {
    figures = results.stored_figures(edit tx, locked.manager, id)
    plan.instructions.at_most.enforce(figures.claims, figures.totals)
  }

  http.Noted { note: (), reply: id }
}

const max_areas = 50_000

pub type Areas = List<Area> where 1 <= it.size <= max_areas

pub data NewEvent is Json { name: Name, areas: Areas, first_day: Day, last_day: Day }
  where first_day <= last_day, "can't end before it begins"

fn NewEvent.definition(self) -> Definition {
  claim result.footprint.first_day == @first_day and result.footprint.last_day == @last_day
  claim every area in @areas { result.footprint.areas.has(area) }
  claim every kept in result.footprint.areas {
    any area in @areas { area == kept }
  }

  areas = Set.of(@areas.map(area => Text(area)))
  Definition {
    name: @name,
    footprint: Footprint { areas, first_day: @first_day, last_day: @last_day },
  }
}

pub data Addition is Json { event: format.Flat<NewEvent>, instructions: format.Flat<Instructions> }

fn define(manager: Manager, edit tx: Tx, wanted: Addition) -> Done {
  locked = locks.lock_events(edit tx, manager)
  regroup(edit tx, locked, wanted.plan())
}

pub fn Addition.plan(self) -> Plan {
  Plan {
    kind: :define,
    change: Replacement { added: [@event.value.definition()] },
    instructions: @instructions.value,
  }
}

pub type EventIds = List<Int>
  where 2 <= it.size <= 100 and Set.of(it).size == it.size, "must be 2 to 100 different ids"

pub data Merge is Json {
  event_ids: EventIds,
  name: Name,
  reason: Remark = "",
  instructions: format.Flat<Instructions>,
}

// Of the events that have been read, it has every area and no other, the first day and the last.
spec fn spans_those_read(merged: Footprint) -> Bool {
  (every events.current_footprint(_, _, _) returned original {
    merged.first_day <= original.first_day
      and original.last_day <= merged.last_day
      and every area in original.areas { merged.areas.has(area) }
  })
    and (any events.current_footprint(_, _, _) returned original {
      original.first_day == merged.first_day
    })
    and (any events.current_footprint(_, _, _) returned original {
      original.last_day == merged.last_day
    })
    and (every area in merged.areas {
      any events.current_footprint(_, _, _) returned original { original.areas.has(area) }
    })
}

fn merge(manager: Manager, edit tx: Tx, wanted: Merge) -> Done {
  // It retires the events that were named, and adds one that spans them all and nothing more.
  claim before regroup(_, _, plan) {
    plan.change.retired == wanted.event_ids
      and plan.change.added.size == 1
      and spans_those_read(plan.change.added[0].footprint)
  }

  claim before events.current_footprint(_, _, id) { wanted.event_ids.has(id) }
  claim before regroup(_, _, _) {
    every id in wanted.event_ids { events.current_footprint(_, _, id) returned _ }
  }

  claim if succeeds { regroup returned result }

  locked = locks.lock_events(edit tx, manager)
  plan = wanted.plan(edit tx, locked.steady())
  regroup(edit tx, locked, plan)
}

pub fn Merge.plan(self, edit tx: Tx, steady: SteadyEvents) -> Plan {
  var merged = events.current_footprint(edit tx, steady, @event_ids[0])
  for at, id in @event_ids[1..] {
    invariant spans_those_read(merged)
    invariant every done in @event_ids[..at + 1] { events.current_footprint(_, _, done) returned _ }

    merged = merged.merged_with(events.current_footprint(edit tx, steady, id))
    if merged.areas.size > max_areas {
      fail error.conflict("An event can have {max_areas} areas.", code: "too_many_areas")
    }
  }

  change = Replacement {
    retired: @event_ids,
    added: [Definition { name: @name, footprint: merged }],
  }

  Plan { kind: :merge, reason: @reason, change, instructions: @instructions.value }
}

pub type Parts = List<NewEvent> where 2 <= it.size <= 100

pub data Split is Json {
  parts: Parts,
  reason: Remark = "",
  instructions: format.Flat<Instructions>,
}

data Struck is Row { claim_id: Int, area: Text, loss_date: Date }

spec fn are_inside_event(parts: [NewEvent], id: Int) -> Bool {
  any events.current_footprint(_, _, asked) returned whole {
    asked == id and every piece in parts {
      whole.first_day <= piece.first_day
        and piece.last_day <= whole.last_day
        and every area in piece.areas { whole.areas.has(area) }
    }
  }
}

spec fn is_covered(loss: Struck, parts: [NewEvent]) -> Bool {
  any piece in parts {
    piece.first_day <= loss.loss_date <= piece.last_day
      and any area in piece.areas { area == loss.area }
  }
}

spec fn cover_its_claims(parts: [NewEvent], id: Int) -> Bool {
  any losses_filed_under(_, _, asked) returned losses {
    asked == id and every loss in losses { is_covered(loss, parts) }
  }
}

// Parts may overlap, and a claim that's in two of them then waits.
fn split(manager: Manager, edit tx: Tx, id: Int, wanted: Split) -> Done {
  // It only goes ahead if the parts are inside the event, and leave none of its claims out.
  claim before regroup(_, _, plan) {
    plan.change.retired == [id]
      and identical(plan.change.added, wanted.parts.map(new => new.definition()))
      and are_inside_event(wanted.parts, id)
      and cover_its_claims(wanted.parts, id)
  }

  // Such a split is never turned away before that, unless the line is full or the database fails.
  // `lock_events` claims that it only fails for those reasons.
  claim locks.lock_events called
  claim every locks.lock_events(_, _) failed problem { fails problem }
  claim after locks.lock_events(_, _) returned _ {
    events.current_footprint(_, _, id) called and Tx.find<events.Summary> called
  }

  claim not are_inside_event(wanted.parts, id) or losses_filed_under(_, _, id) called
  claim not cover_its_claims(wanted.parts, id) or regroup called
  claim if succeeds { regroup returned result }

  locked = locks.lock_events(edit tx, manager)
  plan = wanted.plan(edit tx, locked.steady(), id)
  regroup(edit tx, locked, plan)
}

pub fn Split.plan(self, edit tx: Tx, steady: SteadyEvents, id: Int) -> Plan {
  whole = events.current_footprint(edit tx, steady, id)
  parts = @parts.map(new => new.definition())
  if not parts.all(new => new.footprint.is_within(whole)) {
    fail error.conflict(
      "A part has an area or a day that the event doesn't.",
      code: "part_outside_event",
    )
  }

  // A slip in a part's dates mustn't quietly take a household's claim out of the storm.
  losses = losses_filed_under(edit tx, steady, id)
  for at, loss in losses {
    invariant every done in losses[..at] { is_covered(done, @parts) }

    if not parts.any(new => new.footprint.covers(loss.area, loss.loss_date)) {
      fail error.conflict("No part covers claim {loss.claim_id}.", code: "claim_left_out")
    }
  }

  change = Replacement { retired: [id], added: parts }
  Plan { kind: :split, reason: @reason, change, instructions: @instructions.value }
}

// A claim that's waiting, or is filed elsewhere, needs no part, since another event covers it.
fn losses_filed_under(edit tx: Tx, steady: SteadyEvents, event_id: Int) -> List<Struck> {
  user = steady.manager.user
  tx.all<Struck>("""
    select min(claim.id) as claim_id, property.area, claim.loss_date
    from {access.claims(user)} join {access.properties(user)} on property.id = claim.property_id
    where claim.event_id = {event_id} and not claim.is_withdrawn
    group by property.area, claim.loss_date order by claim_id
    """)
}

pub data Redefinition is Json {
  event: NewEvent,
  reason: Remark = "",
  instructions: format.Flat<Instructions>,
}

// For a storm that turns out to have been larger or smaller than was thought.
fn redefine(manager: Manager, edit tx: Tx, id: Int, wanted: Redefinition) -> Done {
  locked = locks.lock_events(edit tx, manager)
  plan = wanted.plan(edit tx, locked.steady(), id)
  regroup(edit tx, locked, plan)
}

pub fn Redefinition.plan(self, edit tx: Tx, steady: SteadyEvents, id: Int) -> Plan {
  _ = events.current_footprint(edit tx, steady, id)
  change = Replacement { retired: [id], added: [@event.definition()] }
  Plan { kind: :redefine, reason: @reason, change, instructions: @instructions.value }
}

pub data Withdrawal is Json { reason: Remark = "", instructions: format.Flat<Instructions> }

// For an event that was defined by mistake.
fn withdraw(manager: Manager, edit tx: Tx, id: Int, wanted: Withdrawal) -> Done {
  locked = locks.lock_events(edit tx, manager)
  plan = wanted.plan(edit tx, locked.steady(), id)
  regroup(edit tx, locked, plan)
}

pub fn Withdrawal.plan(self, edit tx: Tx, steady: SteadyEvents, id: Int) -> Plan {
  _ = events.current_footprint(edit tx, steady, id)
  Plan {
    kind: :withdraw,
    reason: @reason,
    change: Replacement { retired: [id] },
    instructions: @instructions.value,
  }
}
