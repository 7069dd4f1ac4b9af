// The stored events, and the routes that read them. Only a regrouping changes them.
import error
import format
import json { Json }
import sql { Row }
import time { Date }
import unicode
import server/db { Page, Tx }
import server/http
import server/row
import server/verbs { Verbs }
import ./access { User }
import ./fields { Paging }
import ./filing { Event }
import ./footprint { Footprint }
import ./locks { LockedEvents, SteadyEvents }

pub fn add_routes(edit router: http.Router<Text>) {
  router.query("GET /events", list_events)
  router.query("GET /events/:id", show_event)
}

pub data Summary is Row {
  id: Int,
  name: Text,
  first_day: Date,
  last_day: Date,
  defined_in: Int,
  retired_in: Int?,
}

pub Summary is Json { writes_null = true }

data EventFilter is http.Query { with_retired: Bool = false }

fn list_events(user: User, edit tx: Tx, filter: EventFilter, paging: Paging) -> Page<Summary> {
  var rows = access.events(user)
  if not filter.with_retired { rows = rows.where("retired_in is null") }
  tx.page<Summary>(rows, "id", paging.page())
}

data EventInFull is Json { summary: format.Flat<Summary>, areas: List<Text> }

fn show_event(user: User, edit tx: Tx, id: Int) -> EventInFull {
  summary = error.found(tx.find<Summary>(access.events(user), id))
  areas =
    tx.all<Text>("select area from {access.event_areas(user)} where event_id = {id} order by area")
  EventInFull { summary: format.Flat(summary), areas }
}

// Returns the current events that struck any of these areas. Their other areas are left out.
pub fn current_in(edit tx: Tx, user: User, areas: Set<Text>) -> List<Event> {
  tx.all<Event>("""
    select event.id, event.first_day, event.last_day, array_agg(event_area.area) as areas
    from {access.events(user)} join {access.event_areas(user)} on event_area.event_id = event.id
    where event.retired_in is null and event_area.area = any({areas})
    group by event.id, event.first_day, event.last_day order by event.id
    """)
}

pub data Named { id: Int, name: Text, name_key: Text }
pub Named is Row

pub fn current_names(edit tx: Tx, user: User) -> List<Named> {
  tx.all<Named>(
    "select id, name, name_key from {access.events(user)} where retired_in is null order by id"
  )
}

pub data Definition { name: Text, footprint: Footprint }

// What a regrouping does to the events.
pub data Replacement { retired: List<Int> = [], added: List<Definition> = [] }

data EventArea is Row { event_id: Int, area: Text }

// The name has to be free, so that a request that's sent twice can't make twin events and leave all
// of their claims waiting.
pub fn add(edit tx: Tx, locked: LockedEvents, new: Definition, regrouping_id: Int) {
  event_id = tx.execute_one<Int>("""
    insert into {access.events_to_manage(locked.manager)} (name, name_key, first_day, last_day, defined_in)
    values ({new.name}, {unicode.name_key(new.name)}, {new.footprint.first_day},
      {new.footprint.last_day}, {regrouping_id})
    on conflict (name_key) where retired_in is null do nothing returning id
    """)
    else fail name_taken()

  areas = new.footprint.areas.map(area => EventArea { event_id, area })
  _ = tx.insert_all(access.event_areas_to_manage(locked.manager), areas)
}

fn name_taken() -> error.Error {
  error.conflict("A current event has that name.", code: "name_taken")
}

// Fails with 409 if the event has been retired, as when another manager regrouped it first.
pub fn current_footprint(edit tx: Tx, steady: SteadyEvents, id: Int) -> Footprint {
  EventInFull { summary, areas } = show_event(steady.manager.user, edit tx, id)
  event = summary.value
  if event.retired_in is some(regrouping_id) {
    fail error.conflict("Regrouping {regrouping_id} retired event {id}.", code: "event_retired")
  }

  Footprint { areas: Set.of(areas), first_day: event.first_day, last_day: event.last_day }
}

pub fn retire(edit tx: Tx, locked: LockedEvents, id: Int, regrouping_id: Int) {
  tx.must_change("""
    update {access.events_to_manage(locked.manager)} set retired_in = {regrouping_id}
    where id = {id} and retired_in is null
    """)
}

// The events as a replacement would leave them. The new ones have made-up ids, which come last and
// in order, as real ones would.
pub type Draft { retired: List<Int>, added: List<Event>, pub readonly names: List<Named> }

// It stores nothing, and refuses the names that `add` would.
pub fn draft(edit tx: Tx, steady: SteadyEvents, change: Replacement) -> Draft {
  user = steady.manager.user
  last_id = row.required(tx.one<Int>("select coalesce(max(id), 0) from {access.events(user)}"))
  var names = current_names(edit tx, user).filter(event => not change.retired.has(event.id))
  var added = List<Event>()
  for at, new in change.added {
    fields.check_storable(edit tx, new.name)
    named = Named { id: last_id + 1 + at, name: new.name, name_key: unicode.name_key(new.name) }
    if names.any(other => other.name_key == named.name_key) { fail name_taken() }
    added.push(Event { id: named.id, footprint: new.footprint })
    names.push(named)
  }

  Draft { retired: change.retired, added, names }
}

// What `current_in` would return.
pub fn Draft.current_in(self, edit tx: Tx, user: User, areas: Set<Text>) -> List<Event> {
  kept = current_in(edit tx, user, areas).filter(event => not @retired.has(event.id))
  kept + @added.filter_map(event => {
    Footprint { first_day, last_day, .. } = event.footprint
    struck = areas.intersection(event.footprint.areas)
    if struck.is_empty() { return none }
    some(Event { id: event.id, footprint: Footprint { areas: struck, first_day, last_day } })
  })
}
