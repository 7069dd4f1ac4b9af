// The routes that change events. Each is a regrouping: in one transaction, it replaces some events
// with others, and reassesses every policy that has a claim in any of them.
import json { Json }
import sql { Row }
import server/db { Tx }
import server/http { Created }
import server/row
import server/verbs { Verbs }
import ./access { Manager }
import ./books
import ./events { Definition }
import ./fields { Name, Remark }
import ./footprint { Area, Day, Footprint }
import ./locks { LockedEvents }

pub fn add_routes(edit router: http.Router<Text>) {
  router.with(large_storm, group => { group.change_then("POST /events", define, created) })
}

const large_storm = http.Options { max_body: 4 << 20, time_limit: 10m, cpu: 5s }
const max_areas = 50_000

type Areas = List<Area> where 1 <= it.size <= max_areas

data NewEvent is Json { name: Name, areas: Areas, first_day: Day, last_day: Day }
  where first_day <= last_day, "can't end before it begins"

fn NewEvent.definition(self) -> Definition {
  areas = Set.of(@areas.map(area => Text(area)))
  Definition {
    name: @name,
    footprint: Footprint { areas, first_day: @first_day, last_day: @last_day },
  }
}

// A change gives its regrouping's id, and the reply is read once that's committed. So a retry gets
// the result too, however large it is.
type Done = http.Noted<db.NoNote, Int>

fn define(manager: Manager, edit tx: Tx, new: NewEvent) -> Done {
  locked = locks.lock_events(edit tx, manager)
  done(regroup(edit tx, locked, :define, "", [new.definition()]))
}

fn done(regrouping_id: Int) -> Done { http.Noted { note: (), reply: regrouping_id } }

type Kind = define
Kind is Json
Kind is Row

fn regroup(edit tx: Tx, locked: LockedEvents, kind: Kind, reason: Str, added: [Definition]) -> Int {
  manager = locked.manager
  id = row.required(tx.execute_one<Int>("""
    insert into {access.regroupings(manager)} (kind, reason, made_by)
    values ({kind}, {reason}, {manager.user.id}) returning id
    """))

  for new in added { events.add(edit tx, locked, new, id) }
  books.reassess_regrouped(edit tx, locked, id)
  id
}

data Made is Json { id: Int, new_events: List<events.Summary> }

fn created(manager: Manager, edit tx: Tx, id: Int) -> Created<Made>? {
  new_events = tx.all<events.Summary>(
    "select * from {access.events(manager.user)} where defined_in = {id} order by id"
  )
  Created(Made { id, new_events })
}
