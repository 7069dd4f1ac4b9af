// Finds the policies that a regrouping or its preview has to assess, and divides them into batches.
import sql { Row }
import time { Date }
import server/db { Tx }
import ./access { User }
import ./events { Replacement }

pub data Workload is Row { policy_id: Int, claims: Int }

// Returns each policy that has a claim within an event that the change retires or adds. The answer
// is the same before the change is stored as after.
pub fn affected_by(edit tx: Tx, user: User, change: Replacement) -> List<Workload> {
  var areas = List<Text>(), first_days = List<Date>(), last_days = List<Date>()
  for new in change.added {
    for area in new.footprint.areas {
      areas.push(area)
      first_days.push(new.footprint.first_day)
      last_days.push(new.footprint.last_day)
    }
  }

  tx.all<Workload>("""
    select policy_id, count(*) as claims from {access.claims(user)}
    where policy_id in (
      select policies_struck(area, range_agg(daterange(first_day, last_day, '[]'))) from (
          select event_area.area, event.first_day, event.last_day from {access.events(user)}
            join {access.event_areas(user)} on event_area.event_id = event.id
          where event.id = any({change.retired})
          union all
          select * from unnest({areas}::text[], {first_days}::date[], {last_days}::date[])) struck
      group by area)
    group by policy_id order by policy_id
    """)
}

// A large storm is assessed a few thousand claims at a time, to keep memory small.
const batch_claims = 2000

// Returns the policies' ids, in the order given.
pub fn in_batches(affected: [Workload]) -> List<List<Int>> {
  claim every workload in affected {
    any ids in result { ids.has(workload.policy_id) }
  }

  var batches = List<List<Int>>(), batch = List<Int>(), claims = 0
  for workload in affected {
    batch.push(workload.policy_id)
    claims += workload.claims
    if claims >= batch_claims {
      batches.push(replace(edit batch, []))
      claims = 0
    }
  }

  if not batch.is_empty() { batches.push(batch) }
  batches
}
