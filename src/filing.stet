// Which event a claim belongs to.
import sql { Row }
import time { Date }
import ./footprint { Footprint }

pub data Event { id: Int, footprint: Footprint }
pub Event is Row

pub data Filing {
  candidates: List<Int> = [],  // The events that cover the loss.
  event_id: Int? = none,
  chosen_by: Int? = none,  // The account that chose the event, if there was a choice to make.
}

pub Filing is Row

pub data Choice { event_id: Int, chosen_by: Int }

// What a manager chose along with a regrouping. Each key is the ids that a choice is between, from
// the lowest up.
pub type Choices = Map<List<Int>, Choice>

pub fn events_covering(events: [Event], area: Str, loss_date: Date) -> List<Int> {
  claim every event in events {
    result.has(event.id) or not event.footprint.covers(area, loss_date)
  }

  claim every id in result {
    any event in events { event.id == id and event.footprint.covers(area, loss_date) }
  }

  claim result.size == events.count(event => event.footprint.covers(area, loss_date))

  // A `filter` would copy each event, with all of its areas.
  events.filter_map(event => if event.footprint.covers(area, loss_date) {
    some(event.id)
  } else {
    none
  })
}

// Returns the filing for a claim that these events now cover.
pub fn Filing.with_candidates(self, candidates: [Int]) -> Filing {
  claim result.candidates == candidates
  claim if candidates.size == 1 { result.event_id == candidates[0] }
  claim if result.event_id is some(id) { candidates.has(id) }

  // The service never picks between events, and never credits a person with a choice among events
  // that they weren't shown.
  claim if candidates.size > 1 and result.event_id is not none {
    result.event_id == @event_id
      and result.chosen_by == @chosen_by
      and @chosen_by is not none
      and every id in candidates { @candidates.has(id) }
  }

  // A choice isn't lost while the same events cover the claim.
  claim if candidates == @candidates and candidates.size > 1 and @chosen_by is not none {
    if @event_id is some(id) and candidates.has(id) { result == self }
  }

  // Nor is it lost when other events go away, as when one is split and no part covers the claim.
  claim if @chosen_by is not none and @event_id is some(id) and candidates.has(id) {
    if (every other in candidates { @candidates.has(other) }) { result.event_id == id }
  }

  match candidates {
    [only] => Filing { candidates, event_id: only }
    _ if @choice_stands(candidates) => Filing { ..self, candidates }
    _ => Filing { candidates }
  }
}

// Every reassessment refiles a claim this way. Only a regrouping has any `choices`, and those
// settle a claim that's left with other candidates than it had, and with no event.
pub fn Filing.refiled(self, candidates: [Int], choices: Choices) -> Filing {
  filing = @with_candidates(candidates)
  if filing.event_id is not none or candidates == @candidates { return filing }
  choice = choices.get(candidates) else return filing
  filing.with_choice(choice.event_id, choice.chosen_by)
    else panic("a choice is one of the several events that it's between")
}

fn Filing.choice_stands(self, candidates: [Int]) -> Bool {
  chosen = @event_id else return false
  @chosen_by is not none and candidates.has(chosen) and candidates.all(id => @candidates.has(id))
}

// Returns none if there's nothing to choose, or the event doesn't cover the claim.
pub fn Filing.with_choice(self, event_id: Int, chosen_by: Int) -> Filing? {
  claim (result is not none) == (@candidates.size > 1 and @candidates.has(event_id))
  claim if result is some(chosen) {
    chosen == Filing { candidates: @candidates, event_id, chosen_by }
  }

  if @candidates.size < 2 or not @candidates.has(event_id) { return none }
  Filing { ..self, event_id, chosen_by }
}
