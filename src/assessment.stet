// The whole calculation for one policy: file its claims, flag repeats, and apply the deductible.
// Every change to a policy goes through `assess`, so its claims are the service's main promises.
import ./claim_file { Cents, Claim }
import ./deductible { Settlement, is_settled }
import ./duplicates { is_out_by_rule, may_repeat, needs_verdict }
import ./filing { Choices, Event, Filing }

pub data Assessment { claims: List<Claim>, settlements: List<Settlement> }

spec fn fits(report: Claim, event: Event) -> Bool {
  event.footprint.areas.has(report.loss.area)
    and event.footprint.first_day <= report.loss.loss_date <= event.footprint.last_day
}

// Its candidates have just changed to those of one of the choices, and it's filed as that says.
spec fn follows_choice(before: Filing, after: Filing, choices: Choices) -> Bool {
  after.candidates != before.candidates
    and choices.get(after.candidates) is some(choice)
    and after.event_id == choice.event_id
    and after.chosen_by == choice.chosen_by
}

spec fn is_refiled(before: Claim, after: Claim, events: [Event], choices: Choices) -> Bool {
  // What people reported and said of it is kept.
  after.id == before.id
    and after.loss == before.loss
    and after.review == before.review
    // It's only filed under an event that fits.
    and (if after.filing.event_id is some(id) {
      any event in events { event.id == id and fits(before, event) }
    })
    // It records just the events that fit, since the next refiling judges a choice by those.
    and (every event in events {
      if fits(before, event) { after.filing.candidates.has(event.id) }
    })
    and after.filing.candidates.size == events.count(event => fits(before, event))
    // If just one fits, it's filed.
    and (if events.count(event => fits(before, event)) == 1 { after.filing.event_id is not none })
    // If several do, it waits, unless a person chose that event from among them all, now or before.
    and (if events.count(event => fits(before, event)) > 1 and after.filing.event_id is not none {
      follows_choice(before.filing, after.filing, choices)
        or (before.filing.chosen_by is not none
          and after.filing.chosen_by == before.filing.chosen_by
          and after.filing.event_id == before.filing.event_id
          and every event in events {
            if fits(before, event) { before.filing.candidates.has(event.id) }
          })
    })
    // It isn't left waiting if its candidates have just changed to those of a choice.
    and (if after.filing.candidates != before.filing.candidates
        and choices.has(after.filing.candidates) {
          after.filing.event_id is not none
        })
    // It stays where a person filed it, while that event fits and no new one does.
    and (if before.filing.chosen_by is not none
        and (any event in events { fits(before, event) and before.filing.event_id == event.id })
        and (every event in events {
          if fits(before, event) { before.filing.candidates.has(event.id) }
        }) {
          after.filing.event_id == before.filing.event_id
        })
}

// This is kept apart from the other ways of saying "out", which the top of duplicates.stet lists.
spec fn is_out_by_events(original: Claim, repeat: Claim, events: [Event]) -> Bool {
  original.loss.is_withdrawn
    or original.loss.amount_cents == 0
    or ((any event in events { fits(repeat, event) })
      and every event in events { not fits(original, event) })
}

// `events` has to have every current event that covers one of the claims, in order of id.
pub fn assess(
  policy_deductible: Cents,
  claims: [Claim],
  events: [Event],
  choices: Choices = Map(),
) -> Assessment {
  claim result.claims.size == claims.size
  claim every i in 0..claims.size { is_refiled(claims[i], result.claims[i], events, choices) }
  claim is_settled(result.settlements, policy_deductible, result.claims)

  // A claim counts just if it's filed, and isn't withdrawn, a confirmed repeat or flagged.
  claim every report in result.claims {
    (report.status is :counted)
      == (report.filing.event_id is not none
        and not report.loss.is_withdrawn
        and report.review.repeat_of is none
        and report.possible_repeat_of.is_empty())
  }

  // The same damage isn't counted twice.
  claim every later in result.claims, earlier in result.claims {
    if later.status is :counted { not may_repeat(earlier, later) }
  }

  // Nor does a report count while an earlier one of that damage may yet be filed under its event.
  claim every later in result.claims, earlier in result.claims {
    if later.status is :counted
        and earlier.id < later.id
        and earlier.loss.property_id == later.loss.property_id
        and earlier.loss.damage == later.loss.damage
        and not earlier.loss.is_withdrawn
        and earlier.filing.event_id is none
        and (any event in events { later.filing.event_id == event.id and fits(earlier, event) }) {
      later.review.separate_from.has(earlier.id)
    }
  }

  // A household isn't left unpaid, with nobody told, on account of a report that's out.
  claim every later in result.claims, original in result.claims {
    if later.review.repeat_of == original.id and is_out_by_events(original, later, events) {
      later.possible_repeat_of.has(original.id)
        and later.status is :flagged | :waiting | :unmatched | :withdrawn
    }
  }

  // A report that was paid in its original's place doesn't count beside it.
  claim every later in result.claims, original in result.claims {
    if later.review.in_place_of.has(original.id) and not is_out_by_events(original, later, events) {
      later.status is not :counted and later.possible_repeat_of.has(original.id)
    }
  }

  // No claim is held as a possible repeat without a reason.
  claim every later in result.claims {
    if later.status is :flagged {
      any earlier in result.claims { needs_verdict(earlier, later) }
    }
  }

  // A confirmed repeat never counts, and it's settled unless its original is out.
  claim every later in result.claims {
    if later.review.repeat_of is not none {
      later.status is not :counted
        and (later.status is :repeat or later.loss.is_withdrawn or any earlier in result.claims {
          later.review.repeat_of == earlier.id and is_out_by_rule(earlier, later)
        })
    }
  }

  // Nor is a filed claim left out for any other reason than a person's.
  claim every later in result.claims {
    later.status is :counted
      or later.filing.event_id is none
      or later.loss.is_withdrawn
      or later.review.repeat_of is not none
      or any earlier in result.claims { needs_verdict(earlier, later) }
  }

  filed = claims.map(report => refile(report, events, choices))
  flagged = filed.map(report => duplicates.flagged(report, filed))
  settlements = deductible.settle(policy_deductible, flagged)
  Assessment { claims: flagged, settlements }
}

fn refile(report: Claim, events: [Event], choices: Choices) -> Claim {
  claim is_refiled(report, result, events, choices)

  candidates = filing.events_covering(events, report.loss.area, report.loss.loss_date)
  Claim { ..report, filing: report.filing.refiled(candidates, choices) }
}
