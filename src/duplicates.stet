// Repeated reports of the same damage. A function that compares two claims takes the earlier first.
//
// An original is "out" while it's withdrawn, or its amount is 0, or no event covers it though one
// covers its repeat. That's written several times on purpose, so that one slip can't change both
// the code and what checks it. Don't have any of these call another:
// - `is_out` is the code.
// - `is_out_by_rule` is what the code is proved against.
// - `is_out_by_events` in assessment.stet goes by the events themselves, and not by the candidates
//   that the code found.
// - database.stet and model.tests each have an `is_out` of their own.
import ./claim_file { Claim, Review }

// ## The rules, which only proofs use

// Whether `later` may report the same damage as `earlier`, and nobody has said that it doesn't.
// The date counts as well as the event, or two reports of one day's damage could be filed under
// different events and both be paid. So does each event that a waiting claim may yet be filed
// under.
pub spec fn may_repeat(earlier: Claim, later: Claim) -> Bool {
  earlier.id < later.id
    and not earlier.loss.is_withdrawn
    and earlier.loss.property_id == later.loss.property_id
    and earlier.loss.damage == later.loss.damage
    and (earlier.loss.loss_date == later.loss.loss_date
      or (later.filing.event_id is not none and earlier.filing.event_id == later.filing.event_id)
      or (earlier.filing.event_id is none
        and any id in earlier.filing.candidates { later.filing.event_id == id }))
    and not later.review.separate_from.has(earlier.id)
}

pub spec fn is_out_by_rule(original: Claim, repeat: Claim) -> Bool {
  original.loss.is_withdrawn
    or original.loss.amount_cents == 0
    or (original.filing.candidates.is_empty() and not repeat.filing.candidates.is_empty())
}

// Each reason to flag `later` against `earlier`: they look alike, it's a confirmed repeat of one
// that's out, or it took the place of one that's back.
pub spec fn needs_verdict(earlier: Claim, later: Claim) -> Bool {
  may_repeat(earlier, later)
    or (later.review.repeat_of == earlier.id and is_out_by_rule(earlier, later))
    or (later.review.in_place_of.has(earlier.id) and not is_out_by_rule(earlier, later))
}

spec fn is_among(claims: [Claim], id: Int) -> Bool {
  any other in claims { other.id == id }
}

// ## Flags

// Returns `later` with the flags that its policy's claims give it, and the status that follows.
pub fn flagged(later: Claim, claims: [Claim]) -> Claim {
  var report = Claim { ..later, possible_repeat_of: possible_originals(later, claims) }
  is_original_out = claims.any(other => later.review.repeat_of == other.id and is_out(other, later))
  report.status = report.new_status(is_original_out)
  report
}

// Returns the ids of the claims that `later` is flagged against, in the order that they're given.
fn possible_originals(later: Claim, claims: [Claim]) -> List<Int> {
  claim every earlier in claims {
    if needs_verdict(earlier, later) { result.has(earlier.id) }
  }

  claim every id in result {
    any earlier in claims { earlier.id == id and needs_verdict(earlier, later) }
  }

  cleared = Set.of(later.review.separate_from)
  claims
    .filter(other => {
      (later.review.repeat_of == other.id and is_out(other, later))
        or (later.review.in_place_of.has(other.id) and not is_out(other, later))
        or (other.id < later.id and looks_alike(other, later) and not cleared.has(other.id))
    })
    .map(earlier => earlier.id)
}

fn is_out(original: Claim, repeat: Claim) -> Bool {
  if original.loss.is_withdrawn or original.loss.amount_cents == 0 { return true }
  original.filing.candidates.is_empty() and not repeat.filing.candidates.is_empty()
}

fn looks_alike(earlier: Claim, later: Claim) -> Bool {
  if earlier.loss.is_withdrawn { return false }
  if earlier.loss.property_id != later.loss.property_id { return false }
  if earlier.loss.damage != later.loss.damage { return false }
  if earlier.loss.loss_date == later.loss.loss_date { return true }
  event_id = later.filing.event_id else return false
  match earlier.filing.event_id {
    some(other) => other == event_id
    none => earlier.filing.candidates.has(event_id)
  }
}

// ## Verdicts
// Each replaces whatever was said of that pair of claims before.

pub fn as_repeat(review: Review, original: Int) -> Review {
  claim result.repeat_of == original
  claim every id: Int {
    result.separate_from.has(id) == (review.separate_from.has(id) and id != original)
  }

  claim every id: Int {
    result.in_place_of.has(id) == (review.in_place_of.has(id) and id != original)
  }

  Review {
    repeat_of: original,
    separate_from: review.separate_from.filter(id => id != original),
    in_place_of: review.in_place_of.filter(id => id != original),
  }
}

pub fn as_separate(later: Claim, others: [Claim]) -> Review {
  spec review = later.review

  // It clears the claim of repeating just those that the person named.
  claim every id: Int {
    result.separate_from.has(id) == (review.separate_from.has(id) or is_among(others, id))
  }

  claim if review.repeat_of is some(original) and is_among(others, original) {
    result.repeat_of is none
  } else {
    result.repeat_of == review.repeat_of
  }

  // It takes the place of an original that's out, and keeps it until that's named while it's back.
  claim every id: Int {
    result.in_place_of.has(id)
      == if is_among(others, id) {
        (review.repeat_of == id or review.in_place_of.has(id))
          and any other in others { other.id == id and is_out_by_rule(other, later) }
      } else {
        review.in_place_of.has(id)
      }
  }

  ids = others.map(other => other.id)
  var changed = copy later.review
  if changed.repeat_of is some(original) and ids.has(original) {
    changed.repeat_of = none
    changed.in_place_of.push_unique(original)
  }

  changed.in_place_of.retain(id => {
    not ids.has(id) or others.any(other => other.id == id and is_out(other, later))
  })

  for id in ids { changed.separate_from.push_unique(id) }
  changed
}
