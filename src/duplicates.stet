// Repeated reports of the same damage.
import ./claim_file { Claim, Review }

// Whether `later` may report the same damage as `earlier`, and nobody has said that it doesn't.
// The date counts as well as the event, or two reports of one day's damage could be filed under
// different events and both be paid. So does each event that a waiting claim may yet be filed
// under.
pub spec fn may_repeat(later: Claim, earlier: Claim) -> Bool {
  earlier.id < later.id
    and not earlier.loss.is_withdrawn
    and earlier.loss.property_id == later.loss.property_id
    and earlier.loss.damage == later.loss.damage
    and (earlier.loss.loss_date == later.loss.loss_date
      or (later.filing.event_id is not none and earlier.filing.event_id == later.filing.event_id)
      or (earlier.filing.event_id is none
        and any id in earlier.filing.candidates { later.filing.event_id == id }))
    and not later.review.separate_from.has(earlier.id)
}

// Whether `original` no longer stands for the damage that `repeat` reports too.
spec fn is_out(original: Claim, repeat: Claim) -> Bool {
  original.loss.is_withdrawn
    or original.loss.amount_cents == 0
    or (original.filing.candidates.is_empty() and not repeat.filing.candidates.is_empty())
}

// Whether a person said that `later` repeats `earlier`, which is now out.
pub spec fn has_outlived(later: Claim, earlier: Claim) -> Bool {
  later.review.repeat_of == earlier.id and is_out(earlier, later)
}

// Whether `later` was freed to be paid in place of `earlier`, which is now back.
spec fn is_displaced(later: Claim, earlier: Claim) -> Bool {
  later.review.in_place_of.has(earlier.id) and not is_out(earlier, later)
}

// Each reason to flag `later` against `earlier`.
pub spec fn needs_verdict(later: Claim, earlier: Claim) -> Bool {
  may_repeat(later, earlier) or has_outlived(later, earlier) or is_displaced(later, earlier)
}

// Returns `later` with the flags that its policy's claims give it, and the status that follows.
pub fn flagged(later: Claim, claims: [Claim]) -> Claim {
  var report = Claim { ..later, possible_repeat_of: possible_originals(later, claims) }
  report.status = report.new_status(claims.any(other => is_out_original(later, other)))
  report
}

// Returns the ids of the claims that `later` is flagged against, in the order that they're given.
fn possible_originals(later: Claim, claims: [Claim]) -> List<Int> {
  claim every earlier in claims {
    if needs_verdict(later, earlier) { result.has(earlier.id) }
  }

  claim every id in result {
    any earlier in claims { earlier.id == id and needs_verdict(later, earlier) }
  }

  cleared = Set.of(later.review.separate_from)
  claims
    .filter(other => {
      is_out_original(later, other)
        or (later.review.in_place_of.has(other.id) and still_stands(other, later))
        or (other.id < later.id and looks_alike(later, other) and not cleared.has(other.id))
    })
    .map(earlier => earlier.id)
}

fn is_out_original(later: Claim, other: Claim) -> Bool {
  later.review.repeat_of == other.id and not still_stands(other, later)
}

fn still_stands(original: Claim, repeat: Claim) -> Bool {
  if original.loss.is_withdrawn or original.loss.amount_cents == 0 { return false }
  not original.filing.candidates.is_empty() or repeat.filing.candidates.is_empty()
}

fn looks_alike(later: Claim, earlier: Claim) -> Bool {
  if earlier.loss.is_withdrawn { return false }
  if earlier.loss.property_id != later.loss.property_id { return false }
  if earlier.loss.damage != later.loss.damage { return false }
  if earlier.loss.loss_date == later.loss.loss_date { return true }
  event_id = later.filing.event_id else return false
  match earlier.filing.event_id {
    some(other) => other == event_id
    none => earlier.filing.candidates.has(event_id)
  }
}

// Each verdict replaces whatever was said of that pair of claims before.
pub fn as_repeat(review: Review, original: Int) -> Review {
  claim result.repeat_of == original
  claim every id: Int {
    result.separate_from.has(id) == (review.separate_from.has(id) and id != original)
  }

  claim every id: Int {
    result.in_place_of.has(id) == (review.in_place_of.has(id) and id != original)
  }

  Review {
    repeat_of: original,
    separate_from: review.separate_from.filter(id => id != original),
    in_place_of: review.in_place_of.filter(id => id != original),
  }
}

pub fn as_separate(later: Claim, others: [Claim]) -> Review {
  spec review = later.review

  // It clears the claim of repeating just those that the person named.
  claim every id: Int {
    result.separate_from.has(id) == (review.separate_from.has(id) or is_among(others, id))
  }

  claim if review.repeat_of is some(original) and is_among(others, original) {
    result.repeat_of is none
  } else {
    result.repeat_of == review.repeat_of
  }

  // It takes the place of an original that's out, and keeps it until that's named while it's back.
  claim every id: Int {
    result.in_place_of.has(id)
      == if is_among(others, id) {
        (review.repeat_of == id or review.in_place_of.has(id))
          and any other in others { other.id == id and is_out(other, later) }
      } else {
        review.in_place_of.has(id)
      }
  }

  ids = others.map(other => other.id)
  var changed = copy later.review
  if changed.repeat_of is some(original) and ids.has(original) {
    changed.repeat_of = none
    changed.in_place_of.push_unique(original)
  }

  changed.in_place_of.retain(id => {
    not ids.has(id) or others.any(other => other.id == id and not still_stands(other, later))
  })

  for id in ids { changed.separate_from.push_unique(id) }
  changed
}

spec fn is_among(claims: [Claim], id: Int) -> Bool {
  any other in claims { other.id == id }
}
