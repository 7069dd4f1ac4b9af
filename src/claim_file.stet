// A claim: what was reported, and where it stands.
import json { Json }
import sql { Row }
import time { Date }
import ./filing { Filing }

// A billion dollars at most, so that a policy's totals stay exact in any reader of JSON.
pub type Cents = Int where 0 <= it <= 100_000_000_000

pub type Damage = roof | walls | windows | interior | contents | outbuildings | grounds | other
pub Damage is Json
pub Damage is Row

pub data Loss {
  property_id: Int,
  area: Text,
  loss_date: Date,
  damage: Damage,
  amount_cents: Cents,
  is_withdrawn: Bool = false,
}

pub Loss is Row

// What people have said of how a claim compares with earlier ones.
pub data Review {
  repeat_of: Int? = none,
  separate_from: List<Int> = [],
  in_place_of: List<Int> = [],  // The originals that it was only called separate from while out.
}

pub Review is Row

// Only a claim that's `counted` adds to what's payable. The other cases say why it doesn't.
pub type Status = withdrawn | repeat | unmatched | waiting | flagged | counted
pub Status is Json
pub Status is Row

// Its flags and its status are those of its last assessment, which are stored with it.
pub data Claim {
  id: Int,  // A later report has a higher id.
  loss: Loss,
  filing: Filing = Filing {},
  review: Review = Review {},
  possible_repeat_of: List<Int> = [],
  status: Status = :unmatched,
}

pub Claim is Row

// The status that an assessment gives the claim, once that has filed and flagged it.
pub fn Claim.new_status(self, is_original_out: Bool) -> Status {
  claim (result is :counted)
    == (@filing.event_id is not none
      and not @loss.is_withdrawn
      and (@review.repeat_of is none or is_original_out)
      and @possible_repeat_of.is_empty())

  if @loss.is_withdrawn { return :withdrawn }
  if @review.repeat_of is not none and not is_original_out { return :repeat }
  if @filing.event_id is none {
    return if @filing.candidates.is_empty() { :unmatched } else { :waiting }
  }

  if @possible_repeat_of.is_empty() { :counted } else { :flagged }
}
