// A parcel as the page shows it.
import fields
import time { Date }
import server/backend { User }
import ../share/rupees { Amounts }
import ./access
import ./account
import ./parcel { Parcel, Part, Settlement }
import ./state { State }

pub type Stage = overdue | out | bought | all_returned | late | voided

// The page passes this back in place of a number, so that nobody acts on a parcel that has changed
// since they saw it.
pub data Version { number: Int, is_out: Bool, corrections: Int, parts: Int = 0 }

pub data ParcelRow {
  key number: Int,
  version: Version,
  jeweler_id: Text,
  jeweler: Text,
  city: Text,
  phone: Text,
  rep: Text,
  stones: Text,
  value: Int,
  still_out: Int,
  lent_on: Date,
  due: Date,
  stage: Stage,
  // This counts up to the day it was settled, or else to today. It's negative before the due date.
  days_late: Int,
  settled_on: Date?,
  // These include its parts, and are none until it has a part or a settlement.
  bought: Int?,
  returned: Int?,
  may_settle: Bool,
  may_backdate: Bool,
  may_void: Bool,
  may_move_due: Bool,
  may_correct_amounts: Bool,
  may_reopen: Bool,
  may_correct_part: Bool,
  may_strike_out_part: Bool,
}

pub ParcelRow is fields.Fields

pub data PartRow { key number: Int, day: Date, amounts: Amounts, stones: Text }

pub fn PartRow.new(saved: Part) -> PartRow {
  Part { number, day, bought, returned, stones, .. } = saved
  PartRow { number, day, amounts: Amounts { bought, returned }, stones }
}

pub fn amounts_of(settlement: Settlement) -> Amounts {
  Amounts { bought: settlement.bought, returned: settlement.returned }
}

pub fn Version.new(saved: Parcel) -> Version {
  Version {
    number: saved.number,
    is_out: saved.status is :out,
    corrections: saved.corrections.size,
    parts: saved.parts.size,
  }
}

pub fn stage_of(saved: Parcel, today: Date) -> Stage {
  match saved.outcome() {
    some(:bought) => :bought
    some(:all_returned) => :all_returned
    some(:late) => :late
    none if saved.status is :voided => :voided
    none => if saved.is_overdue(today) { :overdue } else { :out }
  }
}

pub fn ParcelRow.new(db: State, user: User, saved: Parcel, today: Date) -> ParcelRow {
  claim if succeeds { result.shows(saved) }

  settlement = saved.settlement()
  has_parts = not saved.parts.is_empty()
  is_any_back = has_parts or settlement is not none
  details = access.jeweler(db, user, saved.jeweler_id).details
  ParcelRow {
    number: saved.number,
    version: Version(saved),
    jeweler_id: saved.jeweler_id,
    jeweler: details.name,
    city: details.city,
    phone: details.phone,
    rep: account.name_of(db, saved.rep_id),
    stones: saved.stones,
    value: saved.value,
    still_out: saved.held(),
    lent_on: saved.lent_on,
    due: saved.due,
    stage: stage_of(saved, today),
    days_late: time.days_between(saved.due, settlement?.day else today),
    settled_on: settlement?.day,
    bought: if is_any_back { saved.bought() } else { none },
    returned: if is_any_back { saved.returned() } else { none },
    may_settle: access.may(user, saved, :settle, today),
    may_backdate: access.may(user, saved, :backdate, today),
    may_void: access.may(user, saved, :void, today),
    may_move_due: access.may(user, saved, :move_due, today),
    may_correct_amounts: access.may(user, saved, :correct_amounts, today),
    may_reopen: access.may(user, saved, :reopen, today),
    may_correct_part: has_parts and access.may(user, saved, :correct_part, today),
    may_strike_out_part: has_parts and access.may(user, saved, :strike_out_part, today),
  }
}

pub spec fn ParcelRow.shows(self, saved: Parcel) -> Bool {
  (@number, @jeweler_id, @value, @due) == (saved.number, saved.jeweler_id, saved.value, saved.due)
    and @still_out == saved.still_out()
}
