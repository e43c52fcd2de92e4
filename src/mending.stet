// The edits that a correction makes to a parcel's status and parts.
//
// It takes claims to prove that these keep a Parcel's `where`, and a release won't use claims for a
// guard in a file that the page imports. So they can't be in corrections.stet.
must only panic explicitly

import ./parcel { Parcel, Part, Settlement }

pub fn void(edit saved: Parcel) {
  proved require saved.parts.is_empty()

  saved.status = :voided
}

pub fn replace_settlement(edit saved: Parcel, right: Settlement) {
  proved require saved.status is :settled(wrong)
    and right.day == wrong.day
    and right.bought + right.returned == wrong.bought + wrong.returned

  saved.status = :settled(right)
}

pub fn replace_part(edit saved: Parcel, position: Int, right: Part) {
  proved require saved.parts.get(position) is some(wrong)
    and right.day == wrong.day
    and right.total() == wrong.total()

  saved.parts[position] = right
}

pub fn remove_part(edit saved: Parcel, position: Int) {
  proved require saved.status is :out and 0 <= position < saved.parts.size

  saved.parts.remove(position)
}
