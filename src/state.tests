// These tests break each rule on purpose. The mutations never do, so nothing else would notice if a
// rule were weakened or removed.
import ./jeweler { Details }
import ./parcel { Correction }
import ./standing { lent, march, settled }

// Shah is on the first rung, and holds this parcel of Asha's, which is due on 10 March.
fn first_parcel() -> Parcel { lent(1, 60_000) }

fn shah() -> Jeweler {
  Jeweler { details: Details { name: "Shah", city: "Pune" }, added_by: "asha" }
}

// Returns whether the rules let someone make this edit on a day in March. Meera is the manager.
fn is_allowed(user_id: Str, day: Int = 1, make_edit: fn(edit State)) -> Bool {
  var before = State { next_number: 2 }
  before.jewelers.insert("shah", shah())
  before.parcels.insert(1, first_parcel())
  role = if user_id == "meera" { Role.manager } else { Role.rep }
  var after = copy before, tx = saved_state.fake_tx(user_id, march(day).start_of_day(), role.rank())
  make_edit(edit after)
  saved_state.run_rules(before, after, edit tx)
  tx.broken_rule is none
}

fn may_save(user_id: Str, parcel: Parcel, day: Int = 1) -> Bool {
  is_allowed(user_id, day, current => current.parcels.put(parcel.number, parcel))
}

test "only a manager can set someone else's name" {
  expect is_allowed(each("asha", "meera"), current => current.names.put("asha", "Asha"))
  expect not is_allowed("vikram", current => current.names.put("asha", "Asha"))
}

test "a parcel is lent today, by whoever records it, to a jeweler in the book" {
  expect may_save("asha", lent(2, 100))
  expect not may_save(each("vikram", "meera"), lent(2, 100))
  expect not may_save("asha", lent(2, 100), day: 2)
  expect not may_save("asha", Parcel { ..lent(2, 100), jeweler_id: "nobody" })
}

test "nothing is lent over the limit, even as two parcels that each fit" {
  expect may_save("vikram", Parcel { ..lent(2, 40_000), rep_id: "vikram" })
  expect not may_save("vikram", Parcel { ..lent(2, 40_001), rep_id: "vikram" })
  expect not is_allowed("asha", current => {
    for number in [2, 3] { current.parcels.put(number, lent(number, 30_000)) }
  })
}

test "nothing is lent to someone overdue" {
  day = each(10, 11)
  expect may_save("asha", Parcel { ..lent(2, 100), lent_on: march(day), due: march(20) }, day)
    == (day == 10)
}

test "what was lent is never rewritten, even by a manager" {
  expect not is_allowed("meera", current => current.parcels.remove(1))
  expect not may_save("meera", Parcel { ..first_parcel(), value: 1 })
  expect not may_save("meera", Parcel { ..first_parcel(), rep_id: "vikram" })
  expect not may_save("meera", Parcel { ..first_parcel(), jeweler_id: "mehta" })
}

test "a rep only settles their own parcels, as of today" {
  on_time = settled(first_parcel(), 10, 500)
  expect may_save("asha", on_time, day: 10)
  expect not may_save("asha", on_time, day: 11)
  expect not may_save("vikram", on_time, day: 10)
  expect not may_save("asha", Parcel { ..on_time, due: march(20) }, day: 10)
}

fn voided_by(user_id: Str) -> Parcel {
  correction = Correction {
    change: :voided,
    reason: "A slip",
    made_by: user_id,
    made_at: Moment.epoch(),
  }

  Parcel { ..first_parcel(), status: :voided, corrections: [correction] }
}

test "a rep only voids what they lent today" {
  expect may_save("asha", voided_by("asha")) and may_save("meera", voided_by("meera"), day: 2)
  expect not may_save("asha", voided_by("asha"), day: 2)
  expect not may_save("vikram", voided_by("vikram"))
}

test "every correction is kept, in its author's name" {
  expect not may_save("meera", Parcel { ..first_parcel(), status: :voided })
  expect not may_save("meera", Parcel { ..first_parcel(), due: march(20) })
  expect not may_save("meera", voided_by("asha"))
}

test "only a manager sets the ladder" {
  (user_id, generous) =
    (each("asha", "meera"), Ladder { rungs: [Rung { name: "All", limit: 900_000 }] })
  expect is_allowed(user_id, current => { current.ladder = generous }) == (user_id == "meera")
}

test "a jeweler can't shed their history" {
  (user_id, moved) =
    (each("asha", "meera"), Jeweler { ..shah(), details: Details { name: "Shah", city: "Surat" } })
  expect is_allowed(user_id, current => current.jewelers.put("shah", moved)) == (user_id == "meera")
  expect not is_allowed(user_id, current => current.jewelers.remove("shah"))
}

test "only its author changes a note" {
  user_id = each("asha", "vikram", "meera")
  note = Note { jeweler_id: "shah", text: "Likes ovals", written_on: march(1), follow_up: none }
  expect is_allowed(user_id, current => current.notes.put(("asha", "1"), Private("asha", note)))
    == (user_id == "asha")
}
