// These tests break each rule on purpose. The mutations never do, so nothing else would notice if a
// rule were weakened or removed. Each bad edit is a fair one with a single thing wrong, or another
// rule could refuse it and hide the loss.
import ./jeweler { Details }
import ./parcel { Change, Correction, Part, Settlement }
import ./testing/records { lent, march, next_part, settled, with_part }

// Shah is on the first rung, and holds this parcel of Asha's, which is due on 10 March.
fn first_parcel() -> Parcel { lent(1, 60_000) }

fn shah() -> Jeweler {
  Jeweler { details: Details { name: "Shah", city: "Pune" }, added_by: "asha" }
}

fn book_with(parcel: Parcel) -> State {
  var book = State { next_number: 2 }
  book.jewelers.insert("shah", shah())
  book.parcels.insert(1, parcel)
  book
}

// Returns whether the rules let someone make this change on a day in March. Meera is the manager.
fn passes_rules(before: State, after: State, user_id: Str, day: Int) -> Bool {
  role = if user_id == "meera" { Role.manager } else { Role.rep }
  var tx = saved_state.fake_tx(user_id, march(day).start_of_day(), role.rank())
  saved_state.run_rules(before, after, edit tx)
  tx.broken_rule is none
}

// `was` takes the first parcel's place in the book.
fn is_allowed(user_id: Str, day: Int = 1, was: Parcel? = none, make_edit: fn(edit State)) -> Bool {
  before = book_with(was else first_parcel())
  var after = copy before
  make_edit(edit after)
  passes_rules(before, after, user_id, day)
}

fn may_save(user_id: Str, parcel: Parcel, day: Int = 1, was: Parcel? = none) -> Bool {
  is_allowed(user_id, day, was, current => current.parcels.put(parcel.number, parcel))
}

// Adds a correction, without making the change that it tells of.
fn noting(parcel: Parcel, change: Change, made_by: Str = "meera", day: Int = 1) -> Parcel {
  correction = Correction { change, reason: "A slip", made_by, made_at: march(day).start_of_day() }
  Parcel { ..parcel, corrections: parcel.corrections + [correction] }
}

fn voided_by(user_id: Str, day: Int = 1) -> Parcel {
  noting(Parcel { ..first_parcel(), status: :voided }, :voided, user_id, day)
}

fn moved_to(due: Date, day: Int = 1) -> Parcel {
  noting(Parcel { ..first_parcel(), due }, :due_moved(march(10), due), day: day)
}

fn settled_by(user_id: Str, day: Int, recorded_on: Int) -> Parcel {
  settlement = Settlement {
    day: march(day),
    bought: 60_000,
    returned: 0,
    recorded_by: user_id,
    recorded_at: march(recorded_on).start_of_day(),
  }

  Parcel { ..first_parcel(), status: :settled(settlement) }
}

// The parcel with another settlement, and the correction that tells of that.
fn resettled(was: Parcel, to: Settlement, made_by: Str, day: Int) -> Parcel {
  change = Change.amounts_corrected(was.settlement() else never, to)
  noting(Parcel { ..was, status: :settled(to) }, change, made_by, day)
}

fn all_returned(parcel: Parcel) -> Settlement {
  Settlement { ..(parcel.settlement() else never), bought: 0, returned: parcel.value }
}

test "only a manager can set someone else's name" {
  expect is_allowed(each("asha", "meera"), current => current.names.put("asha", "Asha"))
  expect not is_allowed("vikram", current => current.names.put("asha", "Asha"))
}

test "a parcel is lent today, by whoever records it, to a jeweler in the book" {
  expect may_save("asha", lent(2, 100))
  expect not may_save(each("vikram", "meera"), lent(2, 100))
  expect not may_save("asha", lent(2, 100), day: 2)
  expect not may_save("asha", Parcel { ..lent(2, 100), jeweler_id: "nobody" })
  expect not may_save("asha", settled(lent(2, 100), 1, 100))
  expect not is_allowed("asha", current => current.parcels.put(2, lent(3, 100)))
}

test "nothing is lent over the limit, even as two parcels that each fit" {
  expect may_save("vikram", Parcel { ..lent(2, 40_000), rep_id: "vikram" })
  expect not may_save("vikram", Parcel { ..lent(2, 40_001), rep_id: "vikram" })
  expect not is_allowed("asha", current => {
    for number in [2, 3] { current.parcels.put(number, lent(number, 30_000)) }
  })
}

test "a parcel can't be lent on room that the same change takes away" {
  was = settled(first_parcel(), 1, 500)
  loan = Parcel { ..lent(2, 250_000), rep_id: "meera" }
  expect may_save("meera", loan, was: was)

  (is_lending, is_reopening) = (each(false, true), each(false, true))
  is_saved = is_allowed("meera", was: was, current => {
    if is_lending { current.parcels.put(2, loan) }
    if is_reopening {
      current.parcels.put(1, noting(first_parcel(), :reopened(was.settlement() else never)))
    } else {
      current.ladder = Ladder { rungs: [Rung { name: "All", limit: 100 }] }
    }
  })

  expect is_saved != is_lending
}

test "nothing is lent to someone overdue" {
  day = each(10, 11)
  expect may_save("asha", Parcel { ..lent(2, 100), lent_on: march(day), due: march(20) }, day)
    == (day == 10)
}

// What Meera would lend Mehta on 5 March, out of the first parcel.
fn passed_on(value: Int) -> Parcel {
  Parcel {
    ..lent(3, value),
    jeweler_id: "mehta",
    rep_id: "meera",
    lent_on: march(5),
    passed_on_from: 1,
  }
}

// Meera settles it on 5 March, as of `day`.
fn returning(parcel: Parcel, returned: Int, day: Int = 5) -> Parcel {
  settlement = Settlement {
    day: march(day),
    bought: parcel.held() - returned,
    returned,
    recorded_by: "meera",
    recorded_at: march(5).start_of_day(),
  }

  Parcel { ..parcel, status: :settled(settlement) }
}

fn mehtas_parcel(value: Int = 100, due: Int = 10) -> Parcel {
  Parcel { ..lent(2, value), jeweler_id: "mehta", due: march(due) }
}

// Whether Meera may save these together on 5 March. `book` replaces Shah's parcel, or Mehta's.
fn may_save_all(parcels: [Parcel], book: [Parcel] = []) -> Bool {
  var before = book_with(first_parcel())
  before.jewelers.insert("mehta", Jeweler {
    ..shah(),
    details: Details { name: "Mehta", city: "Pune" },
  })

  before.parcels.insert(2, mehtas_parcel())
  before.next_number = 3
  for parcel in book { before.parcels.put(parcel.number, parcel) }
  var after = copy before
  for parcel in parcels { after.parcels.put(parcel.number, parcel) }
  passes_rules(before, after, "meera", day: 5)
}

test "a parcel that's passed on is worth what its settlement returned, without earlier parts" {
  was = with_part(first_parcel(), 1, 0, 5_000)
  value = each(19_999, 20_000, 20_001, 25_000, 35_000, 55_000, 60_000)
  expect may_save_all([returning(was, 20_000), passed_on(value)], book: [was]) == (value == 20_000)
}

test "stones are only passed on in the change that settles their parcel, as of today" {
  (first, second) = (returning(first_parcel(), 500), passed_on(500))
  expect may_save_all([first, second])
  expect not may_save_all([second]) and not may_save_all([second], book: [first])
  expect not may_save_all([Parcel { ..second, passed_on_from: each(3, 9) }])
  expect not may_save_all([returning(first_parcel(), 500, day: 4), second])
}

test "stones are only passed on to another jeweler, who has room and nothing overdue" {
  both = [returning(first_parcel(), 500), passed_on(500)]
  expect may_save_all(both, book: [mehtas_parcel(99_500, due: 5)])
  expect not may_save_all(both, book: [each(mehtas_parcel(99_501), mehtas_parcel(due: 4))])
  expect not may_save_all([both[0], Parcel { ..both[1], jeweler_id: "shah" }])
}

test "a loan edits no parcel but the one that it's passed on from" {
  (first, second) = (returning(first_parcel(), 500), passed_on(500))
  expect not may_save_all([first, Parcel { ..second, passed_on_from: none }])
  other = returning(Parcel { ..mehtas_parcel(), jeweler_id: each("shah", "mehta") }, 100)
  book = [Parcel { ..other, status: :out }]
  expect may_save_all([other], book) and not may_save_all([first, second, other], book)
}

test "what was lent is never rewritten, even by a manager" {
  expect not is_allowed("meera", current => current.parcels.remove(1))

  fair = moved_to(march(20))
  expect may_save("meera", fair)
  for parcel in [first_parcel(), fair] {
    expect not may_save("meera", Parcel { ..parcel, value: 1 })
    expect not may_save("meera", Parcel { ..parcel, rep_id: "vikram" })
    expect not may_save("meera", Parcel { ..parcel, jeweler_id: "mehta" })
    expect not may_save("meera", Parcel { ..parcel, stones: "Ovals" })
    expect not may_save("meera", Parcel { ..parcel, lent_on: march(2) })
    expect not may_save("meera", Parcel { ..parcel, passed_on_from: 2 })
    expect not is_allowed("meera", current => current.parcels.put(1, Parcel {
      ..parcel,
      number: 2,
    }))
  }
}

test "a due date is set from today to 90 days ahead, on a new parcel or an old one" {
  days = each(-1, 0, 90, 91, 26_000)
  due = march(2).plus_days(days) else never
  is_fair = days is 0 | 90
  expect may_save("meera", moved_to(due, day: 2), day: 2) == is_fair
  if days >= 0 {
    expect may_save("asha", Parcel { ..lent(2, 100), lent_on: march(2), due }, day: 2) == is_fair
  }
}

test "a settlement isn't dated ahead, and says who recorded it and when" {
  expect may_save("meera", settled_by("meera", each(4, 5), recorded_on: 5), day: 5)
  expect not may_save("meera", settled_by("meera", 6, recorded_on: 5), day: 5)
  expect not may_save("meera", settled_by("asha", 5, recorded_on: 5), day: 5)
  expect not may_save("meera", settled_by("meera", 4, recorded_on: each(4, 6)), day: 5)
}

test "a settlement never ties with an earlier one of its day" {
  first = settled(lent(2, 100), 1, 100)
  after_first = each(0ms, 1ms, 2ms)
  var before = book_with(first_parcel())
  before.parcels.insert(2, first)
  var after = copy before
  after.parcels.put(1, settled(first_parcel(), 1, 500, recorded_after: after_first))
  expect passes_rules(before, after, "asha", day: 1) == (after_first == 1ms)
}

test "a rep only settles their own parcels, as of today" {
  on_time = settled(first_parcel(), 10, 500)
  expect may_save("asha", on_time, day: 10)
  expect not may_save("asha", settled_by("asha", 10, recorded_on: 11), day: 11)
  expect not may_save("vikram", settled_by("vikram", 10, recorded_on: 10), day: 10)
  expect not may_save("asha", Parcel { ..on_time, due: march(20) }, day: 10)
}

test "a rep only voids what they lent today" {
  expect may_save("asha", voided_by("asha"))
  expect may_save("meera", voided_by("meera", day: 2), day: 2)
  expect not may_save("asha", voided_by("asha", day: 2), day: 2)
  expect not may_save("vikram", voided_by("vikram"))
}

test "only a manager moves a due date or reopens a settlement" {
  user_id = each("asha", "meera")
  moved =
    noting(Parcel { ..first_parcel(), due: march(20) }, :due_moved(march(10), march(20)), user_id)
  expect may_save(user_id, moved) == (user_id == "meera")

  was = settled(first_parcel(), 1, 500)
  reopened = noting(first_parcel(), :reopened(was.settlement() else never), user_id)
  expect may_save(user_id, reopened, was: was) == (user_id == "meera")
}

test "only a manager changes a settlement, on the record, and only its amounts" {
  was = settled_by("asha", 4, recorded_on: 4)
  fair = all_returned(was)
  expect may_save("meera", resettled(was, fair, "meera", 4), day: 4, was: was)
  expect not may_save("asha", resettled(was, fair, "asha", 4), day: 4, was: was)
  expect not may_save("meera", Parcel { ..was, status: :settled(fair) }, day: 4, was: was)

  unfair = each(
    Settlement { ..fair, day: march(3) },
    Settlement { ..fair, recorded_by: "meera" },
    Settlement { ..fair, recorded_at: fair.recorded_at + 1ms },
  )
  expect not may_save("meera", resettled(was, unfair, "meera", 4), day: 4, was: was)
}

test "every correction is kept, in its author's name" {
  expect not may_save("meera", Parcel { ..first_parcel(), status: :voided })
  expect not may_save("meera", Parcel { ..first_parcel(), due: march(20) })
  expect not may_save("meera", voided_by("asha"))
}

test "a correction is dated when it's made, and a new parcel has none" {
  expect not may_save("meera", voided_by("meera", day: each(1, 3)), day: 2)
  expect not may_save("asha", noting(lent(2, 100), :due_moved(march(9), march(10)), "asha"))
}

test "a correction is accepted only with the very edit that it tells of" {
  (late, on_time) =
    (settled_by("meera", 11, recorded_on: 12), settled_by("meera", 10, recorded_on: 12))
  (out, voided) = (first_parcel(), Parcel { ..first_parcel(), status: :voided })
  (typed, mended) = (on_time.settlement() else never, all_returned(on_time))
  returned = Parcel { ..on_time, status: :settled(mended) }
  stages = [
    ("out", out),
    ("late", late),
    ("on time", on_time),
    ("returned", returned),
    ("voided", voided),
  ]
  changes = [
    ("voided", Change.voided),
    ("late one reopened", :reopened(late.settlement() else never)),
    ("on-time one reopened", :reopened(on_time.settlement() else never)),
    ("purchase taken off", :amounts_corrected(typed, mended)),
    ("purchase left as it was", :amounts_corrected(typed, typed)),
    ("moved from 10 to 20", :due_moved(march(10), march(20))),
    ("moved from 9 to 20", :due_moved(march(9), march(20))),
    ("moved from 10 to 21", :due_moved(march(10), march(21))),
    ("moved from 10 to 10", :due_moved(march(10), march(10))),
  ]

  var accepted = List<Text>()
  for (old_stage, was) in stages {
    for (new_stage, now) in stages {
      for due in [10, 20] {
        for (told, change) in changes {
          edited = noting(Parcel { ..now, due: march(due) }, change, day: 12)
          if may_save("meera", edited, day: 12, was: was) {
            accepted.push("{old_stage} to {new_stage}, due {due}: {told}")
          }
        }
      }
    }
  }

  expect accepted == [
    "out to out, due 20: moved from 10 to 20",
    "out to voided, due 10: voided",
    "late to out, due 10: late one reopened",
    "on time to out, due 10: on-time one reopened",
    "on time to returned, due 10: purchase taken off",
  ]
}

test "an earlier correction is never dropped or reworded" {
  was = moved_to(march(20))
  for fair in [settled(was, 1, 500), noting(Parcel { ..was, status: :voided }, :voided, "asha")] {
    var dropped = copy fair, reworded = copy fair
    dropped.corrections.remove(0)
    reworded.corrections[0].reason = "Holi"
    expect may_save("asha", fair, was: was)
    expect not may_save("asha", dropped, was: was) and not may_save("asha", reworded, was: was)
  }
}

fn holding(parts: [Part]) -> Parcel { Parcel { ..first_parcel(), parts } }

test "a rep only records a part of their own parcel, as of today" {
  (user_id, day) = (each("asha", "vikram", "meera"), each(4, 5))
  part = Part { ..next_part(first_parcel(), 5, 10, 20), day: march(day), recorded_by: user_id }
  expect may_save(user_id, holding([part]), day: 5)
    == (user_id == "meera" or (user_id == "asha" and day == 5))
}

test "a part is dated from the loan to today, and says who recorded it, when and in what order" {
  fair = Part { ..next_part(first_parcel(), 5, 10, 20), recorded_by: "meera" }
  expect may_save("meera", holding([fair]), day: 5)
  unfair = each(
    Part { ..fair, day: march(6) },
    Part { ..fair, day: march(1).plus_days(-1) else never },
    Part { ..fair, recorded_by: "asha" },
    Part { ..fair, recorded_at: fair.recorded_at + 1ms },
    Part { ..fair, number: 2 },
    Part { ..fair, corrections_before: 1 },
  )
  expect not may_save("meera", holding([unfair]), day: 5)
}

test "a part is a change of its own" {
  fair = holding([Part { ..next_part(first_parcel(), 1, 10, 20), recorded_by: "meera" }])
  expect may_save("meera", fair)
  expect not may_save("meera", Parcel { ..fair, due: march(20) })
  expect not may_save("meera", noting(fair, :voided))
  expect not may_save("asha", settled(with_part(first_parcel(), 1, 10, 20), 1, 0))
  expect not may_save("asha", with_part(lent(2, 100), 1, 10, 20))
}

test "no other change drops or rewords a part" {
  was = with_part(first_parcel(), 1, 10, 20)
  reworded = holding([Part { ..was.parts[0], stones: "Ovals" }])
  for now in [was, reworded, first_parcel()] {
    moved = noting(Parcel { ..now, due: march(20) }, :due_moved(march(10), march(20)))
    expect may_save("meera", moved, was: was) == (now == was)
    expect may_save("asha", settled(now, 1, 0), was: was) == (now == was)
    expect may_save("asha", with_part(now, 1, 5, 5), was: was) == (now == was)
  }
}

test "only a manager corrects a part, on the record, and only how its total is split" {
  was = with_part(with_part(first_parcel(), 1, 10, 20), 1, 30, 40)
  (typed, other) = (was.parts[0], was.parts[1])
  fair = Part { ..typed, bought: 0, returned: 30 }
  (mended, change) = (holding([fair, other]), Change.part_corrected(typed, fair, none))
  expect may_save("meera", noting(mended, change), was: was)
  expect not may_save("asha", noting(mended, change, "asha"), was: was)
  expect not may_save("meera", mended, was: was) and not may_save("asha", mended, was: was)
  for now in [
    was,
    holding([fair]),
    holding([other, fair]),
    settled(mended, 1, 0),
    Parcel { ..mended, due: march(20) },
  ] {
    expect not may_save("meera", noting(now, change), was: was)
  }

  expect not may_save(
    "meera",
    noting(mended, :part_corrected(Part { ..typed, bought: 20, returned: 10 }, fair, none)),
    was: was,
  )
  for unfair in [
    typed,
    Part { ..fair, returned: 31 },
    Part { ..fair, day: march(2) },
    Part { ..fair, stones: "Ovals" },
    Part { ..fair, recorded_by: "meera" },
  ] {
    expect not may_save(
      "meera",
      noting(holding([unfair, other]), :part_corrected(typed, unfair, none)),
      was: was,
    )
  }
}

test "a settled parcel's part is corrected only with a true note of the settlement" {
  was = settled(with_part(first_parcel(), 1, 10, 20), 1, 0)
  (fair, noted) = (Part { ..was.parts[0], bought: 0, returned: 30 }, each(was.settlement(), none))
  now = noting(Parcel { ..was, parts: [fair] }, :part_corrected(was.parts[0], fair, noted))
  expect may_save("meera", now, was: was) == (noted is not none)
}

test "only a manager strikes out a part, on the record, and only while its parcel is out" {
  was = with_part(with_part(first_parcel(), 1, 10, 20), 1, 30, 40)
  (struck, rest) = (was.parts[0], holding([was.parts[1]]))
  change = Change.part_struck_out(struck)
  expect may_save("meera", noting(rest, change), was: was)
  expect not may_save("asha", noting(rest, change, "asha"), was: was)
  expect not may_save("meera", rest, was: was) and not may_save("asha", rest, was: was)
  expect not may_save("meera", noting(rest, change), was: settled(was, 1, 0))
  expect not may_save(
    "meera",
    noting(rest, :part_struck_out(Part { ..struck, bought: 9 })),
    was: was,
  )
  for now in [was, first_parcel(), holding([struck]), Parcel { ..rest, due: march(20) }] {
    expect not may_save("meera", noting(now, change), was: was)
  }
}

test "a part that's struck out can't be brought back" {
  struck = next_part(first_parcel(), 1, 10, 20)
  was = noting(first_parcel(), :part_struck_out(struck))
  number = each(1, 2)
  now = Parcel { ..was, parts: [Part { ..struck, number, corrections_before: 1 }] }
  expect may_save("asha", now, was: was) == (number == 2)
}

test "only a manager sets the ladder" {
  (user_id, generous) =
    (each("asha", "meera"), Ladder { rungs: [Rung { name: "All", limit: 900_000 }] })
  expect is_allowed(user_id, current => { current.ladder = generous }) == (user_id == "meera")
}

test "no jeweler is entered twice, but two that already are can still be edited" {
  twin = Jeweler {
    ..shah(),
    details: Details { name: each("“Shah”", "Shah &", "M/s Shah", "Shah & Ltd"), city: "Pune" },
  }

  namesake = Jeweler { ..shah(), details: Details { name: "Shah", city: "Surat" } }
  expect is_allowed("meera", current => current.jewelers.put("other", namesake))
  expect not is_allowed("meera", current => current.jewelers.put("other", twin))

  was = each(copy twin, copy namesake)
  var before = book_with(first_parcel())
  before.jewelers.put("other", was)
  var after = copy before
  after.jewelers.put("other", Jeweler { ..twin, details: Details { ..twin.details, phone: "123" } })
  expect passes_rules(before, after, "meera", day: 1) == (was == twin)
}

test "a jeweler can't shed their history" {
  details = each(Details { name: "Shah", city: "Surat" }, Details { name: "Mehta", city: "Pune" })
  (user_id, moved) = (each("asha", "meera"), Jeweler { ..shah(), details })
  expect is_allowed(user_id, current => current.jewelers.put("shah", moved)) == (user_id == "meera")
  expect not is_allowed(user_id, current => current.jewelers.remove("shah"))
}

test "only its author changes a note" {
  user_id = each("asha", "vikram", "meera")
  note = Note { jeweler_id: "shah", text: "Likes ovals", written_on: march(1), follow_up: none }
  expect is_allowed(user_id, current => current.notes.put(("asha", "1"), Private("asha", note)))
    == (user_id == "asha")
  expect not is_allowed(
    user_id,
    current => current.notes.put(("asha", "1"), Private("vikram", note)),
  )
}

test "nobody invites in another's name" {
  sender = each("meera", "asha")
  expect is_allowed("meera", current => current.inviters.put("guest", sender))
    == (sender == "meera")
}

test "no invitation outlasts its sender's right to send it, if the sender is known" {
  (role, is_known) = (each(Role.rep, Role.manager), each(false, true))
  var tx = saved_state.fake_tx("admin", march(1).start_of_day(), Role.admin.rank())
  sender = members.add_account(edit tx, "meera@example.com", members.no_password(), database)
  guest = members.add_account(edit tx, "guest@example.com", members.no_password(), database)
  members.set_role(edit tx, sender.id, role.rank(), members.allowed_by_app(), database)
  var book = State {}
  if is_known { book.inviters.put(guest.id, sender.id) }
  saved_state.run_rules(book, book, edit tx)
  expect (tx.broken_rule is none) == (role == :manager or not is_known)
}
