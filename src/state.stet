// What the server saves, and the rules that it follows. Rows are held in memory, and each change is
// synced to a log on disk before the reply is sent.
import time { Date }
import server/members
import server/private_rows { Private }
import server/saved_state
import server/store
import ../share/ladder { Ladder, Rung }
import ./access
import ./jeweler { Jeweler }
import ./matching { Identity, Reading }
import ./note { Note }
import ./parcel { Parcel }
import ./roles { Role }
import ./rules
import ./standing { Standing }

// A form shows the message that follows each `where`.
pub type UserName = Text
  where not it.is_blank() and it.char_count() <= 100, "Enter a name of up to 100 characters."

pub data JewelerIndexes { identity: store.Index<Identity> }

pub JewelerIndexes is store.Indexes<Text, Jeweler> {
  // A rule keeps these apart. With `add_unique`, a book wouldn't open if it already had two names
  // that an earlier release told apart.
  fn add_keys(edit self, _id: Text, saved: Jeweler) {
    claim every reading: Reading { @identity.has(matching.identity(saved.details, reading)) }

    // The prover has to be told that the loop adds nothing else.
    claim every key: Identity {
      @identity.has(key)
        == ((old @identity).has(key)
          or any reading: Reading { key == matching.identity(saved.details, reading) })
    }

    for reading in Reading.all { @identity.add(matching.identity(saved.details, reading)) }
  }
}

pub data ParcelIndexes { jeweler: store.Index<Text> }

pub ParcelIndexes is store.Indexes<Int, Parcel> {
  fn add_keys(edit self, _number: Int, saved: Parcel) { @jeweler.add(saved.jeweler_id) }
}

// A new book has this ladder until a manager sets their own.
const first_ladder = Ladder {
  rungs: [
    Rung { name: "First look", limit: 100_000 },
    Rung { name: "Trial", limit: 250_000 },
    Rung { name: "Regular", limit: 500_000 },
    Rung { name: "Trusted", limit: 1_200_000 },
    Rung { name: "Partner", limit: 2_500_000 },
  ],
}

// The whole team may see all of this but the notes and the inviters.
pub type State {
  // By user id. Show these to others, and not email addresses.
  pub names: store.Table<Text, UserName> = store.Table(),

  // The id of whoever last invited each user. An earlier release's invitations have no row.
  pub inviters: store.Table<Text, Text> = store.Table(),

  pub jewelers: store.Table<Text, Jeweler, store.InMemory, JewelerIndexes> = store.Table(),
  pub parcels: store.Table<Int, Parcel, store.InMemory, ParcelIndexes> = store.Table(),
  pub next_number: Int = 1,
  pub ladder: Ladder = first_ladder,
  pub notes: store.Table<(Text, Text), Private<Note>> = store.Table(),  // by author, and then id
}

pub State is store.Tables

pub spec fn State.has_parcel(self, parcel: Parcel) -> Bool {
  any number: Int { @parcels.row(number) == parcel }
}

pub fn State.parcels_of(self, jeweler_id: Str) -> List<Parcel> {
  // The rules and the mutations both rely on this, so only these claims would notice it missing a
  // rep's parcel, or counting one twice.
  claim every number: Int {
    if @parcels.row(number) is some(parcel) and parcel.jeweler_id == jeweler_id {
      result.has(parcel)
    }
  }

  claim every parcel in result { parcel.jeweler_id == jeweler_id and @has_parcel(parcel) }
  claim result.size == @parcels.rows_with(it => it.jeweler, jeweler_id).size()

  @parcels.all_with_key(it => it.jeweler, jeweler_id).values()
}

pub fn State.has_lent_to(self, jeweler_id: Str) -> Bool {
  claim result == any number: Int { @parcels.row(number)?.jeweler_id == jeweler_id }

  @parcels.count_by(it => it.jeweler, jeweler_id) > 0
}

// The rule against a second entry counts by the index, so it would pass if that left someone out.
pub proof fn namesakes_are_counted(book: State, first: Text, second: Text, reading: Reading) {
  claim if first != second
      and book.jewelers.row(first) is some(one)
      and book.jewelers.row(second) is some(other)
      and matching.identity(one.details, reading) == matching.identity(other.details, reading) {
    book.jewelers.count_by(it => it.identity, matching.identity(one.details, reading)) > 1
  }
}

pub fn State.standing_of(self, jeweler_id: Str, today: Date) -> Standing {
  // They share this too, so a cache or a shortcut here would get past the rule about the limit.
  spec theirs = @parcels_of(jeweler_id)
  claim result.rung == (standing.history(@ladder, theirs).last()?.rung else 1)
    and result.limit == @ladder.rungs[result.rung - 1].limit
  claim result.held == theirs.sum(parcel => parcel.still_out())
  claim (result.overdue_count > 0)
    == any parcel in theirs { parcel.status is :out and today > parcel.due }

  Standing(@ladder, @parcels_of(jeweler_id), today)
}

// The time to put on a jeweler's next settlement of `day`. It's `now`, unless the clock has stood
// still or gone back, when that could count it ahead of one that was recorded before it.
pub fn State.recording_time(self, jeweler_id: Str, day: Date, now: Moment) -> Moment {
  claim every parcel in @parcels_of(jeweler_id) {
    if parcel.status is :settled(other) and other.day == day { other.recorded_at < result }
  }

  claim result == now
    or (result > now and any parcel in @parcels_of(jeweler_id) {
      parcel.status is :settled(other) and other.day == day and result == other.recorded_at + 1ms
    })

  settlements = @parcels_of(jeweler_id).filter_map(parcel => parcel.settlement())
  latest =
    settlements.filter(other => other.day == day).max_by(other => other.recorded_at) else return now
  just_after = latest.recorded_at + 1ms
  if just_after - latest.recorded_at < 1ms { panic("no clock reaches the end of a Moment's range") }
  max(now, just_after)
}

pub const database = saved_state.Database<State>.new()

// Users sign in with an email address that they've shown is theirs. Their session is in a cookie.
pub const store_options: saved_state.Options = saved_state.Options {
  members: members.Options {
    token_transport: :cookie,
    names: :confirmed_emails,
    // So that an admin who leaves can be removed by another. Any admin can then demote or disable
    // the rest, so say that in your README.
    top_role: Role.admin.rank(),
  },
}

pub State is saved_state.Stored {
  keeps_members = true
  keeps_jobs = true
  staff_role = Role.manager.rank()  // The lowest rank for an export that takes `Staff`.

  // This runs after every change, whichever mutation or job made it. If a rule is broken,
  // nothing is saved.
  fn rules(before: State, after: State, edit tx: saved_state.Tx) {
    // A new table won't compile until it's listed here. Give it a rule, or write `name: _`.
    State { names, inviters, jewelers: _, parcels: _, next_number: _, ladder, notes } = after

    only_own_name = names.all_changes(before.names, (member_id, _, _) => member_id == tx.user_id)
    tx.guard_rule(
      "only a manager can set someone else's name",
      only_own_name or rules.is_manager(tx),
    )

    kept_senders = tx.keeps_rule(
      "nobody invites in another's name",
      inviters.all_new_values(before.inviters, sender => sender, sender => sender == tx.user_id),
    )
    proved require kept_senders

    // This reads every invitation, so it skips a rep's changes, which can't touch anyone's role.
    tx.guard_rule(
      "no invitation outlasts its sender's right to send it",
      not rules.is_manager(tx) or access.lapsed_invitations(after, tx.members).is_empty(),
    )

    // Its owner is who may read a note.
    only_own_notes = notes.all_changes(before.notes, (key, _, _) => key.0 == tx.user_id)
      and notes.all_new_values(before.notes, stored => stored.owner, owner => owner == tx.user_id)
    kept_notes = tx.keeps_rule("only its author changes a note", only_own_notes)
    proved require kept_notes

    kept_ladder = tx.keeps_rule(
      "only a manager sets the ladder",
      rules.is_manager(tx) or ladder == before.ladder,
    )
    proved require kept_ladder

    kept_single =
      tx.keeps_rule("no jeweler is entered twice", rules.jewelers_are_distinct(before, after))
    proved require kept_single

    kept_jewelers = tx.keeps_rule(
      "a jeweler can't shed their history",
      rules.borrowers_stay_themselves(before, after, tx),
    )
    proved require kept_jewelers

    kept_genuine = tx.keeps_rule(
      "a parcel is lent today, by whoever records it",
      rules.loans_are_genuine(before, after, tx),
    )
    proved require kept_genuine

    kept_limit = tx.keeps_rule(
      "nothing is lent over the limit, or to someone overdue",
      rules.loans_fit(before, after, tx),
    )
    proved require kept_limit

    kept_passes = tx.keeps_rule(
      "a parcel that's passed on is saved with its settlement, and is worth what that returned",
      rules.passes_are_genuine(before, after, tx),
    )
    proved require kept_passes

    kept_term = tx.keeps_rule(
      "a due date is never set in the past, or beyond the longest term",
      rules.due_dates_are_in_term(before, after, tx),
    )
    proved require kept_term

    kept_settlements = tx.keeps_rule(
      "a settlement isn't dated ahead, and says who recorded it and when",
      rules.settlements_are_genuine(before, after, tx),
    )
    proved require kept_settlements

    kept_permanent =
      tx.keeps_rule("what was lent is never rewritten", rules.loans_are_permanent(before, after))
    proved require kept_permanent

    kept_allowed = tx.keeps_rule(
      "a rep only closes or adds a part to their own parcels, as of today",
      rules.parcel_edits_are_allowed(before, after, tx),
    )
    proved require kept_allowed

    kept_corrections = tx.keeps_rule(
      "every part and correction is kept, and says what was done",
      rules.corrections_are_kept(before, after, tx),
    )
    proved require kept_corrections
  }
}
