// Reading a parcel. Lending and settling are parts of this module, since a call's address comes
// from its module's name.
import calls { Seen }
import time { Date }
import server/backend { Now, Tx, User }
import ../share/india
import ../share/rupees { Amounts, Share, Value, rupees }
import ../share/terms
import ./access
import ./checks { check_amounts, check_day }
import ./parcel { Parcel, Settlement }
import ./parcel_row { ParcelRow, PartRow, Version, amounts_of }
import ./roles { Role }
import ./standing { Standing }
import ./state { State }

part parcels/lending, parcels/settling

// Forms start from this, since a device's own date may be another.
export query todays_date(_: User, now: Now, _db: State) -> Date { india.date(now) }

// A parcel, and what else its page shows. The parts are by day, and then in the order recorded.
pub data ParcelRecord { parcel: ParcelRow, parts: List<PartRow>, settlement: Amounts? }

export query one(user: User, now: Now, db: State, number: Int) -> ParcelRecord {
  today = india.date(now)
  saved = access.parcel(db, user, number, :read, today)
  ParcelRecord {
    parcel: ParcelRow(db, user, saved, today),
    parts: saved.parts.map(part => PartRow(part)).sorted_by(row => row.day),
    settlement: saved.settlement().map(amounts_of),
  }
}

// `refusal` is why the user may not settle it.
pub data ToSettle { parcel: ParcelRow, refusal: Text? }

export query to_settle(user: User, now: Now, db: State, number: Int) -> ToSettle {
  today = india.date(now)
  saved = access.parcel(db, user, number, :read, today)
  ToSettle {
    parcel: ParcelRow(db, user, saved, today),
    refusal: access.parcel_refusal(user, saved, :settle, today).map(reason => Text(reason)),
  }
}
