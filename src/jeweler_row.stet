// A jeweler and their standing, as the page shows them.
import fields
import time { Date }
import server/backend { User }
import ./access
import ./jeweler { Details, Jeweler }
import ./matching
import ./parcel { Parcel }
import ./standing { Standing, latest_value }
import ./state { State }

// The first of these that fits is the one that's shown.
pub type Mark = overdue | over_limit | ready | holding | nothing_out | prospect

pub data JewelerRow {
  key id: Text,
  details: Details,
  city_key: Text,
  mark: Mark,
  rung: Int,
  top_rung: Int,
  rung_name: Text,
  limit: Int,
  held: Int,
  room: Int,
  bought: Int,
  latest_value: Int?,
}

pub JewelerRow is fields.Fields

pub fn JewelerRow.new(db: State, user: User, id: Str, saved: Jeweler, today: Date) -> JewelerRow {
  spec stands = db.standing_of(id, today)
  claim result.id == id and result.details == saved.details
  claim (result.rung, result.limit, result.held, result.room)
    == (stands.rung, stands.limit, stands.held, stands.room())
  claim (result.mark == :overdue) == (stands.overdue_count > 0)
  claim (result.mark == :ready) == stands.is_ready(db.parcels_of(id))

  parcels = access.parcels_of(db, user, id)
  standing = Standing(db.ladder, parcels, today)
  JewelerRow {
    id,
    details: saved.details,
    city_key: matching.city_key(saved.details.city),
    mark: mark_of(standing, parcels),
    rung: standing.rung,
    top_rung: db.ladder.top(),
    rung_name: db.ladder.rung(standing.rung).name,
    limit: standing.limit,
    held: standing.held,
    room: standing.room(),
    bought: parcels.sum(parcel => parcel.bought()),
    latest_value: latest_value(parcels),
  }
}

pub spec fn JewelerRow.is_true_of(self, db: State, today: Date) -> Bool {
  stands = db.standing_of(@id, today)
  db.jewelers.row(@id)?.details == @details
    and (@rung, @limit, @held, @room) == (stands.rung, stands.limit, stands.held, stands.room())
}

pub fn all(db: State, user: User, today: Date) -> List<JewelerRow> {
  claim every id: Text {
    (any row in result { row.id == id }) == (db.jewelers.row(id) is not none)
  }

  claim every row in result {
    (row.mark == :ready) == db.standing_of(row.id, today).is_ready(db.parcels_of(row.id))
  }

  claim every row in result { row.is_true_of(db, today) }

  access.jewelers(db, user).map(((id, saved)) => JewelerRow(db, user, id, saved, today))
}

fn mark_of(standing: Standing, parcels: [Parcel]) -> Mark {
  if standing.overdue_count > 0 { return :overdue }
  if standing.held > standing.limit { return :over_limit }
  if standing.is_ready(parcels) { return :ready }
  if standing.held > 0 { return :holding }
  if parcels.all(parcel => parcel.status is :voided) { :prospect } else { :nothing_out }
}
