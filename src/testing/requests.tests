// What a scene asks of the server, without going through the page. Each day is one in March.
import calls { Edit, Seen }
import server/scenarios { TestClient }
import ../../share/ladder { Ladder, Rung }
import ../corrections
import ../jeweler_row { JewelerRow }
import ../jewelers { Details }
import ../limits
import ../parcel_row { Version }
import ../parcels { Settled }
import ../parts
import ../passing_on { Onward, PassedOn }
import ./records { march }

// ## Reading the book

pub fn find_jeweler(client: TestClient, first_word: Str) -> JewelerRow {
  rows = client.send(Server.jewelers.list())
  rows.first_where(row => row.details.name.starts_with(first_word)) else panic("not in the book")
}

pub fn rung_held_bought(client: TestClient, first_word: Str) -> (Int, Int, Int) {
  row = find_jeweler(client, first_word)
  (row.rung, row.held, row.bought)
}

pub fn as_it_is(client: TestClient, number: Int) -> Seen<Version> {
  Seen.of(client.send(Server.parcels.one(number)).parcel.version)
}

// Each parcel's jeweler, value and stage, in order.
pub fn whole_book(client: TestClient) -> List<Text> {
  var lines = List<Text>()
  loop {
    record = client.send(Server.parcels.one(lines.size + 1)) catch refusal {
      expect refusal.kind is :not_found
      return lines
    }

    lines.push("{record.parcel.jeweler} {record.parcel.value} {record.parcel.stage.name}")
  }
}

// ## Jewelers and the ladder

// Returns the jeweler's id.
pub fn add_jeweler(rep: TestClient, name: Str, city: Str = "Jaipur") -> Text {
  rep.send(Server.jewelers.add(Details { name, city }))
}

pub fn ladder_of(limits: [Int]) -> Ladder {
  Ladder { rungs: limits.map(limit => Rung { name: "A rung", limit }) }
}

pub fn set_limits(client: TestClient, limits: [Int]) {
  _ = client.send(
    Server.limits.set(Edit.of(client.send(Server.limits.current()), ladder_of(limits)))
  )
}

// ## Lending and settling

// Returns the parcel's number.
pub fn lend_parcel(rep: TestClient, jeweler_id: Str, value: Int, due: Int = 10) -> Int {
  rep.send(Server.parcels.lend(jeweler_id, "Rounds", value, march(due)))
}

// Whatever isn't bought is returned.
pub fn settle_parcel(rep: TestClient, number: Int, bought: Int, day: Int = 1) -> Settled {
  shown = rep.send(Server.parcels.one(number)).parcel
  returned = if shown.version.is_out { shown.still_out - bought } else { shown.value - bought }
  rep.send(Server.parcels.settle(Seen.of(shown.version), bought, returned, march(day)))
}

pub fn record_part(
  client: TestClient,
  number: Int,
  bought: Int,
  returned: Int,
  stones: Str = "",
  day: Int? = none,
) {
  client.send(
    Server.parts.record(as_it_is(client, number), bought, returned, stones, day.map(march))
  )
}

pub fn passing(
  seen: Seen<Version>,
  bought: Int,
  returned: Int,
  to: Str,
  due: Int = 17,
  day: Int? = none,
) -> calls.ExportCall<PassedOn> {
  onward = Onward { jeweler_id: to, stones: "Five ovals", due: march(due) }
  Server.passing_on.record(seen, bought, returned, day.map(march), onward)
}

pub fn pass_on(client: TestClient, number: Int, bought: Int, returned: Int, to: Str) -> PassedOn {
  client.send(passing(as_it_is(client, number), bought, returned, to))
}

// ## Corrections

pub fn void_parcel(client: TestClient, number: Int) {
  client.send(Server.corrections.void(as_it_is(client, number), "A slip"))
}

pub fn move_due_date(client: TestClient, number: Int, day: Int) {
  client.send(Server.corrections.move_due(as_it_is(client, number), march(day), "Holi"))
}

pub fn reopen_parcel(client: TestClient, number: Int) {
  client.send(Server.corrections.reopen(as_it_is(client, number), "Wrong parcel"))
}

// Whatever isn't bought is returned.
pub fn correct_bought(client: TestClient, number: Int, bought: Int) {
  shown = client.send(Server.parcels.one(number))
  total = shown.parcel.value - shown.parts.sum(part => part.amounts.bought + part.amounts.returned)
  seen = Seen.of(shown.parcel.version)
  client.send(Server.corrections.correct_amounts(seen, bought, total - bought, "A typo"))
}

pub fn correct_part(client: TestClient, number: Int, part: Int, bought: Int, returned: Int) {
  client.send(
    Server.corrections.correct_part(as_it_is(client, number), part, bought, returned, "A typo")
  )
}

pub fn strike_out_part(client: TestClient, number: Int, part: Int) {
  client.send(Server.corrections.strike_out_part(as_it_is(client, number), part, "Wrong parcel"))
}
