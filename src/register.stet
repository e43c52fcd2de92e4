// Every parcel that was ever lent. It only grows, so the page gets a part of it at a time.
import calls
import text_search
import extra/data_table { Query, ServerPage }
import server/backend { Now, User }
import ../share/india
import ./access
import ./parcel_row { ParcelRow }
import ./state { State }

// The time to read a search, a filter or an order grows with the square of its size.
const max_query_bytes = 4_000

export query page(user: User, now: Now, db: State, query: Query) -> ServerPage<ParcelRow> {
  if query.search.size + query.filter.size + query.sort.size > max_query_bytes {
    fail calls.invalid("That search is too long.")
  }

  (today, words, stages) = (india.date(now), query.search_words(), query.filter_values("stage"))
  var rows = access.parcels(db, user).map(parcel => ParcelRow(db, user, parcel, today))
  if not stages.is_empty() { rows.retain(row => stages.has(row.stage.name)) }
  if not words.is_empty() { rows.retain(row => mentions(row, words)) }

  order = query.order("-number")
  sort_rows(edit rows, order.field)
  if order.is_descending { rows.reverse() }
  query.page_of(rows)
}

fn mentions(row: ParcelRow, words: [Text]) -> Bool {
  text = text_search.fold("#{row.number} {row.jeweler} {row.rep} {row.stones}")
  words.all(word => text.contains(word))
}

fn sort_rows(edit rows: List<ParcelRow>, field: Str) {
  match field {
    "jeweler" => rows.sort_by(row => text_search.fold(row.jeweler))
    "rep" => rows.sort_by(row => text_search.fold(row.rep))
    "due" => rows.sort_by(row => row.due)
    "stage" => rows.sort_by(row => Int(row.stage))
    "value" => rows.sort_by(row => row.value)
    "bought" => rows.sort_by(row => row.bought else -1)
    else => rows.sort_by(row => row.number)
  }
}
