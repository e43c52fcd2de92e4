// A jeweler's past parcels, and the rung that each one left them on.
import extra/data_table { column }
import ../../share/ladder { Ladder }
import ../../src/jewelers { PastParcel }
import ./parcel_cell { ParcelCell }

pub view HistoryTable(ladder: Ladder, newest_first: List<PastParcel>) {
  live columns = [
    column("parcel.stones", "Parcel", sortable: false, cell_class: "wrap"),
    column("parcel.settled_on", "Settled"),
    column("parcel.rep", "Rep"),
    column("parcel.value", "Value"),
    column("parcel.bought", "Bought"),
    column("parcel.returned", "Returned"),
    column("parcel.stage", "Outcome", cell_class: "card-top"),
    column("rung", "Rung after"),
  ]
  live table = data_table.table(newest_first, past => "{past.parcel.number}", @columns)

  <data_table.Table table={@table} label="Past parcels" empty="They haven't settled a parcel yet.">
    view cell(past, field) {
      if field.strip_prefix("parcel.") is some(parcel_field) {
        <ParcelCell parcel={past.parcel} field={parcel_field}/>
      } else if past.rung is some(rung) {
        {ladder.rung(rung).name}
      }
    }
  </data_table.Table>
  if @table.page_count > 1 { <data_table.Footer table={@table}/> }
}
