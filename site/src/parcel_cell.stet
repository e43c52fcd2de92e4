// One cell of a table of parcels.
import ../../share/rupees { rupees }
import ../../src/parcel_row { ParcelRow }
import ./marks { StageBadge }
import ./wording

pub view ParcelCell(parcel: ParcelRow, field: Text) {
  match field {
    "number" => <a class="row-link" href="/parcels/{parcel.number}">"#{parcel.number}"</a>
    "rep" => "{parcel.rep}"
    "settled_on" => if parcel.settled_on is some(day) { {wording.date(day)} }
    "value" => "{rupees(parcel.value)}"
    "bought" => if parcel.bought is some(amount) { {rupees(amount)} }
    "returned" => if parcel.returned is some(amount) { {rupees(amount)} }
    else => <StageBadge parcel={parcel}/>
  }
}
