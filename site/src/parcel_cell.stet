// One cell of a table of parcels.
import ../../share/rupees { rupees }
import ../../src/parcel_row { ParcelRow }
import ./marks { StageBadge }
import ./wording

pub view ParcelCell(parcel: ParcelRow, field: Text) {
  match field {
    "number" => <a class="row-link" href="/parcels/{parcel.number}">"#{parcel.number}"</a>
    "jeweler" => <div>
      <div>"{parcel.jeweler.trim()}, {parcel.city}"</div>
      <small class="muted">{parcel.stones}</small>
    </div>
    "stones" => <a class="row-link" href="/parcels/{parcel.number}">
      "#{parcel.number} · {parcel.stones}"
    </a>
    "rep" => "{parcel.rep}"
    "due" => "{wording.date(parcel.due)}"
    "settled_on" => "{parcel.settled_on.map(wording.date) else "–"}"
    "value" => "{rupees(parcel.value)}"
    "bought" => "{parcel.bought.map(rupees) else "–"}"
    "returned" => "{parcel.returned.map(rupees) else "–"}"
    else => <StageBadge parcel={parcel}/>
  }
}
