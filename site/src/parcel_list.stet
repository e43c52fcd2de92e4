// A list of parcels that are out, each with its buttons for settling it or recording a part.
import ../../share/rupees { rupees }
import ../../src/parcel_row { ParcelRow }
import ./marks { StageBadge }
import ./parcel_dialogs { PartButton, SettleButton, parcel_dialogs }

// `title` draws what each row begins with.
pub view ParcelList(
  parcels: [ParcelRow],
  dialogs: parcel_dialogs,
  title: view(ParcelRow),
  empty: Str,
) {
  if parcels.is_empty() { <p class="empty">{empty}</p> }
  <ul class="list entries parcels">
    for parcel in parcels {
      <li>
        <div>
          title(parcel)
          <small>
            <a href="/parcels/{parcel.number}">"#{parcel.number}"</a> " · Lent by {parcel.rep}"
          </small>
        </div>
        <div class="amount">
          <span class="number">
            <strong>{rupees(parcel.still_out)}</strong>
            if parcel.still_out < parcel.value { " of {rupees(parcel.value)}" }
          </span>
          <StageBadge parcel={parcel}/>
        </div>
        <div class="action">
          if parcel.may_settle {
            <SettleButton dialogs={dialogs} parcel={parcel} class="small"/>
            <PartButton dialogs={dialogs} parcel={parcel} class="small"/>
          }
        </div>
      </li>
    }
  </ul>
}
