// A list of parcels that are out, each with its buttons for settling it or recording a part.
import time { Date }
import ../../share/rupees { rupees }
import ../../src/parcel_row { ParcelRow }
import ./marks { StageBadge }
import ./part_dialog { PartButton }
import ./settle_dialog { SettleButton }

// `title` draws what each row begins with.
pub view ParcelList(
  parcels: [ParcelRow],
  today: Date,
  title: view(ParcelRow),
  empty: Str,
  on.settle: ParcelRow,
  on.record_part: ParcelRow,
) {
  if parcels.is_empty() { <p class="empty">{empty}</p> }
  <ul class="list entries parcels">
    for parcel in parcels {
      <li>
        <div>
          title(parcel)
          <small>
            <a href="/parcels/{parcel.number}">"#{parcel.number}"</a> " · Lent by {parcel.rep}"
          </small>
        </div>
        <div class="amount">
          <span class="number">
            <strong>{rupees(parcel.still_out)}</strong>
            if parcel.still_out < parcel.value { " of {rupees(parcel.value)}" }
          </span>
          <StageBadge parcel={parcel}/>
        </div>
        <div class="action">
          if parcel.may_settle {
            <SettleButton number={parcel.number} class="small" on.click={on.settle(parcel)}/>
            <PartButton number={parcel.number} class="small" on.click={on.record_part(parcel)}/>
          }
        </div>
      </li>
    }
  </ul>
}
