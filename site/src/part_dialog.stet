// Recording some of a parcel as bought or returned, while the rest stays out.
import calls
import time { Date }
import widgets/dialog { Dialog }
import widgets/toasts
import ../../share/rupees { Share, rupees }
import ../../src/parcel_row { ParcelRow }
import ../../src/parts { PartStones }
import ./following { following_parcel }
import ./forms { Buttons, Field, RupeeField }
import ./wording

pub view PartDialog(chosen: ParcelRow, on.close) {
  live latest = following_parcel(chosen, is_sending: not Server.parts.record.pending.is_empty())
  live parcel = @latest.parcel
  var earlier_day: Date? = none

  action save(bought: Share?, returned: Share?, stones: PartStones) {
    skip if running

    await Server.parts.record(
      @latest.seen,
      bought else 0,
      returned else 0,
      stones,
      @earlier_day,
    ) catch e {
      // Two people may well be recording the same stones, so this doesn't just say to try again.
      if e.code == "changed_elsewhere" {
        fail calls.invalid(
          "This parcel has changed since you saw it. Check that this part isn't already recorded."
        )
      }

      fail e
    }

    toasts.show("A part of parcel #{chosen.number} is recorded.", kind: :success)
    await on.close()
  }

  <Dialog aria-label="Record a part of a parcel" on.close={on.close()}>
    <form key={chosen.number} on.submit={save(form)}>
      <hgroup>
        <h2>"Record a part from {@parcel.jeweler}"</h2>
        <p>
          "Parcel #{@parcel.number}, with "
          <strong>{rupees(@parcel.still_out)}</strong>
          " still out, due {wording.date(@parcel.due)}."
        </p>
      </hgroup>
      <div class="field-pair">
        <RupeeField label="Bought" name="bought" placeholder="0" is_required={false}/>
        <RupeeField label="Returned" name="returned" placeholder="0" is_required={false}/>
      </div>
      <Field label="Which stones (optional)" name="stones" autocomplete="off"/>
      if @parcel.may_backdate or @earlier_day is not none {
        <Field label="Its day, if not today" type="date" value={edit @earlier_day}/>
      }
      if @latest.refusal is some(reason) {
        <p class="alert danger" role="alert">{reason}</p>
      } else {
        <p class="alert">"The rest stays out, and their rung doesn't change until it's settled."</p>
      }
      <Buttons
        accept="Record the part"
        is_refused={@latest.refusal is not none}
        on.cancel={on.close()}
      />
    </form>
  </Dialog>
}
