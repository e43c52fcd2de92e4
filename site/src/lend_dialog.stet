// Lending a parcel to a jeweler.
import time { Date }
import widgets/dialog { Dialog }
import widgets/toasts
import ../../share/rupees { rupees }
import ../../src/jeweler_row { JewelerRow }
import ../../src/jewelers
import ../../src/parcels
import ./forms { Buttons, DueField, Field, RupeeField }
import ./marks { WhyNoRoom }

// This follows the jeweler's room, whether or not the screen still lists them.
pub view LendDialog(chosen: JewelerRow, today: Date, on.close) {
  live latest = Server.jewelers.one(chosen.id)
  live jeweler = @latest?.jeweler else chosen

  <Dialog aria-label="Lend a parcel" on.close={on.close()}>
    // allow(unchecked-edit): it adds a parcel, and only suggests a due date.
    <form
      key={@jeweler.id}
      on.submit={
        number = await Server.parcels.lend(@jeweler.id, form)
        toasts.show("Parcel #{number} is out with {@jeweler.details.name}.", kind: :success)
        on.close()
      }
    >
      <hgroup>
        <h2>"Lend to {@jeweler.details.name} of {@jeweler.details.city}"</h2>
        <p>
          "There's room for "
          <strong>{rupees(@jeweler.room)}</strong>
          " of their {rupees(@jeweler.limit)} limit."
        </p>
      </hgroup>
      if @jeweler.room == 0 and Server.parcels.lend.pending.is_empty() {
        <WhyNoRoom jeweler={@jeweler}/>
      }
      <Field
        label="Stones"
        name="stones"
        placeholder="12 rounds, 6.20 ct, E–F VS"
        required
        autocomplete="off"
      />
      <div class="field-pair">
        <RupeeField label="Value" name="value"/>
        <DueField today={today}/>
      </div>
      <Buttons accept="Lend the parcel" on.cancel={on.close()}/>
    </form>
  </Dialog>
}
