// A screen's dialogs for settling a parcel and recording a part, and the buttons that open them.
import time { Date }
import ../../src/parcel_row { ParcelRow }
import ./part_dialog { PartDialog }
import ./settle_dialog { SettleDialog }

// The parcel that each dialog is open for. These are two vars, so that a late reply to one dialog
// can't close the other.
pub helper parcel_dialogs() {
  pub var settling: ParcelRow? = none
  pub var recording_part_of: ParcelRow? = none

  pub fn set_settling(parcel: ParcelRow?) { @settling = parcel }
  pub fn set_recording_part_of(parcel: ParcelRow?) { @recording_part_of = parcel }
}

// Draw this from the screen, and not from the parcel's row, which may go while someone is typing.
pub view ParcelDialogs(dialogs: parcel_dialogs, today: Date) {
  if dialogs.recording_part_of is some(parcel) {
    <PartDialog chosen={parcel} on.close={dialogs.set_recording_part_of(none)}/>
  }
  if dialogs.settling is some(parcel) {
    <SettleDialog chosen={parcel} today={today} on.close={dialogs.set_settling(none)}/>
  }
}

pub view SettleButton(dialogs: parcel_dialogs, parcel: ParcelRow, ...button) {
  <button aria-label="Settle #{parcel.number}" on.click={dialogs.set_settling(parcel)} ...>
    "Settle"
  </button>
}

pub view PartButton(dialogs: parcel_dialogs, parcel: ParcelRow, ...button) {
  <button
    aria-label="Record a part of #{parcel.number}"
    on.click={dialogs.set_recording_part_of(parcel)}
    ...
  >
    "Record a part"
  </button>
}
