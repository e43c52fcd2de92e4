// The corrections that this person may make to a parcel, and the dialog for the one they choose.
import calls
import icons { Icon }
import widgets/dialog { Dialog }
import widgets/menus { Menu, MenuItem }
import ../../src/parcel_row { ParcelRow }
import ../../src/parcels { ParcelRecord }
import ./correction_forms { AmountsForm, Kind, MoveDueForm, ReopenForm, StrikeOutForm, VoidForm }

pub view CorrectionMenu(record: ParcelRecord) {
  // A form's own decision would miss a change from before it was opened.
  live decision = calls.deciding_on(record.parcel.version)
  live seen = @decision.seen
  live offered = Kind.all.filter(kind => is_allowed(record.parcel, kind))
  var chosen: Kind? = none

  fn close() { @chosen = none }

  if not @offered.is_empty() {
    <Menu>
      view label() { "Correct" <Icon name={icons.chevron_down}/> }
      for kind in @offered key kind {
        <MenuItem on.click={@chosen = kind}>"{kind.title}…"</MenuItem>
      }
    </Menu>
  }
  if @chosen is some(kind) {
    <Dialog aria-label="Correct a parcel" on.close={close()}>
      match kind {
        :move_due => <MoveDueForm seen={@seen} due={record.parcel.due} on.close={close()}/>
        :void => <VoidForm seen={@seen} on.close={close()}/>
        :amounts => <AmountsForm seen={@seen} record={record} on.close={close()}/>
        :strike_out => <StrikeOutForm seen={@seen} record={record} on.close={close()}/>
        :reopen => <ReopenForm seen={@seen} on.close={close()}/>
      }
    </Dialog>
  }
}

fn is_allowed(parcel: ParcelRow, kind: Kind) -> Bool {
  match kind {
    :move_due => parcel.may_move_due
    :void => parcel.may_void
    :amounts => parcel.may_correct_amounts or parcel.may_correct_part
    :strike_out => parcel.may_strike_out_part
    :reopen => parcel.may_reopen
  }
}
