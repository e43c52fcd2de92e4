// The corrections that this person may make to a parcel, and the dialog that asks why.
import calls { Seen }
import icons { Icon }
import time { Date }
import widgets/dialog { Dialog }
import widgets/menus { Menu, MenuItem }
import ../../src/corrections { Reason }
import ../../src/parcel_row { ParcelRow, Version }
import ./forms { Buttons, Field }

table Kind | title: Str              | effect: Str {
  move_due | "Move the due date"     | "They'll be judged by the new date."
  void     | "Void this parcel"      | "This is for a parcel that was recorded by mistake, and can't be undone."
  reopen   | "Reopen the settlement" | "The parcel is out again, and their rung is worked out afresh."
}

pub view CorrectionMenu(parcel: ParcelRow) {
  live decision = calls.deciding_on(parcel.version)
  live offered = Kind.all.filter(kind => is_allowed(parcel, kind))
  var chosen: Kind? = none

  action correct(kind: Kind, reason: Reason, due: Date?) {
    skip if running

    match kind {
      :move_due => await Server.corrections.move_due(
        @decision.seen,
        due else panic("its field is required"),
        reason,
      )
      :void => await Server.corrections.void(@decision.seen, reason)
      :reopen => await Server.corrections.reopen(@decision.seen, reason)
    }

    @chosen = none
  }

  if not @offered.is_empty() {
    <Menu>
      view label() { "Correct" <Icon name={icons.chevron_down}/> }
      for kind in @offered key kind {
        <MenuItem on.click={@chosen = kind}>"{kind.title}…"</MenuItem>
      }
    </Menu>
  }
  if @chosen is some(kind) {
    <Dialog aria-label="Correct a parcel" on.close={@chosen = none}>
      <form key={parcel.number} on.submit={correct(kind, form)}>
        <hgroup><h2>{kind.title}</h2><p>{kind.effect}</p></hgroup>
        if kind is :move_due {
          <Field label="New due date" name="due" type="date" value={parcel.due} required/>
        }
        <Field label="Reason" name="reason" required autocomplete="off"/>
        <Buttons accept={kind.title} on.cancel={@chosen = none}/>
      </form>
    </Dialog>
  }
}

fn is_allowed(parcel: ParcelRow, kind: Kind) -> Bool {
  match kind {
    :move_due => parcel.may_move_due
    :void => parcel.may_void
    :reopen => parcel.may_reopen
  }
}
