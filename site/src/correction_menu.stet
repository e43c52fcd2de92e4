// The corrections that this person may make to a parcel, and the dialog that asks why.
import calls { Seen }
import icons { Icon }
import time { Date }
import widgets/dialog { Dialog }
import widgets/menus { Menu, MenuItem }
import ../../share/rupees { Share }
import ../../src/corrections { Reason }
import ../../src/parcel_row { ParcelRow, Version }
import ./amount_fields { AmountFields, entered }
import ./forms { Buttons, Field }
import ./wording

table Kind | title: Str              | effect: Str {
  move_due | "Move the due date"     | "They'll be judged by the new date."
  void     | "Void this parcel"      | "This is for a parcel that was recorded by mistake, and can't be undone."
  amounts  | "Correct the amounts"   | "The settlement keeps its day and its turn. Their rung changes only if an on-time purchase appears or vanishes."
  reopen   | "Reopen the settlement" | "This is for a settlement that didn't happen or has the wrong day. The parcel is out again, and its next settlement counts as new, which can change their rung. For a mistyped amount, use “Correct the amounts” instead."
}

pub view CorrectionMenu(parcel: ParcelRow) {
  live decision = calls.deciding_on(parcel.version)
  live offered = Kind.all.filter(kind => is_allowed(parcel, kind))
  var chosen: Kind? = none
  var bought: Share? = none
  var returned: Share? = none

  fn choose(kind: Kind) {
    @chosen = kind
    @bought = none
    @returned = none
  }

  action correct(kind: Kind, reason: Reason, due: Date?) {
    skip if running

    match kind {
      :move_due => await Server.corrections.move_due(
        @decision.seen,
        due else panic("its field is required"),
        reason,
      )
      :void => await Server.corrections.void(@decision.seen, reason)
      :amounts => await Server.corrections.correct_amounts(
        @decision.seen,
        entered(@bought),
        entered(@returned),
        reason,
      )
      :reopen => await Server.corrections.reopen(@decision.seen, reason)
    }

    @chosen = none
  }

  if not @offered.is_empty() {
    <Menu>
      view label() { "Correct" <Icon name={icons.chevron_down}/> }
      for kind in @offered key kind {
        <MenuItem on.click={choose(kind)}>"{kind.title}…"</MenuItem>
      }
    </Menu>
  }
  if @chosen is some(kind) {
    <Dialog aria-label="Correct a parcel" on.close={@chosen = none}>
      <form key={parcel.number} on.submit={correct(kind, form)}>
        <hgroup><h2>{kind.title}</h2><p>{kind.effect}</p></hgroup>
        if kind is :move_due {
          <Field label="New due date" name="due" type="date" value={parcel.due} required/>
        }
        if kind is :amounts {
          if parcel.bought is some(was_bought) and parcel.returned is some(was_returned) {
            <p>"The book has {wording.amounts(was_bought, was_returned)}."</p>
          }
          <AmountFields total={parcel.value} bought={edit @bought} returned={edit @returned}/>
        }
        <Field label="Reason" name="reason" required autocomplete="off"/>
        <Buttons accept={kind.title} on.cancel={@chosen = none}/>
      </form>
    </Dialog>
  }
}

fn is_allowed(parcel: ParcelRow, kind: Kind) -> Bool {
  match kind {
    :move_due => parcel.may_move_due
    :void => parcel.may_void
    :amounts => parcel.may_correct_amounts
    :reopen => parcel.may_reopen
  }
}
