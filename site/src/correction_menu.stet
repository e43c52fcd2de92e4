// The corrections that this person may make to a parcel, and the dialog that asks why.
import calls { Seen }
import icons { Icon }
import time { Date }
import widgets/dialog { Dialog }
import widgets/menus { Menu, MenuItem }
import ../../share/rupees { Amounts, Share }
import ../../src/corrections { Reason }
import ../../src/parcel_row { ParcelRow, PartRow, Version }
import ../../src/parcels { ParcelRecord }
import ./amount_fields { AmountFields, entered }
import ./forms { Buttons, Field }
import ./wording

table Kind   | title: Str              | effect: Str {
  move_due   | "Move the due date"     | "They'll be judged by the new date."
  void       | "Void this parcel"      | "This is for a parcel that was recorded by mistake, and can't be undone."
  amounts    | "Correct the amounts"   | "It keeps its total, its day and its turn. Their rung changes only if an on-time purchase appears or vanishes."
  strike_out | "Strike out a part"     | "This is for a part that didn't happen, or has the wrong day or total. Its value is out again, even if that takes them over their limit, and it can't be brought back."
  reopen     | "Reopen the settlement" | "This is for a settlement that didn't happen or has the wrong day. The parcel is out again, less any parts, and its next settlement counts as new, which can change their rung. For a mistyped amount, use “Correct the amounts” instead."
}

pub view CorrectionMenu(record: ParcelRecord) {
  live decision = calls.deciding_on(record.parcel.version)
  live offered = Kind.all.filter(kind => is_allowed(record.parcel, kind))
  var chosen: Kind? = none
  var bought: Share? = none
  var returned: Share? = none

  // With none, it's the settlement whose amounts are corrected.
  var part_number: Int? = none
  live amounts = amounts_in_book(record, @part_number)

  fn choose(kind: Kind) {
    @chosen = kind
    choose_part(
      if record.parcel.version.is_out and record.parts is [only] { only.number } else { none }
    )
  }

  fn choose_part(number: Int?) {
    @part_number = number
    @bought = none
    @returned = none
  }

  action correct(kind: Kind, reason: Reason, due: Date?) {
    skip if running

    match kind {
      :move_due => await Server.corrections.move_due(
        @decision.seen,
        due else panic("its field is required"),
        reason,
      )
      :void => await Server.corrections.void(@decision.seen, reason)
      :amounts if @part_number is some(number) => await Server.corrections.correct_part(
        @decision.seen,
        number,
        entered(@bought),
        entered(@returned),
        reason,
      )
      :amounts => await Server.corrections.correct_amounts(
        @decision.seen,
        entered(@bought),
        entered(@returned),
        reason,
      )
      :strike_out => {
        number = @part_number else fail calls.invalid("Choose a part.")
        await Server.corrections.strike_out_part(@decision.seen, number, reason)
      }
      :reopen => await Server.corrections.reopen(@decision.seen, reason)
    }

    @chosen = none
  }

  if not @offered.is_empty() {
    <Menu>
      view label() { "Correct" <Icon name={icons.chevron_down}/> }
      for kind in @offered key kind {
        <MenuItem on.click={choose(kind)}>"{kind.title}…"</MenuItem>
      }
    </Menu>
  }
  if @chosen is some(kind) {
    <Dialog aria-label="Correct a parcel" on.close={@chosen = none}>
      <form key={record.parcel.number} on.submit={correct(kind, form)}>
        <hgroup><h2>{kind.title}</h2><p>{kind.effect}</p></hgroup>
        if kind is :move_due {
          <Field label="New due date" name="due" type="date" value={record.parcel.due} required/>
        }
        if kind is :amounts | :strike_out
            and (not record.parts.is_empty() or @part_number is not none) {
          <PartPicker
            parts={record.parts}
            chosen={@part_number}
            offers_settlement={kind is :amounts and record.parcel.may_correct_amounts}
            on.choose={choose_part(value)}
          />
        }
        if kind is :amounts and @amounts is some(in_book) {
          <p>"The book has {wording.amounts(in_book)}."</p>
        }
        if kind is :amounts {
          total = @amounts?.total() else record.parcel.still_out
          <AmountFields
            key={@part_number}
            total={total}
            bought={edit @bought}
            returned={edit @returned}
          />
        }
        <Field label="Reason" name="reason" required autocomplete="off"/>
        <Buttons accept={kind.title} on.cancel={@chosen = none}/>
      </form>
    </Dialog>
  }
}

view PartPicker(parts: [PartRow], chosen: Int?, offers_settlement: Bool, on.choose: Int?) {
  <label>
    "Which one"
    <select value={chosen} required={not offers_settlement} on.change={on.choose(value)}>
      <option value="">
        {if offers_settlement { "The settlement" } else { "Choose a part" }}
      </option>
      for part in parts {
        <option value={part.number}>
          "{wording.part_title(part)}: {wording.amounts(part.amounts)}"
        </option>
      }
      // If someone else strikes it out meanwhile, another part mustn't seem to be chosen.
      if chosen is some(number) and not parts.any(part => part.number == number) {
        <option value={number}>"Part {number}, which has been struck out"</option>
      }
    </select>
    if parts.first_where(part => part.number == chosen) is some(shown) {
      <small>{shown.stones}</small>
    }
  </label>
}

fn is_allowed(parcel: ParcelRow, kind: Kind) -> Bool {
  match kind {
    :move_due => parcel.may_move_due
    :void => parcel.may_void
    :amounts => parcel.may_correct_amounts or parcel.may_correct_part
    :strike_out => parcel.may_strike_out_part
    :reopen => parcel.may_reopen
  }
}

// What was bought and returned in that part, or else in the settlement.
fn amounts_in_book(record: ParcelRecord, part_number: Int?) -> Amounts? {
  number = part_number else return record.settlement
  record.parts.first_where(part => part.number == number)?.amounts
}
