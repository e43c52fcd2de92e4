// A form for each kind of correction.
import calls { Seen }
import time { Date }
import ../../share/rupees { Amounts, Share }
import ../../src/corrections { Reason }
import ../../src/parcel_row { Version }
import ../../src/parcels { ParcelRecord }
import ./amount_fields { AmountFields, entered }
import ./forms { Buttons, Field }
import ./part_picker { PartPicker, only_part }
import ./wording

pub table Kind | title: Str              | effect: Str {
  move_due     | "Move the due date"     | "They'll be judged by the new date."
  void         | "Void this parcel"      | "This is for a parcel that was recorded by mistake, and can't be undone."
  amounts      | "Correct the amounts"   | "It keeps its total, its day and its turn. Their rung changes only if an on-time purchase appears or vanishes."
  strike_out   | "Strike out a part"     | "This is for a part that didn't happen, or has the wrong day or total. Its value is out again, even if that takes them over their limit, and it can't be brought back."
  reopen       | "Reopen the settlement" | "This is for a settlement that didn't happen or has the wrong day. The parcel is out again, less any parts, and its next settlement counts as new, which can change their rung. For a mistyped amount, use “Correct the amounts” instead."
}

// Every correction says what it will do, and asks why. `children` are its other fields.
view CorrectionForm(kind: Kind, children: view(), on.cancel, ...form) {
  <form key={1} ...>
    <hgroup><h2>{kind.title}</h2><p>{kind.effect}</p></hgroup>
    children()
    <Field label="Reason" name="reason" required autocomplete="off"/>
    <Buttons accept={kind.title} on.cancel={on.cancel()}/>
  </form>
}

pub view MoveDueForm(seen: Seen<Version>, due: Date, on.close) {
  <CorrectionForm
    kind={:move_due}
    on.submit={
      await Server.corrections.move_due(seen, form)
      await on.close()
    }
    on.cancel={on.close()}
  >
    <Field label="New due date" name="due" type="date" value={due} required/>
  </CorrectionForm>
}

pub view VoidForm(seen: Seen<Version>, on.close) {
  <CorrectionForm
    kind={:void}
    on.submit={
      await Server.corrections.void(seen, form)
      await on.close()
    }
    on.cancel={on.close()}
  />
}

pub view ReopenForm(seen: Seen<Version>, on.close) {
  <CorrectionForm
    kind={:reopen}
    on.submit={
      await Server.corrections.reopen(seen, form)
      await on.close()
    }
    on.cancel={on.close()}
  />
}

pub view StrikeOutForm(seen: Seen<Version>, record: ParcelRecord, on.close) {
  var picked_part = only_part(record)

  fn save(reason: Reason) {
    number = @picked_part else fail calls.invalid("Choose a part.")
    await Server.corrections.strike_out_part(seen, number, reason)
    await on.close()
  }

  <CorrectionForm kind={:strike_out} on.submit={await save(form)} on.cancel={on.close()}>
    <PartPicker
      parts={record.parts}
      picked={@picked_part}
      offers_settlement={false}
      on.pick={@picked_part = value}
    />
  </CorrectionForm>
}

// ## Correcting the amounts

// Whose amounts are being corrected.
type Target = not_chosen | settlement | part(number: Int)

// This follows the parcel, which someone else may settle or reopen while the form is open. With no
// part to choose, it's still the settlement, so that the server can say why that's refused.
fn target_of(record: ParcelRecord, picked_part: Int?) -> Target {
  if picked_part is some(number) { return :part(number) }
  if record.settlement is none and not record.parts.is_empty() { :not_chosen } else { :settlement }
}

fn amounts_in_book(record: ParcelRecord, target: Target) -> Amounts? {
  match target {
    :not_chosen => none
    :settlement => record.settlement
    :part(number) => record.parts.first_where(part => part.number == number)?.amounts
  }
}

pub view AmountsForm(seen: Seen<Version>, record: ParcelRecord, on.close) {
  var picked_part = only_part(record)
  var bought: Share? = none
  var returned: Share? = none
  live target = target_of(record, @picked_part)
  live in_book = amounts_in_book(record, @target)

  fn pick(number: Int?) {
    @picked_part = number
    @bought = none
    @returned = none
  }

  fn save(reason: Reason) {
    (new_bought, new_returned) = (entered(@bought), entered(@returned))
    match @target {
      :not_chosen => fail calls.invalid("Choose a part.")
      :settlement =>
        await Server.corrections.correct_amounts(seen, new_bought, new_returned, reason)
      :part(number) =>
        await Server.corrections.correct_part(seen, number, new_bought, new_returned, reason)
    }

    await on.close()
  }

  // allow(unchecked-edit): its one named field is the reason, which starts blank.
  <CorrectionForm kind={:amounts} on.submit={await save(form)} on.cancel={on.close()}>
    <PartPicker
      parts={record.parts}
      picked={@picked_part}
      offers_settlement={record.parcel.may_correct_amounts}
      on.pick={pick(value)}
    />
    if @in_book is some(amounts) { <p>"The book has {wording.amounts(amounts)}."</p> }
    <AmountFields
      key={@picked_part}
      total={@in_book?.total() else record.parcel.still_out}
      bought={edit @bought}
      returned={edit @returned}
    />
  </CorrectionForm>
}
