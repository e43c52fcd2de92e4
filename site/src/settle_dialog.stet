// Recording what a jeweler bought from a parcel, and what they returned.
import time { Date }
import widgets/dialog { Dialog }
import widgets/toasts
import ../../share/ladder { Outcome, outcome }
import ../../share/rupees { Share, rupees }
import ../../src/parcel_row { ParcelRow }
import ../../src/parcels { Settled }
import ../../src/passing_on { Onward }
import ./amount_fields { AmountFields, entered }
import ./following { following_parcel }
import ./forms { Buttons, Field }
import ./onward_fields { OnwardFields }
import ./wording

data Entry { bought: Share, returned: Share, day: Date?, onward: Onward? }

pub view SettleDialog(chosen: ParcelRow, today: Date, on.close) {
  live is_idle =
    Server.parcels.settle.pending.is_empty() and Server.passing_on.record.pending.is_empty()
  live latest = following_parcel(chosen, is_sending: not @is_idle)

  <Dialog aria-label="Settle a parcel" on.close={on.close()}>
    <SettleForm
      parcel={@latest.parcel}
      today={today}
      refusal={@latest.refusal}
      on.cancel={on.close()}
      on.settle={
        name = copy @latest.parcel.jeweler
        Entry { bought, returned, day, onward } = value
        if onward is some(next) {
          passed = await Server.passing_on.record(@latest.seen, bought, returned, day, next)
          lent = "Parcel #{passed.number} is out with {passed.jeweler}."
          toasts.show("{news(name, passed.settled)} {lent}", duration: 8s)
        } else {
          settled = await Server.parcels.settle(@latest.seen, bought, returned, day)
          toasts.show(news(name, settled), duration: 8s)
        }

        on.close()
      }
    />
  </Dialog>
}

view SettleForm(parcel: ParcelRow, today: Date, refusal: Text?, on.settle: Entry, on.cancel) {
  var bought: Share? = none
  var returned: Share? = none
  var earlier_day: Date? = none
  var is_passing_on = false
  live has_parts = parcel.version.parts > 0
  live bought_in_all = @bought.map(amount => (parcel.bought else 0) + amount)

  fn entry(onward: Onward?) -> Entry {
    Entry { bought: entered(@bought), returned: entered(@returned), day: @earlier_day, onward }
  }

  fn pass_on(onward: Onward) { await on.settle(entry(onward)) }

  // allow(unchecked-edit): the named fields add a parcel, and only suggest its stones and due date.
  <form
    key={parcel.number}
    on.submit={if @is_passing_on { await pass_on(form) } else { await on.settle(entry(none)) }}
  >
    <hgroup>
      <h2>"Settle with {parcel.jeweler}"</h2>
      <p>
        if @has_parts {
          "Parcel #{parcel.number}, with "
          <strong>{rupees(parcel.still_out)}</strong>
          " of {rupees(parcel.value)} still out"
        } else {
          "Parcel #{parcel.number}, worth " <strong>{rupees(parcel.value)}</strong>
        }
        ", due {wording.date(parcel.due)}."
      </p>
    </hgroup>
    <AmountFields total={parcel.still_out} bought={edit @bought} returned={edit @returned}/>
    if parcel.may_backdate or @earlier_day is not none {
      <Field label="Settled on, if not today" type="date" value={edit @earlier_day}/>
    }
    if refusal is none {
      if not parcel.version.is_out {
        // Nothing is out any more, and their reply is still to come.
        <p class="alert" role="status">"Recording the settlement…"</p>
      } else if (@bought else 0) > parcel.still_out {
        <p class="alert danger" role="status">
          if @has_parts {
            "That's more than is still out."
          } else {
            "That's more than the parcel is worth."
          }
        </p>
      } else {
        <Forecast
          how={@bought_in_all.map(amount => outcome(parcel.due, @earlier_day else today, amount))}
          has_returned={@returned is not none}
        />
      }
    }
    <label>
      <input type="checkbox" checked={edit @is_passing_on}/> "Pass the returned stones on"
    </label>
    if @is_passing_on { <OnwardFields parcel={parcel} today={today}/> }
    if refusal is some(reason) { <p class="alert danger" role="alert">{reason}</p> }
    <Buttons
      accept={if @is_passing_on { "Settle and pass on" } else { "Record the settlement" }}
      is_refused={refusal is not none}
      on.cancel={on.cancel()}
    />
  </form>
}

view Forecast(how: Outcome?, has_returned: Bool) {
  <p class="alert" class.success={how == :bought} class.warning={how == :late} role="status">
    match how {
      none if has_returned => "Enter what they bought."
      none => "Enter what they bought, and the rest is filled in as returned."
      some(:bought) => "On time, with a purchase. They climb a rung, unless they're at the top."
      some(:all_returned) => "On time, with nothing bought. They stay on their rung."
      some(:late) => "This is late. They drop a rung, unless they're on the first."
    }
  </p>
}

fn news(name: Str, settled: Settled) -> Text {
  Settled { old_rung, rung, rung_name, limit } = settled
  verb = if rung > old_rung {
    "climbs to"
  } else if rung < old_rung {
    "drops to"
  } else {
    "stays on"
  }

  "{name} {verb} {rung_name}, with a limit of {rupees(limit)}."
}
