// The parts that forms share.
import time { Date }

const usual_term_days = 7

// An input and its label. If what's typed is refused, Stet puts the reason after the label, inside
// the div.
pub view Field(label: Str, ...input) {<div><label>{label} <input .../></label></div>}

pub view RupeeField(label: Str, is_required: Bool = true, ...input) {
  <div>
    <label>
      "{label} (₹)" <input inputmode="numeric" autocomplete="off" required={is_required} .../>
    </label>
  </div>
}

// For a new parcel.
pub view DueField(today: Date) {
  <Field label="Due date" name="due" type="date" value={today.plus_days(usual_term_days)} required/>
}

pub view Buttons(accept: Str, is_refused: Bool = false, on.cancel) {
  <footer>
    <button type="button" on.click={on.cancel()}>"Cancel"</button>
    <button class="primary" disabled={is_refused}>{accept}</button>
  </footer>
}
