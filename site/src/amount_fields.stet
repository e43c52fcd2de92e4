// The fields for what was bought and returned, which should add up to `total`. Returned follows
// Bought unless it was typed, so that a slip in either is refused.
import calls
import ../../share/rupees { Share }
import ./forms { RupeeField }

pub view AmountFields(total: Int, edit bought: Share?, edit returned: Share?) {
  // `returned` can't tell this, since it's also none for text that isn't an amount.
  var is_returned_typed = false

  fn return_the_rest() {
    if @is_returned_typed { return }
    @returned = if @bought is some(bought) { Share.of(total - bought) } else { none }
  }

  fn buy(amount: Int) {
    @bought = Share.of(amount)
    @is_returned_typed = false
    return_the_rest()
  }

  <div class="field-pair">
    <RupeeField label="Bought" value={edit @bought} on.input={return_the_rest()}/>
    <RupeeField
      label="Returned"
      value={edit @returned}
      on.input={@is_returned_typed = not value.is_blank()}
    />
  </div>
  <div class="row">
    <button type="button" class="small" on.click={buy(total)}>"Bought it all"</button>
    <button type="button" class="small" on.click={buy(0)}>"Returned it all"</button>
  </div>
}

// A browser lets a required field through if it holds just a space.
pub fn entered(amount: Share?) -> Share { amount else fail calls.invalid("Enter both amounts.") }
