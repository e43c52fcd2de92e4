// Money, which is always a whole number of rupees.

const hundred_crore = 1_000_000_000

// What a parcel is worth, or a rung allows.
pub type Value = Int where 1 <= it <= hundred_crore, "Enter whole rupees, from ₹1 to ₹100 crore."

// The part of a parcel that was bought or returned, which may be none of it.
pub type Share = Int where 0 <= it <= hundred_crore, "Enter whole rupees, from ₹0 to ₹100 crore."

// How a part or a settlement is split.
pub data Amounts { bought: Int, returned: Int }

pub fn Amounts.total(self) -> Int { @bought + @returned }

// Groups the digits in thousands, lakhs and crores, whatever the reader's language.
pub fn rupees(amount: Int) -> Text {
  digits = "{amount.abs()}"
  var text: Text = if amount < 0 { "-₹" } else { "₹" }
  for position, digit in digits.bytes {
    left = digits.size - position
    if position > 0 and left >= 3 and left % 2 == 1 { text.add(",") }
    text.push_char(Char(digit))
  }

  text
}

expect rupees(0) == "₹0" and rupees(999) == "₹999" and rupees(-1_000) == "-₹1,000"
expect rupees(99_999) == "₹99,999" and rupees(100_000) == "₹1,00,000"
expect rupees(123_456_789) == "₹12,34,56,789"
