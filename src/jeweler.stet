// A jeweler, as the book saves one. There's no rung or balance here, since those are worked out
// from the parcels.

// A form shows the message that follows each `where`.
pub type BusinessName = Text
  where not it.is_blank() and it.char_count() <= 80, "Enter a name of up to 80 characters."

pub type City = Text
  where not it.is_blank() and it.char_count() <= 40, "Enter a city of up to 40 characters."

pub type ContactLine = Text where it.char_count() <= 60, "Keep this to 60 characters."

pub data Details {
  name: BusinessName,
  city: City,
  contact: ContactLine = "",
  phone: ContactLine = "",
}

pub data Jeweler { details: Details, added_by: Text }
