// A jeweler, as the book saves one. There's no rung or balance here, since those are worked out
// from the parcels.
import unicode

// A form shows the message that follows each `where`.
pub type BusinessName = Text
  where not it.is_blank() and it.char_count() <= 80, "Enter a name of up to 80 characters."

pub type City = Text
  where not it.is_blank() and it.char_count() <= 40, "Enter a city of up to 40 characters."

pub type ContactLine = Text where it.char_count() <= 60, "Keep this to 60 characters."

pub data Details {
  name: BusinessName,
  city: City,
  contact: ContactLine = "",
  phone: ContactLine = "",
}

pub data Jeweler { details: Details, added_by: Text }

// Two entries are for the same business if only case, spaces or punctuation tell them apart.
pub fn Details.identity(self) -> (Text, Text) { (comparable(@name), comparable(@city)) }

// A phone curls an apostrophe as it's typed, and a pasted name can have characters that don't show.
fn comparable(name: Str) -> Text {
  var key = ""
  for char in unicode.name_key(name).replace("&", "and").chars {
    if unicode.is_word_char(char) and not unicode.is_default_ignorable(char) { key.push_char(char) }
  }

  key
}

expect comparable(" P. C.  Shah & Sons") == comparable("pc shah and sons")
expect comparable(each("Shah's 24", "“Shah’s” – 24", "Shahs\u{a0}24\u{200b}\u{fe0f}")) == "shahs24"
expect comparable("शाह") != comparable(each("मेहता", "शाही"))
