// A jeweler, as the book saves one. There's no rung or balance here, since those are worked out
// from the parcels.
import unicode

// A form shows the message that follows each `where`.
pub type BusinessName = Text
  where not it.is_blank() and it.char_count() <= 80, "Enter a name of up to 80 characters."

pub type City = Text
  where not it.is_blank() and it.char_count() <= 40, "Enter a city of up to 40 characters."

pub type ContactLine = Text where it.char_count() <= 60, "Keep this to 60 characters."

pub data Details {
  name: BusinessName,
  city: City,
  contact: ContactLine = "",
  phone: ContactLine = "",
}

pub data Jeweler { details: Details, added_by: Text }

// A name is read in two ways, since "&" is both a word and punctuation. Dropping those three
// letters wherever they come would do for both, but would mistake "Anand" for "A. N.".
pub type Reading = with_and | without_and

pub type Identity = (Int, Text, Text)

// Two entries are for the same business if this is equal for either reading.
pub fn Details.identity(self, reading: Reading) -> Identity {
  (Int(reading), comparable(@name, reading), comparable(@city, reading))
}

fn comparable(name: Str, reading: Reading) -> Text {
  spelled_out = name.replace("&", " and ")
  var key = ""
  for typed in unicode.split_where(spelled_out, is_ignored) {
    word = unicode.name_key(unicode.nfkc(typed))  // A pasted name can be in bold or wide letters.
    if reading is :without_and and word == "and" { continue }
    for char in word.chars {
      if unicode.digit_value(char) is some(digit) {
        key.add("{digit}")
      } else {
        key.push_char(char)
      }
    }
  }

  key
}

// Unicode counts some apostrophes as letters, and some characters that don't show as accents.
fn is_ignored(char: Char) -> Bool {
  not unicode.is_word_char(char)
    or char is '\u{2b9}'..='\u{2bf}'
    or unicode.is_default_ignorable(char)
}
