// A jeweler, as the book saves one. There's no rung or balance here, since those are worked out
// from the parcels.
import unicode

// A form shows the message that follows each `where`.
pub type BusinessName = Text
  where not it.is_blank() and it.char_count() <= 80, "Enter a name of up to 80 characters."

pub type City = Text
  where not it.is_blank() and it.char_count() <= 40, "Enter a city of up to 40 characters."

pub type ContactLine = Text where it.char_count() <= 60, "Keep this to 60 characters."

pub data Details {
  name: BusinessName,
  city: City,
  contact: ContactLine = "",
  phone: ContactLine = "",
}

pub data Jeweler { details: Details, added_by: Text }

// A name is read with and without "and", since "&" is both a word and punctuation. Dropping those
// three letters wherever they come would do for both, but would mistake "Anand" for "A. N.".
//
// It's also read both in short and in full, since "M/s Shah" has to match "Shah" and "M. S. Shah",
// which don't match each other.
pub table Reading   | keeps_and: Bool | is_short: Bool {
  with_and          | true            | false
  without_and       | false           | false
  short_with_and    | true            | true
  short_without_and | false           | true
}

pub type Identity = (Int, Text, Text)

// Two entries are for the same business if this is equal for any reading.
pub fn Details.identity(self, reading: Reading) -> Identity {
  name = if reading.is_short { short_name(@name, reading) } else { words_of(@name, reading) }
  (Int(reading), in_one_spelling(comparable(name)), comparable(words_of(@city, reading)))
}

// This is equal for cities that differ only in case, spaces or punctuation, which includes "&".
// It's never empty, since a table's filter can't choose a blank.
pub fn Details.city_key(self) -> Text {
  letters = comparable(words_of(@city.replace("&", " "), :with_and))
  if letters.is_empty() { "-" } else { letters }
}

// This takes the letters run together, so that no space or punctuation can hide a spelling.
fn in_one_spelling(letters: Str) -> Text {
  letters.replace("jewellers", "jewelers").replace("jewellery", "jewelry")
}

// The words of a business's name, without its title or its legal ending.
fn short_name(name: Str, reading: Reading) -> List<Text> {
  all = words_of(name, reading)
  start = if begins_with_m_s(name) { 2 } else if all.first() == "messrs" { 1 } else { 0 }
  last = all.find_last_where(word => word is not "pvt" | "private" | "ltd" | "limited" | "llp")
    else return all
  if last < start { return all }
  all[start..=last]
}

// Without the slash, which may be a wide one, those letters are someone's initials.
fn begins_with_m_s(name: Str) -> Bool {
  [before, after, ..] =
    unicode.split_where(name, char => char is '/' | '\u{ff0f}') else return false
  words_of(before, :with_and) == ["m"] and words_of(after, :with_and).first() == "s"
}

fn words_of(name: Str, reading: Reading) -> List<Text> {
  spelled_out = name.replace("&", " and ")
  unicode.split_where(spelled_out, is_ignored)
    // It may be pasted in bold or wide letters.
    .map(typed => unicode.name_key(unicode.nfkc(typed)))
    .filter(word => not word.is_empty() and (reading.keeps_and or word != "and"))
}

fn comparable(name: [Text]) -> Text {
  var key = ""
  for word in name {
    for char in word.chars {
      if unicode.digit_value(char) is some(digit) {
        key.add("{digit}")
      } else {
        key.push_char(char)
      }
    }
  }

  key
}

// Unicode counts some apostrophes as letters, and some characters that don't show as accents.
fn is_ignored(char: Char) -> Bool {
  not unicode.is_word_char(char)
    or char is '\u{2b9}'..='\u{2bf}'
    or unicode.is_default_ignorable(char)
}
