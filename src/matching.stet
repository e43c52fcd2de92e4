// Decides whether two entries are for the same business, and which cities are one.
import unicode
import ./jeweler { Details }

// Two entries match if they read alike in any of these ways. No one way would do, since "M/s Shah"
// has to match both "Shah" and "M. S. Shah", which don't match each other. So a name is read in
// short, without its title or its legal ending, as well as in full.
//
// It's also read with and without "and", since "&" is both a word and punctuation. Dropping those
// three letters wherever they come would do for both, but would mistake "Anand" for "A. N.".
//
// The order matters. If a name matches two jewelers, its refusal names the one that the earlier
// reading finds. So for "M/s Shah" that's "Shah", and not "M. S. Shah".
pub table Reading   | is_short: Bool | keeps_and: Bool {
  short_with_and    | true           | true
  short_without_and | true           | false
  full_with_and     | false          | true
  full_without_and  | false          | false
}

// How an entry reads in one of those ways. `reading` is that one's position in the table.
pub data Identity { reading: Int, name: Text, city: Text }

pub Identity is Ordered

pub fn identity(details: Details, reading: Reading) -> Identity {
  name = if reading.is_short {
    short_name(details.name, reading)
  } else {
    reading.words(details.name)
  }

  Identity {
    reading: Int(reading),
    name: in_one_spelling(run_together(name)),
    city: run_together(reading.words(details.city)),
  }
}

// This is equal for cities that differ only in case, spaces or punctuation, which includes "&".
// It's never empty, since a table's filter can't choose a blank.
pub fn city_key(city: Str) -> Text {
  letters = run_together(plain_words(city))
  if letters.is_empty() { "-" } else { letters }
}

// The words of a business's name, without its title or its legal ending.
fn short_name(name: Str, reading: Reading) -> List<Text> {
  all = reading.words(name)
  start = if begins_with_m_s(name) { 2 } else if all.first() == "messrs" { 1 } else { 0 }
  last = all.find_last_where(word => word is not "pvt" | "private" | "ltd" | "limited" | "llp")
    else return all
  if last < start { return all }
  all[start..=last]
}

// Without the slash, which may be a wide one, those letters are someone's initials.
fn begins_with_m_s(name: Str) -> Bool {
  [before, after, ..] =
    unicode.split_where(name, char => char is '/' | '\u{ff0f}') else return false
  words_with_and(before) == ["m"] and words_with_and(after).first() == "s"
}

// This takes the letters run together, so that no space or punctuation can hide a spelling.
fn in_one_spelling(letters: Str) -> Text {
  letters.replace("jewellers", "jewelers").replace("jewellery", "jewelry")
}

// ## Words

fn Reading.words(self, text: Str) -> List<Text> {
  if @keeps_and { words_with_and(text) } else { plain_words(text).filter(word => word != "and") }
}

fn words_with_and(text: Str) -> List<Text> { plain_words(text.replace("&", " and ")) }

// Drops all punctuation, even "&", and any difference of case or of bold or wide letters.
fn plain_words(text: Str) -> List<Text> {
  unicode.split_where(text, is_ignored)
    .map(typed => unicode.name_key(unicode.nfkc(typed)))
    .filter(word => not word.is_empty())
}

// Unicode counts some apostrophes as letters, and some characters that don't show as accents.
fn is_ignored(char: Char) -> Bool {
  not unicode.is_word_char(char)
    or char is '\u{2b9}'..='\u{2bf}'
    or unicode.is_default_ignorable(char)
}

// Joins the words with nothing between them, and writes every script's digits as 0 to 9.
fn run_together(words: [Text]) -> Text {
  var letters = ""
  for word in words {
    for char in word.chars {
      if unicode.digit_value(char) is some(digit) {
        letters.add("{digit}")
      } else {
        letters.push_char(char)
      }
    }
  }

  letters
}
