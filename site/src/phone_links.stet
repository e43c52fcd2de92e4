// A phone field as it was typed, with a link for each number in it.
import unicode

const separators = ascii_set("/,;")
const spacing = ascii_set("/,; ")
const fewest_digits = 7

pub view PhoneLinks(phone: Str) {
  for i, piece in pieces_of(phone) key i {
    if link_for(piece) is some(link) { <a href={link}>{piece}</a> } else { "{piece}" }
  }
}

// Cuts the field into its parts, and the separators and spaces around them.
fn pieces_of(phone: Str) -> List<Text> {
  var pieces = List<Text>(), end = 0
  while end < phone.size {
    start = phone.skip(end, spacing)
    pieces.push(phone[end..start])
    end = start + (phone[start..].find_in(separators) else (phone.size - start))
    while end > start and phone[end - 1] == ' ' { end -= 1 }
    pieces.push(phone[start..end])
  }

  pieces
}

fn link_for(part: Str) -> Href? {
  if not is_number(part) { return none }

  // A word ends the number, so the digits of "ext 12" or "after 11" aren't dialed.
  number = unicode.split_where(part, unicode.is_letter).first_where(is_number) else part

  // `Href.tel` only takes the digits 0 to 9, and the usual punctuation.
  Href.tel(number) else Href.tel("{if number.has('+') { "+" } else { "" }}{digits_of(number)}")
}

fn is_number(text: Str) -> Bool { digits_of(text).size >= fewest_digits }

fn digits_of(text: Str) -> Text {
  var digits = ""
  for char in text.chars {
    if unicode.digit_value(char) is some(digit) { digits.add("{digit}") }
  }

  digits
}

test "any text is shown whole, and each part with seven digits is a link" (
  parts: List<(Text, u32)>,
) {
  phone = parts.map(((text, number)) => Text("{text}{number}")).join(each("/", " , ", ";;", ""))
  pieces = pieces_of(phone)
  expect pieces.join("") == phone
  expect pieces.count(piece => link_for(piece) is not none)
    == unicode.split_where(phone, char => char is '/' | ',' | ';').count(is_number)
}
