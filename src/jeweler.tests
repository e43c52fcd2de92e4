type Lettering = plain | capitals | full_width | bold
type Numerals = latin | devanagari | gujarati | tamil
type Filler = nothing | space | dot | dash | curly | accent | modifier | trademark | hidden
type Joiner = ampersand | wide_ampersand | word | plus | comma | left_out

// The habits of one typist and their keyboard. `filler` goes between the letters of a word.
data Typist { lettering: Lettering, numerals: Numerals, filler: Filler, joiner: Joiner }

table letter_a(lettering: Lettering) -> Char {
  :plain      => 'a'
  :capitals   => 'A'
  :full_width => 'Ａ'
  :bold       => '𝐀'
}

table zero(numerals: Numerals) -> Char {
  :latin      => '0'
  :devanagari => '०'
  :gujarati   => '૦'
  :tamil      => '௦'
}

table filling(filler: Filler) -> Str {
  :nothing   => ""
  :space     => "\u{a0}"
  :dot       => ". "
  :dash      => "–"
  :curly     => "’"
  :accent    => "´"
  :modifier  => "\u{2bc}"
  :trademark => "™"
  :hidden    => "\u{200b}"
}

table joining(joiner: Joiner) -> Str {
  :ampersand      => "&"
  :wide_ampersand => " ＆ "
  :word           => " And "
  :plus           => " + "
  :comma          => ", "
  :left_out       => " "
}

fn Typist.write(self, word: Str) -> Text {
  characters = word.bytes.map(byte => {
    code = if byte.is_digit() {
      Int(zero(@numerals)) + Int(byte - '0')
    } else {
      Int(letter_a(@lettering)) + Int(byte - 'a')
    }

    Text("{Char.of(code) else never}")
  })

  characters.join(filling(@filler))
}

// Some of these hold the letters of "and", or differ from another only by those.
const words: List<Text> = ["shah", "shahs", "anand", "an", "chand", "ch", "24", "42"]

type WordIndex = Int where 0 <= it < 8
data Shop { first: WordIndex, second: WordIndex, city: WordIndex }

fn Typist.enter(self, shop: Shop) -> Details {
  Details {
    name: @write(words[shop.first]) + joining(@joiner) + @write(words[shop.second]),
    city: @write(words[shop.city]),
  }
}

fn are_same(a: Details, b: Details) -> Bool {
  Reading.all.any(reading => a.identity(reading) == b.identity(reading))
}

fn names_match(a: Str, b: Str) -> Bool {
  are_same(Details { name: a, city: "Pune" }, Details { name: b, city: "Pune" })
}

expect names_match(" P. C.  Shah & Sons", each("pc shah and sons", "pcshahandsons"))
expect names_match(each("Shah's 24", "“Shah’s” – 24", "Shahs\u{a0}24\u{200b}\u{fe0f}"), "shahs24")
expect not names_match("शाह", each("मेहता", "शाही"))

test "a shop is the same shop, whoever types it" (shop: Shop, one: Typist, other: Typist) {
  expect are_same(one.enter(shop), other.enter(shop))
}

test "shops with different words stay apart" (shop: Shop, word: WordIndex, typist: Typist) {
  changed =
    each(Shop { ..shop, first: word }, Shop { ..shop, second: word }, Shop { ..shop, city: word })
  expect are_same(typist.enter(shop), typist.enter(changed)) == (changed == shop)
}
