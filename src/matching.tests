type Lettering = plain | capitals | full_width | bold
type Numerals = latin | devanagari | gujarati | tamil
type Filler = nothing | space | dot | dash | curly | accent | modifier | trademark | hidden
type Joiner = ampersand | wide_ampersand | word | plus | comma | left_out

// The habits of one typist and their keyboard. `filler` goes between the letters of a word.
data Typist { lettering: Lettering, numerals: Numerals, filler: Filler, joiner: Joiner }

table letter_a(lettering: Lettering) -> Char {
  :plain      => 'a'
  :capitals   => 'A'
  :full_width => 'Ａ'
  :bold       => '𝐀'
}

table zero(numerals: Numerals) -> Char {
  :latin      => '0'
  :devanagari => '०'
  :gujarati   => '૦'
  :tamil      => '௦'
}

table filling(filler: Filler) -> Str {
  :nothing   => ""
  :space     => "\u{a0}"
  :dot       => ". "
  :dash      => "–"
  :curly     => "’"
  :accent    => "´"
  :modifier  => "\u{2bc}"
  :trademark => "™"
  :hidden    => "\u{200b}"
}

table joining(joiner: Joiner) -> Str {
  :ampersand      => "&"
  :wide_ampersand => " ＆ "
  :word           => " And "
  :plus           => " + "
  :comma          => ", "
  :left_out       => " "
}

fn Typist.write(self, word: Str) -> Text {
  characters = word.bytes.map(byte => {
    code = if byte.is_digit() {
      Int(zero(@numerals)) + Int(byte - '0')
    } else {
      Int(letter_a(@lettering)) + Int(byte - 'a')
    }

    Text("{Char.of(code) else never}")
  })

  characters.join(filling(@filler))
}

// Some of these hold the letters of "and", or differ from another only by those.
const words: List<Text> = ["shah", "shahs", "anand", "an", "chand", "ch", "24", "42"]

type WordIndex = Int where 0 <= it < 8
data Shop { first: WordIndex, second: WordIndex, city: WordIndex }

fn Typist.enter(self, shop: Shop) -> Details {
  Details {
    name: @write(words[shop.first]) + joining(@joiner) + @write(words[shop.second]),
    city: @write(words[shop.city]),
  }
}

fn are_same(a: Details, b: Details) -> Bool {
  Reading.all.any(reading => identity(a, reading) == identity(b, reading))
}

fn names_match(a: Str, b: Str) -> Bool {
  are_same(Details { name: a, city: "Pune" }, Details { name: b, city: "Pune" })
}

expect names_match(" P. C.  Shah & Sons", each("pc shah and sons", "pcshahandsons"))
expect names_match(each("Shah's 24", "“Shah’s” – 24", "Shahs\u{a0}24\u{200b}\u{fe0f}"), "shahs24")
expect not names_match("शाह", each("मेहता", "शाही"))

test "a shop is the same shop, whoever types it" (shop: Shop, one: Typist, other: Typist) {
  expect are_same(one.enter(shop), other.enter(shop))
}

test "shops with different words stay apart" (shop: Shop, word: WordIndex, typist: Typist) {
  changed =
    each(Shop { ..shop, first: word }, Shop { ..shop, second: word }, Shop { ..shop, city: word })
  expect are_same(typist.enter(shop), typist.enter(changed)) == (changed == shop)
}

table Title  | text: Str {
  none_given | ""
  slash      | "M/s "
  capitals   | "“M/S."
  spaced     | "m / s "
  wide       | "Ｍ\u{ff0f}ｓ "
  messrs     | "Messrs. "
}

type Ending = pvt | private | ltd | limited | llp

table Trade | british: Str | american: Str {
  people    | "jewellers"  | "jewelers"
  wares     | "jewellery"  | "jewelry"
}

// How formally a shop's name is given.
data Letterhead { title: Title, is_british: Bool, ending: Ending?, last_ending: Ending? }

fn Typist.enter_formally(self, shop: Shop, trade: Trade, style: Letterhead) -> Details {
  // These only count as whole words, so nothing goes between their letters.
  tidy = Typist { ..self, filler: :nothing }
  spelled = tidy.write(if style.is_british { trade.british } else { trade.american })
  var name: Text = "{style.title.text}{@enter(shop).name} {spelled}"
  for ending in [style.ending, style.last_ending] {
    if ending is some(word) { name.add(" {tidy.write(word.name)}.") }
  }

  Details { ..@enter(shop), name }
}

test "a shop is the same shop, however formally it's named" (
  shop: Shop,
  trade: Trade,
  one: (Typist, Letterhead),
  other: (Typist, Letterhead),
) {
  expect are_same(
    one.0.enter_formally(shop, trade, one.1),
    other.0.enter_formally(shop, trade, other.1),
  )
}

test "a title or an ending doesn't make two shops one" (
  shop: Shop,
  word: WordIndex,
  typist: Typist,
  style: Letterhead,
) {
  changed =
    each(Shop { ..shop, first: word }, Shop { ..shop, second: word }, Shop { ..shop, city: word })
  trade = each(Trade.people, Trade.wares)
  expect are_same(
    typist.enter_formally(shop, :people, style),
    typist.enter_formally(changed, trade, style),
  ) == (changed == shop and trade == :people)
}

test "only whole words are left out, and only in their place in a business's name" {
  expect not names_match(
    "Shah",
    each(
      "MS Shah",
      "M. S. Shah",
      "M S/Shah",
      "M/Shah",
      "M/sShah",
      "MessrsShah",
      "Shah M/s",
      "Messrs M/s Shah",
      "Ltd Shah",
      "ShahLtd",
    ),
  )
  expect not names_match(
    "Shah Gems",
    each("Shah Private Gems", "Shah Messrs Gems", "Shah M/s Gems"),
  )
  expect not names_match("Shah Unlimited", "Shah Un")
  expect names_match("ShahJewellers", "ShahJewelers")
  expect not are_same(
    Details { name: "Shah", city: "Pune" },
    Details { name: "Shah", city: each("M/s Pune", "Pune Ltd") },
  )
}

test "no word is left out if nothing would remain" {
  bare = ["M/s", "Messrs", "Ltd", "Private", "Private Limited", "M/s Ltd", "Messrs & LLP", "-"]
  (one, other) = (each(0..bare.size), each(0..bare.size))
  expect names_match(bare[one], bare[other]) == (one == other)
}

test "names that only spacing or punctuation tells apart match, whatever their words" (
  shop: Shop,
  trade: Trade,
  typist: Typist,
  style: Letterhead,
) {
  name = typist.enter_formally(shop, trade, style).name
  expect names_match(name, name.replace("/", "").replace(".", "").replace(" ", ""))
}

table Mark    | text: Str {
  nothing     | ""
  space       | " "
  wide_space  | "\u{3000}"
  apostrophe  | "'"
  curly       | "’"
  modifier    | "\u{2bc}"
  dot         | "."
  slash       | "/"
  ampersand   | "&"
  soft_hyphen | "\u{ad}"
  zero_width  | "\u{200d}"
  selector    | "\u{fe0f}"
}

// One way to type "Jewellers" or "Jewellery". A mark goes before each letter, and after the last.
data Spelling { is_british: Bool, lettering: Lettering, marks: [Mark; 10] }

fn Spelling.of(self, trade: Trade) -> Text {
  typist = Typist { lettering: @lettering, numerals: :latin, filler: :nothing, joiner: :left_out }
  letters = if @is_british { trade.british } else { trade.american }
  var typed = ""
  for i in 0..letters.size { typed.add(@marks[i].text + typist.write(letters[i..i + 1])) }
  typed + @marks[9].text
}

test "a trade is the same however it's spelled, spaced or punctuated, and no other is" (
  one: (Title, Trade, Spelling, Ending?),
  other: (Title, Trade, Spelling, Ending?),
) {
  (before, after) = each(("Soni", ""), ("", "Point"), ("Soni & Sons", "House"))
  names = [one, other].map(((title, trade, spelling, ending)) => {
    Text("{title.text}{before}{spelling.of(trade)}{after} {ending?.name else ""}")
  })

  expect names_match(names[0], names[1]) == (one.1 == other.1)
}

test "the spellings match even where a title or an ending runs into them, and so isn't one" (
  trade: Trade,
  one: Spelling,
  other: Spelling,
) {
  (before, after) = each(("Soni", "Ltd"), ("M/s", "Point"), ("Messrs", "LLP"))
  expect names_match(before + one.of(trade) + after, before + other.of(trade) + after)
  expect not names_match("Soni {trade.british}Ltd", "Soni {one.of(trade)}")
}
