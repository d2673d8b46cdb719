// These try the words through the finder, since what matters is which names are found.
import ./phrases { Finder }

fn is_found(phrase: Str, text: Str) -> Bool { Finder([phrase]).find(text) == [0] }

test "a name is found whatever its case, spacing and punctuation" {
  text = each(
    "Past EAGLE ROCK.",
    "eagle\nrock's north side",
    "(Eagle-Rock)",
    "eaglerock",
    "nearEagleRock2.jpg",
    "Ea\u{ad}gle\u{200b}Rock",
    "Ｅａｇｌｅ Rock",
  )
  expect is_found("Eagle Rock", text)
  expect is_found("45-KI-123", "site 45ki123")
  expect is_found("Weißer Fels", "WEISSER FELS")
}

test "a name is found without its accents and glottal stops" {
  expect is_found("Tsé Bitʼaʼí", each("Tse Bitai", "TSE\u{301} BIT'A’I"))
  expect is_found("Łeezh", "leezh")
  expect is_found("SȾÁUTW̱", "Stautw")
  expect is_found("Kɨɬ Nʉmø", "Kil Numo")
  expect is_found("sdukʷalbixʷ", "Sdukwalbixw")
  expect is_found("ʔalʔal", "the 'al'al")
  expect is_found("ᓄᓇᕗᑦ", "ᓄᓇᕗᑦᒥ")
}

test "what only looks like a tag or an escape is still read as it's written" {
  expect is_found("<Eagle Rock>", "Past Eagle Rock")
  expect is_found("Eagle Rock", each("Past <Eagle Rock>", "100%Eagle Rock", "5% of Eagle%20Rock%"))
}

test "part of a word or of a name isn't a match" {
  expect not is_found("Ash", each("Washington", "Ashford", "cash"))
  expect not is_found("Site 1", "Site 12")
  expect not is_found("Eagle Rock", each("Eagle", "Eagle and rock", ""))
  expect not is_found(each("", " ?! "), "What?!")
}

test "a name with a letter in it is found between any two texts" (
  before: Text,
  rest: Text,
  after: Text,
) {
  expect is_found("x{rest}", "{before} x{rest} {after}")
}

type Letter = u8 where 'a' <= it <= 'z'

table Gap    | text: Str {
  closed     | ""
  space      | " "
  hyphen     | "-"
  apostrophe | "’"
  new_line   | ".\n"
  accent     | "\u{301}"
}

data Style { is_upper: Bool, gap: Gap }

fn Style.of(self, letter: Letter) -> Text {
  plain = "{Char(letter)}"
  "{if @is_upper { plain.upper_ascii() } else { plain }}{@gap.text}"
}

test "any spelling of a name is found by any other" (
  first: Letter,
  rest: List<(Letter, Style, Style)>,
) {
  name = rest.map(((letter, style, _)) => style.of(letter)).join("")
  written = rest.map(((letter, _, style)) => style.of(letter)).join("")
  expect is_found("{Char(first)}{name}", "Past {Char(first)}{written} and on")
}

test "no footnote mark or symbol hides the name that it touches" {
  for code in 0x80..0x3400 {
    mark = Char.of(u32(code)) else continue
    if unicode.category(mark) is :other_number | :other_symbol | :currency_symbol
        | :modifier_letter {
      for name in ["rock", "ROCK", "123"] { expect is_found(name, "{mark}{name}{mark}") }
    }
  }
}

test "a name is found in capitals, whatever its letters" {
  for code in 0x41..0x2c80 {
    letter = Char.of(u32(code)) else continue
    name = "a{letter}a"

    // Greek's iota subscript is ignored like any accent, though in capitals it's a letter.
    is_subscript = unicode.nfkd(name).contains("\u{345}")
    expect is_found(
      name,
      unicode.upper(if is_subscript { unicode.nfkd(name).replace("\u{345}", "") } else { name }),
    )
  }
}

type Padding = Int where 0 <= it <= 25
type Number = Int where 0 <= it <= 1100

// Each script has its ten digits in a row.
table Script | zero: Char {
  latin      | '0'
  full_width | '０'
  devanagari | '०'
}

fn Script.padded(self, number: Number, padding: Padding) -> Text {
  "{"0".repeat(padding)}{number}".bytes
    .map(digit => "{Char.of(u32(Int(@zero) + digit - '0')) else panic("it's a digit")}")
    .join("")
}

test "a site number is found just if its numbers are ours, however either is padded" (
  script: Script,
  ours: (Number, Number),
  other: Number,
  paddings: [Padding; 4],
  gaps: (Gap, Gap),
) {
  theirs = each(ours, (other, ours.1), (ours.0, other))
  name = [script.padded(ours.0, paddings[0]), "KI", script.padded(ours.1, paddings[1])]
  written = [script.padded(theirs.0, paddings[2]), "ki", script.padded(theirs.1, paddings[3])]
  expect is_found(name.join(gaps.0.text), "See {written.join(gaps.1.text)}.") == (theirs == ours)
}

test "a number is found wherever its digits are parted, even before a zero" (number: u32) {
  digits = "{number}"
  at = each(0..digits.size)
  parted = "Camp {digits[..at]},{digits[at..]}"
  expect is_found("Camp {digits}", parted) and is_found(parted, "Camp {digits}")
}
