// Splits text into the words that the search compares, without their case, accents, punctuation or
// the zeros that pad a number. The claims take these words as given, so all this is only tested.
import unicode
import ./readings

// Returns the words of each reading of the text, with and without padding. Both are needed, since
// the zeros in "1,005" only look like it.
pub fn of(text: Str) -> List<List<Text>> {
  written = written_wordings(text)
  unpadded = unpadded_wordings(written)
  written + unpadded
}

// The letters and digits of each wording of a phrase, run together.
pub data Spellings { written: List<List<u8>>, unpadded: List<List<u8>> }

pub fn Spellings.of(phrase: Str) -> Spellings {
  written = written_wordings(phrase)
  Spellings { written: run_together(written), unpadded: run_together(unpadded_wordings(written)) }
}

fn run_together(wordings: [List<Text>]) -> List<List<u8>> {
  wordings.map(all_words => all_words.join("").into_bytes())
}

fn written_wordings(text: Str) -> List<List<Text>> {
  readings.of(text).map(reading => words(reading))
}

// Leaves out the wordings that have no padding.
fn unpadded_wordings(wordings: [List<Text>]) -> List<List<Text>> {
  wordings
    .filter(all_words => all_words.any(word => without_padding(word) != word))
    .map(all_words => all_words.map(word => "{without_padding(word)}"))
}

// A run of digits is a word of its own. If it's all zeros, one is kept.
fn without_padding(word: Str) -> Str {
  (zeros, rest) = unicode.split_prefix_where(word, c => unicode.digit_value(c) == 0)
  if rest.is_empty() and zeros.chars.last() is some(zero) {
    zeros.last_bytes(zero.utf8_size())
  } else {
    rest
  }
}

type Kind = upper | lower | digit | caseless | accent | separator

// Many Native languages write a glottal stop, which people also type as an apostrophe or leave out.
// So ʔ counts as punctuation, as do modifier letters such as ʼ and the ʻokina.
fn kind_of(c: Char) -> Kind {
  if c is 'ʔ' | 'ɂ' | 'Ɂ' | 'ꞌ' | 'Ꞌ' { return :separator }
  match unicode.category(c) {
    :uppercase_letter | :titlecase_letter => :upper
    :lowercase_letter => :lower
    :decimal_number => :digit
    :other_letter => :caseless
    :nonspacing_mark | :spacing_mark | :enclosing_mark => :accent
    else => :separator
  }
}

// A break in the wrong place can't hide a phrase, but a missing one can. So "nearEagle2" is three
// words, and each syllabic or Chinese character is one.
table continues_word(previous: Kind, next: Kind) -> Bool {
  :upper | :upper or :lower => true
  :lower | :lower           => true
  :digit | :digit           => true
  _      | _                => false
}

// Unicode doesn't count a stroke as an accent, but people leave it off in the same way.
table without_stroke(c: Char) -> Char {
  'ⱥ'                                    => 'a'
  'ƀ'                                    => 'b'
  'ȼ' or 'ꞓ'                             => 'c'
  'đ'                                    => 'd'
  'ɇ' or 'ꬳ'                             => 'e'
  'ꞙ'                                    => 'f'
  'ǥ' or 'ꞡ'                             => 'g'
  'ħ'                                    => 'h'
  'ı' or 'ɨ'                             => 'i'
  'ɉ'                                    => 'j'
  'ꝁ' or 'ꝃ' or 'ꞣ'                      => 'k'
  'ł' or 'ƚ' or 'ɫ' or 'ɬ' or 'ⱡ' or 'ꝉ' => 'l'
  'ꞥ'                                    => 'n'
  'ø' or 'ɵ'                             => 'o'
  'ᵽ'                                    => 'p'
  'ꝙ'                                    => 'q'
  'ɍ' or 'ꞧ'                             => 'r'
  'ꞩ'                                    => 's'
  'ŧ' or 'ⱦ'                             => 't'
  'ʉ' or 'ꞹ'                             => 'u'
  'ꝟ'                                    => 'v'
  'ɏ'                                    => 'y'
  'ƶ'                                    => 'z'
  else                                   => c
}

// NFKD turns a mark such as ¹ or ™ into plain characters, which would join the word before it.
fn with_marks_apart(text: Str) -> Text {
  var spaced = ""
  for c in text.chars {
    match unicode.category(c) {
      :other_number | :other_symbol | :currency_symbol | :modifier_letter => spaced.add(" {c} ")
      else => spaced.push_char(c)
    }
  }

  spaced
}

fn words(text: Str) -> List<Text> {
  var found = List<Text>(), previous = Kind.separator
  for c in unicode.nfkd(with_marks_apart(text)).chars {
    kind = kind_of(c)
    if kind == :accent { continue }
    if kind != :separator {
      if not continues_word(previous, kind) { found.push("") }
      edit word = found[found.size - 1]
      folded = unicode.fold_char(c)
      if folded == 'ß' { word.add("ss") } else { word.push_char(without_stroke(folded)) }
    }

    previous = kind
  }

  found
}
