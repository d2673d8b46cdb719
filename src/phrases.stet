// Finds phrases in text, however they're spelled as to case, accents, spaces and punctuation.
//
// A phrase is found where some whole words of the text, run together, have just its letters and
// digits. So "45-KI-123" is found in "45KI123", but "Ash" isn't found in "Washington".
import unicode

type Entry { letters: List<u8>, index: Size }

// The entries are sorted by their letters, with no two alike.
pub type Finder { entries: List<Entry> }

// Of phrases that are spelled alike, only the first is ever reported.
pub fn Finder.new(phrases: [Text]) -> Finder {
  var entries = List<Entry>()
  for index, phrase in phrases {
    letters = words(phrase).join("").into_bytes()
    if not letters.is_empty() { entries.push(Entry { letters, index }) }
  }

  entries.sort_by(entry => entry.letters[..])
  entries.dedup_by(entry => entry.letters[..])
  Finder { entries }
}

// Returns the index of each phrase that's in the text, once, in the order that they're met.
pub fn Finder.find(self, text: Str) -> List<Size> {
  all_words = words(text)
  var found = Set<Size>()
  for start in 0..all_words.size {
    // The candidates are the entries that begin with the `matched` bytes that have been read.
    var candidates = @entries[..], matched = 0
    for word in all_words[start..] {
      candidates = continuing_with(candidates, matched, word)
      shortest = candidates.first() else break
      matched += word.size
      if shortest.letters.size == matched { found.add(shortest.index) }
    }
  }

  found.keys()
}

fn continuing_with(candidates: [Entry], at: Size, word: [u8]) -> [Entry] {
  rest = candidates[candidates.partition_point(entry => entry.letters[at..] < word)..]
  rest[..rest.partition_point(entry => entry.letters[at..].starts_with(word))]
}

type Kind = upper | lower | digit | caseless | accent | separator

// Many Native languages write a glottal stop, which people also type as an apostrophe or leave out.
// So ʔ counts as punctuation, as do modifier letters such as ʼ and the ʻokina.
fn kind_of(c: Char) -> Kind {
  if c is 'ʔ' | 'ɂ' | 'Ɂ' | 'ꞌ' | 'Ꞌ' { return :separator }
  match unicode.category(c) {
    :uppercase_letter | :titlecase_letter => :upper
    :lowercase_letter => :lower
    :decimal_number => :digit
    :other_letter => :caseless
    :nonspacing_mark | :spacing_mark | :enclosing_mark => :accent
    else => :separator
  }
}

// A break in the wrong place can't hide a phrase, but a missing one can. So "nearEagle2" is three
// words, and each syllabic or Chinese character is one.
table continues_word(previous: Kind, next: Kind) -> Bool {
  :upper | :upper or :lower => true
  :lower | :lower           => true
  :digit | :digit           => true
  _      | _                => false
}

// Unicode doesn't count a stroke as an accent, but people leave it off in the same way.
table without_stroke(c: Char) -> Char {
  'ł' or 'ɫ' or 'ɬ' or 'ƚ' => 'l'
  'ɨ' or 'ı'               => 'i'
  'ø'                      => 'o'
  'ʉ'                      => 'u'
  else                     => c
}

fn words(text: Str) -> List<Text> {
  var found = List<Text>(), previous = Kind.separator
  for c in unicode.nfkd(text).chars {
    kind = kind_of(c)
    if kind == :accent { continue }
    if kind != :separator {
      if not continues_word(previous, kind) { found.push("") }
      found[found.size - 1].push_char(without_stroke(unicode.fold_char(c)))
    }

    previous = kind
  }

  found
}
