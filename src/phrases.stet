// Finds phrases in text, however they're spelled as to case, accents, spaces, punctuation and the
// zeros that pad a number, and in any of their readings.
//
// A phrase is found where some whole words of the text, run together, have just its letters and
// digits. So "45-KI-123" is found in "45KI123", but "Ash" isn't found in "Washington".
part proofs/phrases

import unicode
import ./readings

// `is_unpadded` marks letters and digits that have had zeros dropped from them.
type Spelling { letters: List<u8>, is_unpadded: Bool }
type Entry { letters: List<u8>, index: Size, is_unpadded: Bool }

// The entries are sorted by their letters, with no two alike. `phrases` is only for the claims.
pub type Finder { entries: List<Entry>, pub readonly phrases: ProofOnly<List<Text>> }
  claim every phrase in @phrases { phrase.size <= Size.max_items() }
  claim is_ascending(@entries)
  claim every entry in @entries {
    entry.index < @phrases.size
      and known_spellings(@phrases[entry.index]) is some(spellings)
      and spells(spellings, entry.letters)
      and entry.letters.size > 0
  }
  claim every phrase in @phrases {
    known_spellings(phrase) is some(spellings) and has_all(@entries, spellings)
  }

spec fn spells(spellings: [Spelling], letters: [u8]) -> Bool {
  any spelling in spellings { spelling.letters == letters }
}

spec fn has_all(entries: [Entry], spellings: [Spelling]) -> Bool {
  every spelling in spellings {
    spelling.letters.size == 0 or any entry in entries { entry.letters == spelling.letters }
  }
}

// What the search has to find, said without its index.
pub spec fn gives(text: Str, phrase: Str) -> Bool {
  opaque
  known_wordings(text) is some(wordings)
    and known_spellings(phrase) is some(spellings)
    and any all_words in wordings {
      any spelling in spellings {
        spelling.letters.size > 0 and has_stretch(all_words, spelling.letters)
      }
    }
}

pub spec fn are_spelled_alike(a: Str, b: Str) -> Bool {
  known_spellings(a) is some(first)
    and known_spellings(b) is some(second)
    and any spelling in first {
      spelling.letters.size > 0 and spells(second, spelling.letters)
    }
}

// To a proof, these are none if the call runs out of memory, so the claims always have a value.
fn known_wordings(text: Str) -> List<List<Text>>? { wordings_of(text) }
fn known_spellings(phrase: Str) -> List<Spelling>? { spellings_of(phrase) }

spec fn has_stretch(all_words: [Text], letters: [u8]) -> Bool {
  any start in 0..all_words.size { begins_with(all_words[start..], letters) }
}

spec fn begins_with(all_words: [Text], letters: [u8]) -> Bool {
  any count in 1..all_words.size + 1 { all_words[..count].join("") == letters }
}

// Of phrases that are spelled alike, only the first is ever reported. But "Site 1" comes before an
// earlier "Site 01", which is only spelled that way without its padding.
pub fn Finder.new(phrases: [Text]) -> Finder {
  claim result.phrases == phrases

  var entries = List<Entry>()
  for index, phrase in phrases {
    invariant every done in phrases[..index] {
      known_spellings(done) is some(spellings) and has_all(entries, spellings)
    }

    add_entries(edit entries, spellings_of(phrase), index)
  }

  entries.sort_by(entry => entry.is_unpadded)
  Finder { entries: sorted_without_repeats(entries), phrases: proof_only(phrases) }
}

fn add_entries(edit entries: List<Entry>, spellings: [Spelling], index: Size) {
  claim has_all(entries, spellings)
  claim every entry in old entries { entries.has(entry) }
  claim every entry in entries {
    (old entries).has(entry)
      or (entry.index == index and entry.letters.size > 0 and spells(spellings, entry.letters))
  }

  for Spelling { letters, is_unpadded } in spellings {
    if not letters.is_empty() { entries.push(Entry { letters, index, is_unpadded }) }
  }
}

fn sorted_without_repeats(take entries: List<Entry>) -> List<Entry> {
  claim is_ascending(result)
  claim every kept in result { (old entries).has(kept) }
  claim every entry in old entries {
    any kept in result { kept.letters == entry.letters }
  }

  entries.sort_by(entry => entry.letters[..])
  proof one_of_each_is_kept(entries)
  entries.dedup_by(entry => entry.letters[..])
  entries
}

// Returns the index of each phrase that's in the text, once, in the order that they're met.
pub fn Finder.find(self, text: Str) -> List<Size> {
  // It finds only phrases that the text gives, and misses none.
  claim every index in result { index < @phrases.size and gives(text, @phrases[index]) }
  claim every phrase in @phrases {
    if gives(text, phrase) {
      any index in result { are_spelled_alike(@phrases[index], phrase) }
    }
  }

  prove every phrase in @phrases {
    if gives(text, phrase) {
      any entry in @entries { stands_for(entry, @phrases, phrase, text) }
    }
  }

  find_in_wordings(@entries, wordings_of(text))
}

fn find_in_wordings(entries: [Entry], wordings: [List<Text>]) -> List<Size> {
  proved require is_ascending(entries)
  claim every index in result {
    any entry in entries {
      entry.index == index and any all_words in wordings { has_stretch(all_words, entry.letters) }
    }
  }

  claim every entry in entries {
    every all_words in wordings {
      if has_stretch(all_words, entry.letters) { result.has(entry.index) }
    }
  }

  var found = Set<Size>()
  for all_words in wordings { found.extend(find_in_words(entries, all_words)) }
  found.keys()
}

fn find_in_words(entries: [Entry], all_words: [Text]) -> List<Size> {
  proved require is_ascending(entries)
  claim every index in result {
    any entry in entries {
      entry.index == index and has_stretch(all_words, entry.letters)
    }
  }

  claim every entry in entries {
    if has_stretch(all_words, entry.letters) { result.has(entry.index) }
  }

  var found = Set<Size>()
  for start in 0..all_words.size {
    invariant every entry in entries {
      every done in 0..start {
        if begins_with(all_words[done..], entry.letters) { found.has(entry.index) }
      }
    }

    add_phrases_at_start(edit found, entries, all_words[start..])
  }

  found.keys()
}

fn add_phrases_at_start(edit found: Set<Size>, entries: [Entry], all_words: [Text]) {
  proved require is_ascending(entries)
  claim every index in old found { found.has(index) }
  claim every index in found {
    (old found).has(index) or any entry in entries {
      entry.index == index and begins_with(all_words, entry.letters)
    }
  }

  claim every entry in entries {
    if begins_with(all_words, entry.letters) { found.has(entry.index) }
  }

  // The candidates are the entries that begin with the `matched` bytes that have been read.
  var candidates = entries, matched = 0
  for count, word in all_words {
    invariant matched == all_words[..count].join("").size

    // No entry that the words so far could begin has been dropped.
    invariant are_those_with(candidates, entries, all_words[..count].join(""))

    spec read = all_words[..count].join("")
    proof joined_grows(all_words, count)
    spec before = candidates
    candidates = continuing_with(candidates, matched, word)
    proof narrowing(entries, before, candidates, read, word)
    shortest = candidates.first() else break
    matched += word.size
    proof only_the_first_is_whole(candidates, read + word.bytes)
    if shortest.letters.size == matched { found.add(shortest.index) }
  }
}

fn continuing_with(candidates: [Entry], at: Size, word: [u8]) -> [Entry] {
  proved require is_ascending_from(candidates, at)
  claim are_those_continuing(result, candidates, at, word)

  start = candidates.partition_point(entry => entry.letters[at..] < word)
  rest = candidates[start..]
  proof continuations_are_adjacent(candidates, at, word)
  rest[..rest.partition_point(entry => entry.letters[at..].starts_with(word))]
}

// The words of each reading of the text, with and without padding. Both are needed, since the zeros
// in "1,005" only look like it.
fn wordings_of(text: Str) -> List<List<Text>> {
  written = written_wordings(text)
  unpadded = unpadded_wordings(written)
  written + unpadded
}

// The letters and digits of each wording of the phrase.
fn spellings_of(phrase: Str) -> List<Spelling> {
  written = written_wordings(phrase)
  written.map(all_words => Spelling.of(all_words, is_unpadded: false))
    + unpadded_wordings(written).map(all_words => Spelling.of(all_words, is_unpadded: true))
}

fn Spelling.of(all_words: [Text], is_unpadded: Bool) -> Spelling {
  Spelling { letters: all_words.join("").into_bytes(), is_unpadded }
}

fn written_wordings(text: Str) -> List<List<Text>> {
  readings.of(text).map(reading => words(reading))
}

// Leaves out the wordings that have no padding.
fn unpadded_wordings(wordings: [List<Text>]) -> List<List<Text>> {
  wordings
    .filter(all_words => all_words.any(word => without_padding(word) != word))
    .map(all_words => all_words.map(word => "{without_padding(word)}"))
}

// A run of digits is a word of its own. If it's all zeros, one is kept.
fn without_padding(word: Str) -> Str {
  (zeros, rest) = unicode.split_prefix_where(word, c => unicode.digit_value(c) == 0)
  if rest.is_empty() and zeros.chars.last() is some(zero) {
    zeros.last_bytes(zero.utf8_size())
  } else {
    rest
  }
}

type Kind = upper | lower | digit | caseless | accent | separator

// Many Native languages write a glottal stop, which people also type as an apostrophe or leave out.
// So ʔ counts as punctuation, as do modifier letters such as ʼ and the ʻokina.
fn kind_of(c: Char) -> Kind {
  if c is 'ʔ' | 'ɂ' | 'Ɂ' | 'ꞌ' | 'Ꞌ' { return :separator }
  match unicode.category(c) {
    :uppercase_letter | :titlecase_letter => :upper
    :lowercase_letter => :lower
    :decimal_number => :digit
    :other_letter => :caseless
    :nonspacing_mark | :spacing_mark | :enclosing_mark => :accent
    else => :separator
  }
}

// A break in the wrong place can't hide a phrase, but a missing one can. So "nearEagle2" is three
// words, and each syllabic or Chinese character is one.
table continues_word(previous: Kind, next: Kind) -> Bool {
  :upper | :upper or :lower => true
  :lower | :lower           => true
  :digit | :digit           => true
  _      | _                => false
}

// Unicode doesn't count a stroke as an accent, but people leave it off in the same way.
table without_stroke(c: Char) -> Char {
  'ⱥ'                                    => 'a'
  'ƀ'                                    => 'b'
  'ȼ' or 'ꞓ'                             => 'c'
  'đ'                                    => 'd'
  'ɇ' or 'ꬳ'                             => 'e'
  'ꞙ'                                    => 'f'
  'ǥ' or 'ꞡ'                             => 'g'
  'ħ'                                    => 'h'
  'ı' or 'ɨ'                             => 'i'
  'ɉ'                                    => 'j'
  'ꝁ' or 'ꝃ' or 'ꞣ'                      => 'k'
  'ł' or 'ƚ' or 'ɫ' or 'ɬ' or 'ⱡ' or 'ꝉ' => 'l'
  'ꞥ'                                    => 'n'
  'ø' or 'ɵ'                             => 'o'
  'ᵽ'                                    => 'p'
  'ꝙ'                                    => 'q'
  'ɍ' or 'ꞧ'                             => 'r'
  'ꞩ'                                    => 's'
  'ŧ' or 'ⱦ'                             => 't'
  'ʉ' or 'ꞹ'                             => 'u'
  'ꝟ'                                    => 'v'
  'ɏ'                                    => 'y'
  'ƶ'                                    => 'z'
  else                                   => c
}

// NFKD turns a mark such as ¹ or ™ into plain characters, which would join the word before it.
fn with_marks_apart(text: Str) -> Text {
  var spaced = ""
  for c in text.chars {
    match unicode.category(c) {
      :other_number | :other_symbol | :currency_symbol | :modifier_letter => spaced.add(" {c} ")
      else => spaced.push_char(c)
    }
  }

  spaced
}

fn words(text: Str) -> List<Text> {
  var found = List<Text>(), previous = Kind.separator
  for c in unicode.nfkd(with_marks_apart(text)).chars {
    kind = kind_of(c)
    if kind == :accent { continue }
    if kind != :separator {
      if not continues_word(previous, kind) { found.push("") }
      edit word = found[found.size - 1]
      folded = unicode.fold_char(c)
      if folded == 'ß' { word.add("ss") } else { word.push_char(without_stroke(folded)) }
    }

    previous = kind
  }

  found
}
