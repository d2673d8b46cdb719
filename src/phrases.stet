// An index that finds phrases in text, in any of the wordings that wordings.stet gives them.
//
// A phrase is found where some whole words of the text, run together, have just its letters and
// digits. So "45-KI-123" is found in "45KI123", but "Ash" isn't found in "Washington".
part proofs/phrases

import ./wordings { Spellings }

type Entry { letters: List<u8>, index: Size }

// The entries are sorted by their letters, with no two alike. `phrases` is only for the claims.
pub type Finder { entries: List<Entry>, pub readonly phrases: ProofOnly<List<Text>> }
  claim every phrase in @phrases { phrase.size <= Size.max_items() }
  claim is_ascending(@entries)
  claim every entry in @entries { spells_its_phrase(entry, @phrases) }
  claim every phrase in @phrases {
    known_spellings(phrase) is some(spellings)
      and has_all(@entries, spellings.written)
      and has_all(@entries, spellings.unpadded)
  }

spec fn spells_its_phrase(entry: Entry, phrases: [Text]) -> Bool {
  entry.index < phrases.size
    and known_spellings(phrases[entry.index]) is some(spellings)
    and spells(spellings, entry.letters)
    and entry.letters.size > 0
}

spec fn spells(spellings: Spellings, letters: [u8]) -> Bool {
  spellings.written.has(letters) or spellings.unpadded.has(letters)
}

spec fn has_all(entries: [Entry], spellings: [List<u8>]) -> Bool {
  every letters in spellings {
    letters.size == 0 or any entry in entries { entry.letters == letters }
  }
}

// What the search has to find, said without its index.
pub spec fn gives(text: Str, phrase: Str) -> Bool {
  opaque
  known_wordings(text) is some(all_wordings)
    and known_spellings(phrase) is some(spellings)
    and any all_words in all_wordings {
      any letters: List<u8> {
        spells(spellings, letters) and letters.size > 0 and has_stretch(all_words, letters)
      }
    }
}

pub spec fn are_spelled_alike(a: Str, b: Str) -> Bool {
  known_spellings(a) is some(first)
    and known_spellings(b) is some(second)
    and any letters: List<u8> {
      letters.size > 0 and spells(first, letters) and spells(second, letters)
    }
}

// To a proof, these are none if the call runs out of memory, so the claims always have a value.
fn known_wordings(text: Str) -> List<List<Text>>? { wordings.of(text) }
fn known_spellings(phrase: Str) -> Spellings? { Spellings.of(phrase) }

spec fn has_stretch(all_words: [Text], letters: [u8]) -> Bool {
  any start in 0..all_words.size { begins_with(all_words[start..], letters) }
}

spec fn begins_with(all_words: [Text], letters: [u8]) -> Bool {
  any count in 1..all_words.size + 1 { all_words[..count].join("") == letters }
}

// Of phrases that are spelled alike, only the first is ever reported. But "Site 1" comes before an
// earlier "Site 01", which is only spelled that way without its padding.
pub fn Finder.new(phrases: [Text]) -> Finder {
  claim result.phrases == phrases

  var written = List<Entry>(), unpadded = List<Entry>()
  for index, phrase in phrases {
    invariant every entry in written { spells_its_phrase(entry, phrases) }
    invariant every entry in unpadded { spells_its_phrase(entry, phrases) }
    invariant every done in phrases[..index] {
      known_spellings(done) is some(spellings)
        and has_all(written, spellings.written)
        and has_all(unpadded, spellings.unpadded)
    }

    spellings = Spellings.of(phrase)
    add_entries(edit written, spellings.written, index)
    add_entries(edit unpadded, spellings.unpadded, index)
  }

  Finder { entries: first_of_each(written + unpadded), phrases: proof_only(phrases) }
}

fn add_entries(edit entries: List<Entry>, spellings: [List<u8>], index: Size) {
  claim has_all(entries, spellings)
  claim every entry in old entries { entries.has(entry) }
  claim every entry in entries {
    (old entries).has(entry)
      or (entry.index == index and entry.letters.size > 0 and spellings.has(entry.letters))
  }

  for letters in spellings {
    if not letters.is_empty() { entries.push(Entry { letters, index }) }
  }
}

// Sorts the entries, and keeps the earliest of those with the same letters. The sort is stable.
fn first_of_each(take entries: List<Entry>) -> List<Entry> {
  claim is_ascending(result)
  claim every kept in result { (old entries).has(kept) }
  claim every entry in old entries {
    any kept in result { kept.letters == entry.letters }
  }

  entries.sort_by(entry => entry.letters[..])
  proof one_of_each_is_kept(entries)
  entries.dedup_by(entry => entry.letters[..])
  entries
}

// Returns the index of each phrase that's in the text, once, in the order that they're met.
pub fn Finder.find(self, text: Str) -> List<Size> {
  // It finds only phrases that the text gives, and misses none.
  claim every index in result { index < @phrases.size and gives(text, @phrases[index]) }
  claim every phrase in @phrases {
    if gives(text, phrase) {
      any index in result { are_spelled_alike(@phrases[index], phrase) }
    }
  }

  prove every phrase in @phrases {
    if gives(text, phrase) {
      any entry in @entries { stands_for(entry, @phrases, phrase, text) }
    }
  }

  find_in_wordings(@entries, wordings.of(text))
}

fn find_in_wordings(entries: [Entry], all_wordings: [List<Text>]) -> List<Size> {
  proved require is_ascending(entries)
  claim every index in result {
    any entry in entries {
      entry.index == index
        and any all_words in all_wordings { has_stretch(all_words, entry.letters) }
    }
  }

  claim every entry in entries {
    every all_words in all_wordings {
      if has_stretch(all_words, entry.letters) { result.has(entry.index) }
    }
  }

  var found = Set<Size>()
  for all_words in all_wordings { found.extend(find_in_words(entries, all_words)) }
  found.keys()
}

fn find_in_words(entries: [Entry], all_words: [Text]) -> List<Size> {
  proved require is_ascending(entries)
  claim every index in result {
    any entry in entries {
      entry.index == index and has_stretch(all_words, entry.letters)
    }
  }

  claim every entry in entries {
    if has_stretch(all_words, entry.letters) { result.has(entry.index) }
  }

  var found = Set<Size>()
  for start in 0..all_words.size {
    invariant every entry in entries {
      every done in 0..start {
        if begins_with(all_words[done..], entry.letters) { found.has(entry.index) }
      }
    }

    add_phrases_at_start(edit found, entries, all_words[start..])
  }

  found.keys()
}

fn add_phrases_at_start(edit found: Set<Size>, entries: [Entry], all_words: [Text]) {
  proved require is_ascending(entries)
  claim every index in old found { found.has(index) }
  claim every index in found {
    (old found).has(index) or any entry in entries {
      entry.index == index and begins_with(all_words, entry.letters)
    }
  }

  claim every entry in entries {
    if begins_with(all_words, entry.letters) { found.has(entry.index) }
  }

  // The candidates are all the entries that begin with the `matched` bytes that have been read.
  var candidates = entries, matched = 0
  for count, word in all_words {
    invariant matched == all_words[..count].join("").size

    spec read = all_words[..count].join("")
    proof joined_grows(all_words, count)
    spec before = candidates
    candidates = continuing_with(candidates, matched, word)
    proof narrowing(entries, before, candidates, read, word)
    shortest = candidates.first() else break
    matched += word.size
    proof only_the_first_is_whole(candidates, read + word.bytes)
    if shortest.letters.size == matched { found.add(shortest.index) }
  }
}

fn continuing_with(candidates: [Entry], at: Size, word: [u8]) -> [Entry] {
  proved require is_ascending_from(candidates, at)
  claim are_those_continuing(result, candidates, at, word)

  start = candidates.partition_point(entry => entry.letters[at..] < word)
  rest = candidates[start..]
  proof continuations_are_adjacent(candidates, at, word)
  rest[..rest.partition_point(entry => entry.letters[at..].starts_with(word))]
}
