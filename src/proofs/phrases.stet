// Why narrowing a sorted list a word at a time finds every phrase.
part of phrases

spec fn is_ascending(entries: [Entry]) -> Bool {
  every j in 0..entries.size {
    every i in 0..j { entries[i].letters < entries[j].letters }
  }
}

spec fn is_ascending_from(entries: [Entry], at: Int) -> Bool {
  at >= 0 and (every entry in entries { at <= entry.letters.size }) and every j in 0..entries.size {
    every i in 0..j { entries[i].letters[at..] < entries[j].letters[at..] }
  }
}

spec fn are_those_with(candidates: [Entry], entries: [Entry], prefix: [u8]) -> Bool {
  is_ascending_from(candidates, prefix.size)
    and (every entry in candidates { entries.has(entry) and prefix.is_prefix_of(entry.letters) })
    and every entry in entries {
      if prefix.is_prefix_of(entry.letters) { candidates.has(entry) }
    }
}

spec fn continues(entry: Entry, at: Int, word: [u8]) -> Bool {
  0 <= at <= entry.letters.size and word.is_prefix_of(entry.letters[at..])
}

spec fn are_those_continuing(kept: [Entry], candidates: [Entry], at: Int, word: [u8]) -> Bool {
  is_ascending_from(kept, at)
    and (every entry in kept { candidates.has(entry) and continues(entry, at, word) })
    and every entry in candidates {
      if continues(entry, at, word) { kept.has(entry) }
    }
}

proof fn one_of_each_is_kept(entries: [Entry]) {
  require every j in 0..entries.size {
    every i in 0..j { not (entries[j].letters < entries[i].letters) }
  }

  spec kept = entries.deduped_by(entry => entry.letters[..])
  claim is_ascending(kept)
  claim every entry in kept { entries.has(entry) }
  claim every entry in entries {
    any other in kept { other.letters == entry.letters }
  }

  if entries.size > 0 { one_of_each_is_kept(entries[..entries.size - 1]) }
}

proof fn joined_grows(all_words: [Text], count: Int) {
  require 0 <= count < all_words.size
  claim all_words[..count + 1].join("") == all_words[..count].join("") + all_words[count].bytes
  claim every end in count + 1..all_words.size + 1 {
    all_words[..count + 1].join("").is_prefix_of(all_words[..end].join(""))
  }
}

// Whatever sorts between a word and a text that begins with it also begins with it.
proof fn between_has_prefix(word: [u8], a: [u8], b: [u8]) {
  claim if word.is_prefix_of(b) { not (b < word) }
  claim if word.is_prefix_of(b) and not (a < word) and a < b { word.is_prefix_of(a) }
}

proof fn continuations_are_adjacent(candidates: [Entry], at: Int, word: [u8]) {
  require is_ascending_from(candidates, at)
  claim every entry in candidates {
    if continues(entry, at, word) { not (entry.letters[at..] < word) }
  } by {
    between_has_prefix(word, word, entry.letters[at..])
  }

  claim every j in 0..candidates.size {
    every i in 0..j {
      if continues(candidates[j], at, word) and not (candidates[i].letters[at..] < word) {
        continues(candidates[i], at, word)
      }
    }
  } by {
    between_has_prefix(word, candidates[i].letters[at..], candidates[j].letters[at..])
  }
}

proof fn narrowing(entries: [Entry], before: [Entry], after: [Entry], read: [u8], word: [u8]) {
  require are_those_with(before, entries, read),
    are_those_continuing(after, before, read.size, word)
  claim are_those_with(after, entries, read + word)

  prove every j in 0..after.size {
    every i in 0..j {
      after[i].letters[read.size + word.size..] < after[j].letters[read.size + word.size..]
    }
  } by {
    less_past(after[i].letters[read.size..], after[j].letters[read.size..], word.size)
  }
}

proof fn only_the_first_is_whole(candidates: [Entry], read: [u8]) {
  require is_ascending_from(candidates, read.size)
  claim every i in 1..candidates.size { candidates[i].letters.size > read.size }
}

spec fn stands_for(entry: Entry, phrases: [Text], phrase: Str, text: Str) -> Bool {
  phrases.get(entry.index) is some(own)
    and are_spelled_alike(own, phrase)
    and known_wordings(text) is some(all_wordings)
    and any all_words in all_wordings { has_stretch(all_words, entry.letters) }
}
