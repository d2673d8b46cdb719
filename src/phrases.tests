test "names that overlap are all found, each once" {
  finder = Finder(["Rock Creek", "Eagle Rock", "eagle", "EAGLE"])
  expect finder.find("Eagle Rock Creek, Eagle Rock") == [2, 1, 0]
}

test "of names that differ only in padding, the one that's written is found" {
  finder = Finder(["Site 01", "Site 1"])
  expect finder.find("Site 1") == [1]
  expect finder.find("Site 01") == [0, 1]
}

table Word | text: Str {
  a        | "a"
  b        | "b"
  ab       | "ab"
  ba       | "ba"
}

fn spelled(words: [Word], gap: Str) -> Text { words.map(word => word.text).join(gap) }

test "it agrees with trying every stretch of words" (phrases: List<List<Word>>, text: List<Word>) {
  var expected = Set<Size>()
  for start in 0..text.size {
    for end in start + 1..=text.size {
      stretch = spelled(text[start..end], "")
      if phrases.find_where(phrase => spelled(phrase, "") == stretch) is some(at) {
        expected.add(at)
      }
    }
  }

  finder = Finder(phrases.map(phrase => spelled(phrase, "-")))
  expect finder.find(spelled(text, " ")) == expected.keys()
}
