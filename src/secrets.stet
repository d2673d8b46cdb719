// The names and descriptions of protected places and folders, which mustn't appear in public text.
import ./heritage_map { Field, HeritageMap, Label }
import ./phrases { Finder, are_spelled_alike, gives }
import ./pieces { is_piece_of }

// Which text it is, and where staff can find it.
pub data Secret { path: Text, field: Field }

// What's searched for: a whole name or description, or a piece of a name.
pub spec fn has_phrase(map: HeritageMap, label: Label, field: Field, phrase: Str) -> Bool {
  opaque
  map.has_text(label, field, phrase)
    or (field == :name and any name: Text {
      map.has_text(label, :name, name) and is_piece_of(name, phrase)
    })
}

// The text gives any of one place's or folder's phrases.
pub spec fn mentions(text: Str, label: Label, map: HeritageMap) -> Bool {
  opaque
  any field: Field, phrase: Text {
    has_phrase(map, label, field, phrase) and gives(text, phrase)
  }
}

// The text mentions a protected place or folder.
pub spec fn gives_secret(text: Str, map: HeritageMap) -> Bool {
  opaque
  any label: Label { map.protects(label) and mentions(text, label, map) }
}

// A protected place or folder with this path has the phrase in this field.
pub spec fn is_secret_at(map: HeritageMap, path: Str, field: Field, phrase: Str) -> Bool {
  opaque
  any label: Label {
    map.protects(label) and label.path == path and has_phrase(map, label, field, phrase)
  }
}

// `found` points staff to a place or a folder that has this phrase, however it's spelled there.
pub spec fn points_to(found: [Secret], phrase: Str, map: HeritageMap) -> Bool {
  opaque
  any secret in found {
    any own: Text {
      is_secret_at(map, secret.path, secret.field, own) and are_spelled_alike(own, phrase)
    }
  }
}

// `found` has every name and description that the text gives, and nothing else.
pub spec fn is_all_given(found: [Secret], text: Str, map: HeritageMap) -> Bool {
  opaque
  (every path: Text, field: Field, phrase: Text {
    if is_secret_at(map, path, field, phrase) and gives(text, phrase) {
      points_to(found, phrase, map)
    }
  })
    and every secret in found {
      any phrase: Text {
        is_secret_at(map, secret.path, secret.field, phrase) and gives(text, phrase)
      }
    }
}

// Where a phrase came from, as an index of the protected labels.
data Source { label: Size, field: Field }
data Phrase { text: Text, source: Source }

// Each label has a path, and each of the finder's phrases has a source. `map` is only for the
// claims.
pub type Secrets {
  paths: List<Text>,
  sources: List<Source>,
  finder: Finder,
  pub readonly map: ProofOnly<HeritageMap>,
}
  claim @sources.size == @finder.phrases.size and every at, source in @sources {
    source.label < @paths.size
      and is_secret_at(@map, @paths[source.label], source.field, @finder.phrases[at])
  }
  claim every path: Text, field: Field, phrase: Text {
    if is_secret_at(@map, path, field, phrase) { @finder.phrases.has(phrase) }
  }

// Returns the secrets of all the protected places and folders.
pub fn Secrets.of_map(map: HeritageMap) -> Secrets {
  claim identical(result.map, map)

  labels = map.protected_labels()
  all = phrases_of(labels, map)
  texts = all.map(phrase => phrase.text)
  prove every field: Field, text: Text {
    if lists(all, field, text) { texts.has(text) }
  }

  Secrets {
    paths: labels.map(label => label.path),
    sources: all.map(phrase => phrase.source),
    finder: Finder(texts),
    map: proof_only(map),
  }
}

fn phrases_of(labels: [Label], map: HeritageMap) -> List<Phrase> {
  claim every phrase in result {
    labels.get(phrase.source.label) is some(label)
      and has_phrase(map, label, phrase.source.field, phrase.text)
  }

  claim every label in labels {
    every field: Field, text: Text {
      if has_phrase(map, label, field, text) { lists(result, field, text) }
    }
  }

  whole = whole_texts(labels, map)
  cut = pieces_of(whole)

  // The finder reports the first of phrases that are spelled alike, and a whole text matters more.
  whole + cut
}

fn whole_texts(labels: [Label], map: HeritageMap) -> List<Phrase> {
  claim every phrase in result { is_whole_text(phrase, labels, map) }
  claim every label in labels {
    every field: Field, text: Text {
      if map.has_text(label, field, text) { lists(result, field, text) }
    }
  }

  var found = List<Phrase>(), named_paths = Set<Text>()
  for at, label in labels {
    invariant every done in labels[..at] {
      every field: Field, text: Text {
        if map.has_text(done, field, text) { lists(found, field, text) }
      }
    }

    invariant every path in named_paths {
      every name in map.sheet_names_for(path) { lists(found, :name, name) }
    }

    name = Source { label: at, field: :name }
    add_phrases(edit found, label.texts(:name), name)

    // Thousands of labels may share a path, so its names are only listed for the first.
    if map.sheet_names.get(label.path) is some(names) and named_paths.add(label.path) {
      add_phrases(edit found, names, name)
    }

    add_phrases(edit found, label.texts(:description), Source { label: at, field: :description })
  }

  found
}

spec fn is_whole_text(phrase: Phrase, labels: [Label], map: HeritageMap) -> Bool {
  labels.get(phrase.source.label) is some(label)
    and map.has_text(label, phrase.source.field, phrase.text)
}

spec fn lists(found: [Phrase], field: Field, text: Str) -> Bool {
  opaque
  any phrase in found { phrase.source.field == field and phrase.text == text }
}

fn add_phrases(edit found: List<Phrase>, take texts: List<Text>, source: Source) {
  claim every phrase: Phrase {
    found.has(phrase)
      == ((old found).has(phrase) or (phrase.source == source and (old texts).has(phrase.text)))
  }

  claim every field: Field, text: Text {
    lists(found, field, text)
      == (lists(old found, field, text) or (field == source.field and (old texts).has(text)))
  }

  for text in take texts { found.push(Phrase { text, source }) }
}

fn pieces_of(whole: [Phrase]) -> List<Phrase> {
  claim every piece in result { is_cut_from(piece, whole) }
  claim every name: Text, piece: Text {
    if lists(whole, :name, name) and is_piece_of(name, piece) { lists(result, :name, piece) }
  }

  var found = List<Phrase>()
  for at, phrase in whole {
    invariant every piece in found { is_cut_from(piece, whole) }
    invariant every done in whole[..at] {
      every piece: Text {
        if done.source.field == :name and is_piece_of(done.text, piece) {
          lists(found, :name, piece)
        }
      }
    }

    if phrase.source.field == :name {
      add_phrases(edit found, pieces.of(phrase.text), phrase.source)
    }
  }

  found
}

spec fn is_cut_from(piece: Phrase, whole: [Phrase]) -> Bool {
  piece.source.field == :name and any name in whole {
    name.source == piece.source and is_piece_of(name.text, piece.text)
  }
}

// Returns each secret once, however many of its phrases the text gives.
pub fn Secrets.found_in(self, text: Str) -> List<Secret> {
  claim is_all_given(result, text, @map)
  claim result.is_empty() == not gives_secret(text, @map)

  indexes = @finder.find(text)
  given = Set.of(indexes.map(index => @sources[index])).keys()
  found = given.map(source => Secret { path: @paths[source.label], field: source.field })
  prove every index in indexes { given.has(@sources[index]) }
  prove every index in indexes {
    any secret in found {
      secret.path == @paths[@sources[index].label] and secret.field == @sources[index].field
    }
  }

  prove every phrase in @finder.phrases {
    if gives(text, phrase) { points_to(found, phrase, @map) }
  }

  prove every label: Label, field: Field, phrase: Text {
    if @map.protects(label) and has_phrase(@map, label, field, phrase) {
      is_secret_at(@map, label.path, field, phrase)
    }
  }

  prove gives_secret(text, @map) == any path: Text, field: Field, phrase: Text {
    is_secret_at(@map, path, field, phrase) and gives(text, phrase)
  }

  found
}
