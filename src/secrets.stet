// The names and descriptions of protected places and folders, which mustn't appear in public text.
part proofs/secrets

import ./heritage_map { Field, HeritageMap, Label }
import ./phrases { Finder, are_spelled_alike, gives }
import ./pieces { is_piece_of }

// Which text it is, and where staff can find it.
pub data Secret { path: Text, field: Field }

// Where a phrase came from, as an index of the labels.
data Source { label: Size, field: Field }

// Each label has a path, and each of the finder's phrases has a source. `labels` is only for the
// claims.
pub type Secrets {
  paths: List<Text>,
  sources: List<Source>,
  finder: Finder,
  pub readonly labels: ProofOnly<List<Label>>,
}
  claim @paths.size == @labels.size and every at, label in @labels { @paths[at] == label.path }
  claim are_in_step(@labels, @sources, @finder.phrases)
  claim every label in @labels {
    every field: Field, phrase: Text {
      if has_phrase(label, field, phrase) { @finder.phrases.has(phrase) }
    }
  }

spec fn are_in_step(labels: [Label], sources: [Source], texts: [Text]) -> Bool {
  sources.size == texts.size and every at, source in sources {
    source.label < labels.size and has_phrase(labels[source.label], source.field, texts[at])
  }
}

// What's searched for: a whole name or description, or a piece of a name.
pub spec fn has_phrase(label: Label, field: Field, phrase: Str) -> Bool {
  opaque
  label.has_text(field, phrase) or (field == :name and has_piece(label, phrase))
}

pub spec fn has_piece(label: Label, piece: Str) -> Bool {
  opaque
  any name: Text { label.has_text(:name, name) and is_piece_of(name, piece) }
}

pub spec fn gives_field(text: Str, label: Label, field: Field) -> Bool {
  any phrase: Text { has_phrase(label, field, phrase) and gives(text, phrase) }
}

pub spec fn gives_label(text: Str, label: Label) -> Bool {
  opaque
  gives_field(text, label, :name) or gives_field(text, label, :description)
}

spec fn gives_name(text: Str, name: Str) -> Bool {
  opaque
  any phrase: Text {
    (phrase == name or is_piece_of(name, phrase)) and gives(text, phrase)
  }
}

// The text gives the label's own words, or one of the names that the sheet has for its path.
pub spec fn gives_words(text: Str, label: Label, map: HeritageMap) -> Bool {
  opaque
  gives_label(text, label) or any name: Text {
    map.sheet_names_for(label.path).has(name) and gives_name(text, name)
  }
}

// The text gives a protected place's or folder's name, a piece of that, or its description.
pub spec fn gives_secret(text: Str, map: HeritageMap) -> Bool {
  opaque
  (any place in map.places {
    place.level() != :public and gives_words(text, place.label, map)
  })
    or any folder in map.folders {
      folder.is_protected() and gives_words(text, folder.label, map)
    }
}

// `found` points staff to a place or a folder that has this phrase, however it's spelled there.
pub spec fn points_to(found: [Secret], phrase: Str, labels: [Label]) -> Bool {
  opaque
  any secret in found {
    any label in labels {
      label.path == secret.path and any own: Text {
        has_phrase(label, secret.field, own) and are_spelled_alike(own, phrase)
      }
    }
  }
}

// `found` has every name and description that the text gives, and nothing else.
pub spec fn is_all_given(found: [Secret], text: Str, labels: [Label]) -> Bool {
  opaque
  (every label in labels {
    every field: Field, phrase: Text {
      if has_phrase(label, field, phrase) and gives(text, phrase) {
        points_to(found, phrase, labels)
      }
    }
  })
    and every secret in found {
      any label in labels {
        label.path == secret.path and gives_field(text, label, secret.field)
      }
    }
}

fn Secrets.of(labels: [Label]) -> Secrets {
  claim result.labels == labels

  var sources = List<Source>(), texts = List<Text>()
  for at, label in labels {
    invariant every done in labels[..at] { has_whole_texts(texts, done) }

    add_phrases(edit sources, edit texts, Source { label: at, field: :name }, label.texts(:name))
    add_phrases(
      edit sources,
      edit texts,
      Source { label: at, field: :description },
      label.texts(:description),
    )
  }

  // The finder reports the first of phrases that are spelled alike, and a whole text matters more.
  for at, label in labels {
    invariant every done in labels[..at] {
      every piece: Text {
        if has_piece(done, piece) { texts.has(piece) }
      }
    }

    add_phrases(edit sources, edit texts, Source { label: at, field: :name }, pieces_of(label))
  }

  Secrets {
    paths: labels.map(label => label.path),
    sources,
    finder: Finder(texts),
    labels: proof_only(labels),
  }
}

spec fn has_whole_texts(texts: [Text], label: Label) -> Bool {
  every field: Field, text: Text {
    if label.has_text(field, text) { texts.has(text) }
  }
}

fn pieces_of(label: Label) -> List<Text> {
  claim every piece: Text { result.has(piece) == has_piece(label, piece) }

  names = label.texts(:name)
  var found = List<Text>()
  for at, name in names {
    invariant every piece: Text {
      found.has(piece) == any done in names[..at] { is_piece_of(done, piece) }
    }

    found += pieces.of(name)
  }

  found
}

fn add_phrases(
  edit sources: List<Source>,
  edit texts: List<Text>,
  source: Source,
  take more: List<Text>,
) {
  claim every text in old texts { texts.has(text) }
  claim every text in old more { texts.has(text) }
  claim every labels: List<Label> {
    if are_in_step(labels, old sources, old texts)
        and source.label < labels.size
        and every text in old more { has_phrase(labels[source.label], source.field, text) } {
      are_in_step(labels, sources, texts)
    }
  }

  sources.grow_by(more.size, source)
  texts.append(more)
}

// Returns each secret once, however many of its phrases the text gives.
pub fn Secrets.found_in(self, text: Str) -> List<Secret> {
  claim is_all_given(result, text, @labels)
  claim result.is_empty() == not @are_in(text)

  indexes = @finder.find(text)
  given = Set.of(indexes.map(index => @sources[index])).keys()
  found = given.map(source => Secret { path: @paths[source.label], field: source.field })
  prove every index in indexes { given.has(@sources[index]) }
  prove every index in indexes {
    any secret in found {
      secret.path == @labels[@sources[index].label].path and secret.field == @sources[index].field
    }
  }

  prove every phrase in @finder.phrases {
    if gives(text, phrase) { points_to(found, phrase, @labels) }
  }

  prove every source in given {
    source.label < @labels.size and gives_field(text, @labels[source.label], source.field)
  }

  prove if found.first() is some(first) {
    any label in @labels { gives_field(text, label, first.field) }
  }

  found
}

// Returns the secrets of all the protected places and folders.
pub fn Secrets.of_map(map: HeritageMap) -> Secrets {
  claim result.labels == map.protected_labels()
  claim result.are_those_of(map)

  labels = map.protected_labels()
  prove every text: Text {
    gives_secret(text, map) == any label in labels { gives_label(text, label) }
  } by {
    labels_hold_the_secrets(text, map, labels)
  }

  Secrets.of(labels)
}

pub spec fn Secrets.are_those_of(self, map: HeritageMap) -> Bool {
  every text: Text { gives_secret(text, map) == @are_in(text) }
}

pub spec fn Secrets.are_in(self, text: Str) -> Bool {
  any label in @labels { gives_label(text, label) }
}
