// The names and descriptions of protected places and folders, which mustn't appear in public text.
import ./heritage_map { Field, HeritageMap, Label }
import ./phrases { Finder, are_spelled_alike, gives }

// Which text it is, and where staff can find it.
pub data Secret { path: Text, field: Field }

// The finder's phrases are in the same order as `all`. `labels` is only for the claims.
pub type Secrets { all: List<Secret>, finder: Finder, pub readonly labels: ProofOnly<List<Label>> }
  claim are_in_step(@labels, @all, @finder.phrases)

spec fn are_in_step(labels: [Label], all: [Secret], texts: [Text]) -> Bool {
  all.size == texts.size
    and (every at, secret in all {
      any label in labels {
        label.path == secret.path and label.text(secret.field) == texts[at]
      }
    })
    and every label in labels { texts.has(label.name) and texts.has(label.description) }
}

pub spec fn gives_label(text: Str, label: Label) -> Bool {
  gives(text, label.name) or gives(text, label.description)
}

// The text gives the name or the description of a protected place or folder.
pub spec fn gives_secret(text: Str, map: HeritageMap) -> Bool {
  opaque
  (any place in map.places { place.level() != :public and gives_label(text, place.label) })
    or any folder in map.folders { folder.is_protected() and gives_label(text, folder.label) }
}

// `found` points staff to a place or a folder that has this phrase, however it's spelled there.
pub spec fn points_to(found: [Secret], phrase: Str, labels: [Label]) -> Bool {
  any secret in found {
    any label in labels {
      label.path == secret.path and are_spelled_alike(label.text(secret.field), phrase)
    }
  }
}

// `found` has every name and description that the text gives, and nothing else.
pub spec fn is_all_given(found: [Secret], text: Str, labels: [Label]) -> Bool {
  (every label in labels {
    (not gives(text, label.name) or points_to(found, label.name, labels))
      and (not gives(text, label.description) or points_to(found, label.description, labels))
  })
    and every secret in found {
      any label in labels {
        label.path == secret.path and gives(text, label.text(secret.field))
      }
    }
}

fn Secrets.of(labels: [Label]) -> Secrets {
  claim result.labels == labels

  var all = List<Secret>(), texts = List<Text>()
  for label in labels {
    all.extend([
      Secret { path: label.path, field: :name },
      Secret { path: label.path, field: :description },
    ])
    texts.extend([label.name, label.description])
  }

  Secrets { all, finder: Finder(texts), labels: proof_only(labels) }
}

pub fn Secrets.found_in(self, text: Str) -> List<Secret> {
  claim is_all_given(result, text, @labels)
  claim result.is_empty() == not @are_in(text)

  found = @finder.find(text).map(index => @all[index])
  prove is_all_given(found, text, @labels)
  prove if found.first() is some(first) {
    any label in @labels { gives(text, label.text(first.field)) }
  }

  found
}

// Returns the secrets of all the protected places and folders.
pub fn Secrets.of_map(map: HeritageMap) -> Secrets {
  claim result.labels == map.protected_labels()
  claim result.are_those_of(map)

  Secrets.of(map.protected_labels())
}

pub spec fn Secrets.are_those_of(self, map: HeritageMap) -> Bool {
  every text: Text { gives_secret(text, map) == @are_in(text) }
}

pub spec fn Secrets.are_in(self, text: Str) -> Bool {
  any label in @labels { gives_label(text, label) }
}
