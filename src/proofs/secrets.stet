// Why it's enough to search for a path's other names with just one of its labels.
part of secrets

proof fn labels_hold_the_secrets(text: Str, map: HeritageMap, labels: [Label]) {
  require map.has_protected_labels(labels)
  claim gives_secret(text, map) == any label in labels { gives_label(text, label) }

  prove every label: Label { gives_label(text, label) == gives_a_text(text, label) } by {
    by_each_text(text, label)
  }

  prove gives_secret(text, map)
    == any own: Label { map.protects(own) and gives_words(text, own, map) }
}

spec fn gives_a_text(text: Str, label: Label) -> Bool {
  gives_name(text, label.name)
    or (any name in label.other_names { gives_name(text, name) })
    or gives(text, label.description)
    or any description in label.other_descriptions + label.with_hidden_words {
      gives(text, description)
    }
}

proof fn by_each_text(text: Str, label: Label) {
  claim gives_label(text, label) == gives_a_text(text, label)
}
