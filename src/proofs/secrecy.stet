// What staff can change in their map with no change to the shared file, whatever the margin.
part of kml_writer

import ../geometry { is_in_square }
import ../grid
import ../heritage_map { Label }
import ../secrets { gives_secret, mentions }

spec fn are_in_one_square(a: Position, b: Position) -> Bool {
  is_in_square(b, row_at(a.latitude), column_at(a.longitude))
}

// Each shape is as it was, or is a point that has moved within its square.
spec fn are_moves_within_squares(before: [Shape], after: [Shape]) -> Bool {
  before.size == after.size and every i in 0..before.size {
    before[i] == after[i]
      or (before[i] is :point(from) and after[i] is :point(to) and are_in_one_square(from, to))
  }
}

// Nothing has changed, except that restricted points may have moved within their squares, and a
// withheld place may have any shape, anywhere.
spec fn is_unseen_move(before: Place, after: Place) -> Bool {
  before.label == after.label
    and before.own_levels == after.own_levels
    and before.enclosing_levels == after.enclosing_levels
    and before.is_misplaced == after.is_misplaced
    and match before.level() {
      :public => before.shapes == after.shapes
      :restricted => are_moves_within_squares(before.shapes, after.shapes)
      :withheld => true
    }
}

pub proof fn moves_never_change_the_file(before: HeritageMap, after: HeritageMap, margin: Margin) {
  require before.folders == after.folders, before.places.size == after.places.size
  require before.sheet_names == after.sheet_names
  require every i in 0..before.places.size { is_unseen_move(before.places[i], after.places[i]) }

  claim if disclosure.disclose(before, margin) returns first
      and disclosure.disclose(after, margin) returns second {
    write(first) == write(second)
  }

  same_public_places(before.places, after.places)
  prove every text: Text, label: Label {
    mentions(text, label, before) == mentions(text, label, after)
  }

  prove every text: Text { gives_secret(text, before) == gives_secret(text, after) }
  prove every i in 0..before.places.size {
    if before.places[i].level() == :restricted {
      have_same_squares(before.places[i].shapes, after.places[i].shapes)
    }
  } by {
    moves_keep_squares(before.places[i].shapes, after.places[i].shapes)
  }

  same_restricted_squares(before.places, after.places)
  disclosure.nothing_else_is_disclosed(before, after, margin)
}

// No public name or description gives the words that the label has in this map.
spec fn is_unmentioned(label: Label, map: HeritageMap) -> Bool {
  every place in map.places {
    if place.level() == :public {
      not mentions(place.label.name, label, map)
        and not mentions(place.label.description, label, map)
    }
  }
}

spec fn have_same_words(a: Label, b: Label, before: HeritageMap, after: HeritageMap) -> Bool {
  a.name == b.name
    and a.description == b.description
    and a.extra_names == b.extra_names
    and a.extra_descriptions == b.extra_descriptions
    and a.with_hidden_words == b.with_hidden_words
    and before.sheet_names_for(a.path) == after.sheet_names_for(b.path)
}

spec fn is_unseen_rewording(a: Label, b: Label, before: HeritageMap, after: HeritageMap) -> Bool {
  have_same_words(a, b, before, after) or (is_unmentioned(a, before) and is_unmentioned(b, after))
}

// Protected places and folders can be renamed and redescribed, so long as no public text gives
// their old or their new words.
pub proof fn rewording_never_changes_the_file(
  before: HeritageMap,
  after: HeritageMap,
  margin: Margin,
) {
  require before.places.size == after.places.size, before.folders.size == after.folders.size
  require every i, was in before.places {
    after.places[i] == Place { ..was, label: after.places[i].label }
      and if was.level() == :public {
        after.places[i].label == was.label
      } else {
        is_unseen_rewording(was.label, after.places[i].label, before, after)
      }
  }

  require every i, was in before.folders {
    after.folders[i].levels == was.levels
      and is_unseen_rewording(was.label, after.folders[i].label, before, after)
  }

  claim if disclosure.disclose(before, margin) returns first
      and disclosure.disclose(after, margin) returns second {
    write(first) == write(second)
  }

  same_public_places(before.places, after.places)
  prove every text: Text, a: Label, b: Label {
    if have_same_words(a, b, before, after) {
      mentions(text, a, before) == mentions(text, b, after)
    }
  }

  prove every place in before.places {
    if place.level() == :public {
      gives_secret(place.label.name, before) == gives_secret(place.label.name, after)
        and gives_secret(place.label.description, before)
          == gives_secret(place.label.description, after)
    }
  } by {
    same_secrets(place.label.name, before, after)
    same_secrets(place.label.description, before, after)
  }

  disclosure.nothing_else_is_disclosed(before, after, margin)
}

// A withheld place can be added anywhere, or taken out, so long as no public text gives its words.
pub proof fn a_withheld_place_never_changes_the_file(
  before: HeritageMap,
  after: HeritageMap,
  at: Int,
  margin: Margin,
) {
  require 0 <= at < after.places.size, after.places[at].level() == :withheld
  require before.places == after.places[..at] + after.places[at + 1..],
    before.folders == after.folders
  require is_unmentioned(after.places[at].label, after)

  // Its rows may come and go with it.
  require every label: Label {
    if before.protects(label) {
      before.sheet_names_for(label.path) == after.sheet_names_for(label.path)
    }
  }

  claim if disclosure.disclose(before, margin) returns first
      and disclosure.disclose(after, margin) returns second {
    write(first) == write(second)
  }

  prove every text: Text, label: Label {
    if before.protects(label) {
      mentions(text, label, before) == mentions(text, label, after)
    }
  }

  prove every label: Label {
    after.protects(label) == (before.protects(label) or label == after.places[at].label)
  }

  disclosure.nothing_else_is_disclosed(before, after, margin)
}

proof fn same_secrets(text: Str, a: HeritageMap, b: HeritageMap) {
  require a.places.size == b.places.size, a.folders.size == b.folders.size
  require every i, place in a.places {
    place.level() == b.places[i].level()
      and (place.level() == :public
        or mentions(text, place.label, a) == mentions(text, b.places[i].label, b))
  }

  require every i, folder in a.folders {
    folder.levels == b.folders[i].levels
      and mentions(text, folder.label, a) == mentions(text, b.folders[i].label, b)
  }

  claim gives_secret(text, a) == gives_secret(text, b)
}

spec fn have_same_squares(a: [Shape], b: [Shape]) -> Bool {
  every row: Int, column: Int {
    (any shape in a { grid.covers(shape, row, column) })
      == any shape in b { grid.covers(shape, row, column) }
  }
}

proof fn moves_keep_squares(before: [Shape], after: [Shape]) {
  require are_moves_within_squares(before, after)
  claim have_same_squares(before, after)
}

proof fn same_restricted_squares(a: [Place], b: [Place]) {
  require a.size == b.size
  require every i in 0..a.size {
    a[i].level() == b[i].level()
      and (a[i].level() != :restricted or have_same_squares(a[i].shapes, b[i].shapes))
  }

  claim every row: Int, column: Int {
    disclosure.is_restricted(a, row, column) == disclosure.is_restricted(b, row, column)
  }
}

proof fn same_public_places(a: [Place], b: [Place]) {
  require a.size == b.size
  require every i in 0..a.size {
    a[i].level() == b[i].level() and (a[i].level() != :public or a[i] == b[i])
  }

  claim identical(disclosure.only_public(a), disclosure.only_public(b))

  if a.size > 0 { same_public_places(a[..a.size - 1], b[..b.size - 1]) }
}
