// What staff can change in their map with no change to the shared file.
part of kml_writer

import ./grid
import ./heritage_map { HeritageMap, Label, Place }
import ./secrets { gives_label, gives_secret }

// This restates the grid's definition, and doesn't use the code that finds a square.
spec fn are_in_one_square(a: Position, b: Position) -> Bool {
  min(a.longitude.floor_div(200_000), 8999) == min(b.longitude.floor_div(200_000), 8999)
    and min(a.latitude.floor_div(200_000), 4499) == min(b.latitude.floor_div(200_000), 4499)
}

// Each shape is as it was, or is a point that has moved within its square.
spec fn are_moves_within_squares(before: [Shape], after: [Shape]) -> Bool {
  before.size == after.size and every i in 0..before.size {
    before[i] == after[i]
      or (before[i] is :point(from) and after[i] is :point(to) and are_in_one_square(from, to))
  }
}

// Nothing has changed, except that restricted points may have moved within their squares, and a
// withheld place may have any shape, anywhere.
spec fn is_unseen_move(before: Place, after: Place) -> Bool {
  before.label == after.label
    and before.own_levels == after.own_levels
    and before.enclosing_levels == after.enclosing_levels
    and match before.level() {
      :public => before.shapes == after.shapes
      :restricted => are_moves_within_squares(before.shapes, after.shapes)
      :withheld => true
    }
}

pub proof fn moves_never_change_the_file(before: HeritageMap, after: HeritageMap) {
  require before.folders == after.folders, before.places.size == after.places.size
  require every i in 0..before.places.size { is_unseen_move(before.places[i], after.places[i]) }

  claim if disclosure.disclose(before) returns first and disclosure.disclose(after) returns second {
    write(first) == write(second)
  }

  prove every i in 0..before.places.size { before.places[i].level() == after.places[i].level() }

  same_public_places(before.places, after.places)
  prove every text: Text { gives_secret(text, before) == gives_secret(text, after) }
  prove every i in 0..before.places.size {
    if before.places[i].level() == :restricted {
      have_same_squares(before.places[i].shapes, after.places[i].shapes)
    }
  } by {
    moves_keep_squares(before.places[i].shapes, after.places[i].shapes)
  }

  same_restricted_squares(before.places, after.places)
  disclosure.nothing_else_is_disclosed(before, after)
}

spec fn have_same_squares(a: [Shape], b: [Shape]) -> Bool {
  every row: Int, column: Int {
    (any shape in a { grid.covers(shape, row, column) })
      == any shape in b { grid.covers(shape, row, column) }
  }
}

proof fn moves_keep_squares(before: [Shape], after: [Shape]) {
  require are_moves_within_squares(before, after)
  claim have_same_squares(before, after)

  prove every i in 0..before.size {
    every row: Int, column: Int {
      grid.covers(before[i], row, column) == grid.covers(after[i], row, column)
    }
  }
}

proof fn same_restricted_squares(a: [Place], b: [Place]) {
  require a.size == b.size
  require every i in 0..a.size {
    a[i].level() == b[i].level()
      and (a[i].level() != :restricted or have_same_squares(a[i].shapes, b[i].shapes))
  }

  claim every row: Int, column: Int {
    disclosure.is_restricted(a, row, column) == disclosure.is_restricted(b, row, column)
  }
}

proof fn same_public_places(a: [Place], b: [Place]) {
  require a.size == b.size
  require every i in 0..a.size {
    a[i].level() == b[i].level() and (a[i].level() != :public or a[i] == b[i])
  }

  claim identical(disclosure.only_public(a), disclosure.only_public(b))

  if a.size > 0 { same_public_places(a[..a.size - 1], b[..b.size - 1]) }
}
