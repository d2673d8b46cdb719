// Decides all that leaves the office. The shared file is written from a Disclosure alone.
part proofs/disclosure

import ./geometry
import ./grid { Column, Row, Run, has_square }
import ./heritage_map { HeritageMap, Place }
import ./margins { Margin }
import ./secrets { Secrets, gives_secret }
import ./shapes { Shape }

// The approved fields.
pub data PublicPlace { name: Text, description: Text, shapes: List<Shape> }

pub type Disclosure { pub readonly places: List<PublicPlace>, pub readonly squares: List<Run> }

pub spec fn is_restricted(places: [Place], row: Int, column: Int) -> Bool {
  any place in places {
    place.level() == :restricted and any shape in place.shapes { grid.covers(shape, row, column) }
  }
}

pub spec fn is_in_margin(places: [Place], row: Int, column: Int, margin: Int) -> Bool {
  opaque
  any from_row: Row, from_column: Column {
    is_restricted(places, from_row, from_column)
      and margins.is_near(from_row, from_column, row, column, margin)
  }
}

pub spec fn is_covered(place: Place, squares: [Run]) -> Bool {
  place.level() != :restricted or every shape in place.shapes {
    every row: Int, column: Int {
      if geometry.reaches(shape, row, column) { has_square(squares, row, column) }
    }
  }
}

pub fn disclose(map: HeritageMap, margin: Margin = 0) -> Disclosure {
  // Whatever is copied comes from a public place, and is that place's own text or none.
  claim every shown in result.places {
    any place in map.places {
      place.level() == :public
        and shown.shapes == place.shapes
        and (shown.name == place.label.name or shown.name == "")
        and (shown.description == place.label.description or shown.description == "")
    }
  }

  // No text is copied that gives a protected name or description.
  claim every shown in result.places {
    (shown.name == "" or not gives_secret(shown.name, map))
      and (shown.description == "" or not gives_secret(shown.description, map))
  }

  // No public shape is lost, and nor is any of its text that gives no secret.
  claim every place in map.places {
    if place.level() == :public and not place.shapes.is_empty() {
      any shown in result.places {
        shown.shapes == place.shapes
          and (shown.name == place.label.name or gives_secret(place.label.name, map))
          and (shown.description == place.label.description
            or gives_secret(place.label.description, map))
      }
    }
  }

  // The squares are those of the restricted places and their margins, and no others.
  claim every row: Int, column: Int {
    has_square(result.squares, row, column) == is_in_margin(map.places, row, column, margin)
  }

  claim every row: Int, column: Int {
    if margin == 0 {
      has_square(result.squares, row, column) == is_restricted(map.places, row, column)
    }
  }

  // The harm: some part of a restricted place is in a square that planners aren't told of.
  claim every place in map.places { is_covered(place, result.squares) }

  // Their order and grouping show nothing more.
  claim grid.is_merged(result.squares)

  restricted = restricted_squares(map.places)
  proof margin_of_squares(restricted, map.places, margin)
  Disclosure { places: public_places(map), squares: margins.widen(restricted, margin) }
}

fn public_places(map: HeritageMap) -> List<PublicPlace> {
  claim identical(result, map.places.filter_map(place => approved_part(place, map)))

  secrets = Secrets.of_map(map)
  map.places.filter_map(place => public_part(place, secrets))
}

pub spec fn approved_part(place: Place, map: HeritageMap) -> PublicPlace? {
  if place.level() != :public or place.shapes.is_empty() { return none }
  PublicPlace {
    name: if gives_secret(place.label.name, map) { "" } else { place.label.name },
    description: if gives_secret(place.label.description, map) {
      ""
    } else {
      place.label.description
    },
    shapes: place.shapes,
  }
}

pub fn public_part(place: Place, secrets: Secrets) -> PublicPlace? {
  claim identical(result, approved_part(place, secrets.map))

  if place.level() != :public or place.shapes.is_empty() { return none }
  PublicPlace {
    name: unless_secret(place.label.name, secrets),
    description: unless_secret(place.label.description, secrets),
    shapes: place.shapes,
  }
}

// The whole text goes, since the words around a name, such as "a mile north of", tell of it too.
fn unless_secret(text: Str, secrets: Secrets) -> Text {
  if secrets.found_in(text).is_empty() { text } else { "" }
}

fn restricted_squares(places: [Place]) -> List<Run> {
  claim every row: Int, column: Int {
    has_square(result, row, column)
      == any place in places { has_square(squares_for(place), row, column) }
  }

  claim every place in places { is_covered(place, result) }
  claim grid.is_merged(result)

  grid.merge(places.flat_map(place => squares_for(place)))
}

fn squares_for(place: Place) -> List<Run> {
  claim every row: Int, column: Int {
    has_square(result, row, column)
      == (place.level() == :restricted
        and any shape in place.shapes { grid.covers(shape, row, column) })
  }

  claim is_covered(place, result)

  if place.level() != :restricted { return [] }
  place.shapes.flat_map(shape => grid.cover(shape))
}
