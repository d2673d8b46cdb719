// Decides all that leaves the office. The shared file is written from a Disclosure alone.
import ./grid { Run, has_square }
import ./heritage_map { HeritageMap, Place }
import ./secrets { Secrets }
import ./shapes { Shape }

// The approved fields.
pub data PublicPlace { name: Text, description: Text, shapes: List<Shape> }

pub type Disclosure { pub readonly places: List<PublicPlace>, pub readonly squares: List<Run> }

pub fn disclose(map: HeritageMap) -> Disclosure {
  // Whatever is copied comes from a public place, and is that place's own text or none.
  claim every shown in result.places {
    any place in map.places {
      place.level() == :public
        and shown.shapes == place.shapes
        and (shown.name == place.label.name or shown.name == "")
        and (shown.description == place.label.description or shown.description == "")
    }
  }

  // No text is copied in which the search finds a protected name or description.
  claim every shown in result.places {
    (shown.name == "" or Secrets.of(map).found_in(shown.name).is_empty())
      and (shown.description == "" or Secrets.of(map).found_in(shown.description).is_empty())
  }

  // No public shape is lost.
  claim every place in map.places {
    if place.level() == :public and not place.shapes.is_empty() {
      any shown in result.places { shown.shapes == place.shapes }
    }
  }

  // The squares are those of the restricted places, and no others.
  claim every row: Int, column: Int {
    has_square(result.squares, row, column) == any place in map.places {
      place.level() == :restricted
        and any shape in place.shapes { has_square(grid.cover(shape), row, column) }
    }
  }

  Disclosure {
    places: public_places(map.places, Secrets.of(map)),
    squares: restricted_squares(map.places),
  }
}

fn public_places(places: [Place], secrets: Secrets) -> List<PublicPlace> {
  places.filter_map(place => public_part(place, secrets))
}

fn public_part(place: Place, secrets: Secrets) -> PublicPlace? {
  if place.level() != :public or place.shapes.is_empty() { return none }
  PublicPlace {
    name: unless_secret(place.label.name, secrets),
    description: unless_secret(place.label.description, secrets),
    shapes: place.shapes,
  }
}

// The whole text goes, since the words around a name, such as "a mile north of", tell of it too.
fn unless_secret(text: Str, secrets: Secrets) -> Text {
  if secrets.found_in(text).is_empty() { text } else { "" }
}

fn restricted_squares(places: [Place]) -> List<Run> {
  claim every row: Int, column: Int {
    has_square(result, row, column)
      == any place in places { has_square(squares_for(place), row, column) }
  }

  grid.merge(places.flat_map(place => squares_for(place)))
}

fn squares_for(place: Place) -> List<Run> {
  claim every row: Int, column: Int {
    has_square(result, row, column)
      == (place.level() == :restricted
        and any shape in place.shapes { has_square(grid.cover(shape), row, column) })
  }

  if place.level() != :restricted { return [] }
  place.shapes.flat_map(shape => grid.cover(shape))
}
