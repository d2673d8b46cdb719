// Decides all that leaves the office. The shared file is written from a Disclosure alone.
import ./grid { Run, has_square }
import ./heritage_map { HeritageMap, Place }
import ./secrets { Secrets, gives_secret }
import ./shapes { Position, Shape }

// The approved fields.
pub data PublicPlace { name: Text, description: Text, shapes: List<Shape> }

pub type Disclosure { pub readonly places: List<PublicPlace>, pub readonly squares: List<Run> }

pub fn disclose(map: HeritageMap) -> Disclosure {
  // Whatever is copied comes from a public place, and is that place's own text or none.
  claim every shown in result.places {
    any place in map.places {
      place.level() == :public
        and shown.shapes == place.shapes
        and (shown.name == place.label.name or shown.name == "")
        and (shown.description == place.label.description or shown.description == "")
    }
  }

  // No text is copied that gives a protected name or description.
  claim every shown in result.places {
    (shown.name == "" or not gives_secret(shown.name, map))
      and (shown.description == "" or not gives_secret(shown.description, map))
  }

  // No public shape is lost, and nor is any of its text that gives no secret.
  claim every place in map.places {
    if place.level() == :public and not place.shapes.is_empty() {
      any shown in result.places {
        shown.shapes == place.shapes
          and (shown.name == place.label.name or gives_secret(place.label.name, map))
          and (shown.description == place.label.description
            or gives_secret(place.label.description, map))
      }
    }
  }

  // The squares are those of the restricted places, and no others.
  claim every row: Int, column: Int {
    has_square(result.squares, row, column) == any place in map.places {
      place.level() == :restricted
        and any shape in place.shapes { has_square(grid.cover(shape), row, column) }
    }
  }

  places = public_places(map)
  prove every place in map.places {
    if approved_part(place, map) is some(part) {
      any shown in places { identical(shown, part) }
    }
  }

  Disclosure { places, squares: restricted_squares(map.places) }
}

fn public_places(map: HeritageMap) -> List<PublicPlace> {
  claim identical(result, map.places.filter_map(place => approved_part(place, map)))

  secrets = Secrets.of_map(map)
  shown = map.places.filter_map(place => public_part(place, secrets))
  prove every place in map.places {
    identical(public_part(place, secrets), approved_part(place, map))
  }

  proof filter_map_same(
    map.places,
    map.places,
    place => public_part(place, secrets),
    place => approved_part(place, map),
  )
  shown
}

spec fn approved_part(place: Place, map: HeritageMap) -> PublicPlace? {
  if place.level() != :public or place.shapes.is_empty() { return none }
  PublicPlace {
    name: if gives_secret(place.label.name, map) { "" } else { place.label.name },
    description: if gives_secret(place.label.description, map) {
      ""
    } else {
      place.label.description
    },
    shapes: place.shapes,
  }
}

fn public_part(place: Place, secrets: Secrets) -> PublicPlace? {
  claim every map: HeritageMap {
    if secrets.are_those_of(map) { identical(result, approved_part(place, map)) }
  }

  if place.level() != :public or place.shapes.is_empty() { return none }
  PublicPlace {
    name: unless_secret(place.label.name, secrets),
    description: unless_secret(place.label.description, secrets),
    shapes: place.shapes,
  }
}

// The whole text goes, since the words around a name, such as "a mile north of", tell of it too.
fn unless_secret(text: Str, secrets: Secrets) -> Text {
  if secrets.found_in(text).is_empty() { text } else { "" }
}

fn restricted_squares(places: [Place]) -> List<Run> {
  claim every row: Int, column: Int {
    has_square(result, row, column)
      == any place in places { has_square(squares_for(place), row, column) }
  }

  grid.merge(squares_by_place(places).flat_map(squares => squares))
}

fn squares_by_place(places: [Place]) -> List<List<Run>> { places.map(place => squares_for(place)) }

fn squares_for(place: Place) -> List<Run> {
  claim every row: Int, column: Int {
    has_square(result, row, column)
      == (place.level() == :restricted
        and any shape in place.shapes { has_square(grid.cover(shape), row, column) })
  }

  if place.level() != :restricted { return [] }
  place.shapes.flat_map(shape => grid.cover(shape))
}

// This restates the grid's definition, and doesn't use the code that finds a square.
pub spec fn are_in_one_square(a: Position, b: Position) -> Bool {
  min(a.longitude.floor_div(200_000), 8999) == min(b.longitude.floor_div(200_000), 8999)
    and min(a.latitude.floor_div(200_000), 4499) == min(b.latitude.floor_div(200_000), 4499)
}

pub spec fn is_move_within_square(before: [Shape], after: [Shape]) -> Bool {
  before is [:point(from)] and after is [:point(to)] and are_in_one_square(from, to)
}

// Nothing has changed, except that a restricted point may have moved within its square, and a
// withheld place may have any shape, anywhere.
pub spec fn is_unseen_move(before: Place, after: Place) -> Bool {
  before.label == after.label
    and before.own_levels == after.own_levels
    and before.enclosing_levels == after.enclosing_levels
    and match before.level() {
      :public => before.shapes == after.shapes
      :restricted =>
        before.shapes == after.shapes or is_move_within_square(before.shapes, after.shapes)
      :withheld => true
    }
}

pub proof fn moves_are_not_disclosed(before: HeritageMap, after: HeritageMap) {
  require before.folders == after.folders, before.places.size == after.places.size
  require every i in 0..before.places.size { is_unseen_move(before.places[i], after.places[i]) }

  claim if disclose(before) returns first and disclose(after) returns second {
    identical(first, second)
  }

  if disclose(before) returns _ and disclose(after) returns _ {
    prove every i in 0..before.places.size { before.places[i].level() == after.places[i].level() }
    prove every i in 0..before.places.size {
      identical(squares_for(before.places[i]), squares_for(after.places[i]))
    }

    prove identical(squares_by_place(before.places), squares_by_place(after.places))
    prove identical(restricted_squares(before.places), restricted_squares(after.places))
    prove every text: Text { gives_secret(text, before) == gives_secret(text, after) }
    filter_map_same(
      before.places,
      after.places,
      place => approved_part(place, before),
      place => approved_part(place, after),
    )
    prove identical(public_places(before), public_places(after))
  }
}

proof fn filter_map_same<T: Exact, U: Exact>(a: [T], b: [T], f: fn(T) -> U?, g: fn(T) -> U?) {
  require a.size == b.size, every i in 0..a.size { identical(f(a[i]), g(b[i])) }

  claim identical(a.filter_map(f), b.filter_map(g))

  if a.size > 0 { filter_map_same(a[..a.size - 1], b[..b.size - 1], f, g) }
}
