// Decides all that leaves the office. The shared file is written from a Disclosure alone.
import ./grid { Run, has_square }
import ./heritage_map { HeritageMap, Place }
import ./secrets { Secrets }
import ./shapes { Shape }

// The approved fields.
pub data PublicPlace { name: Text, description: Text, shapes: List<Shape> }

pub type Disclosure { pub readonly places: List<PublicPlace>, pub readonly squares: List<Run> }

pub fn disclose(map: HeritageMap) -> Disclosure {
  secrets = Secrets.of(map)
  Disclosure {
    places: map.places.filter_map(place => public_part(place, secrets)),
    squares: grid.merge(map.places.flat_map(place => squares_for(place))),
  }
}

fn public_part(place: Place, secrets: Secrets) -> PublicPlace? {
  if place.level() != :public or place.shapes.is_empty() { return none }
  PublicPlace {
    name: unless_secret(place.label.name, secrets),
    description: unless_secret(place.label.description, secrets),
    shapes: place.shapes,
  }
}

// The whole text goes, since the words around a name, such as "a mile north of", tell of it too.
fn unless_secret(text: Str, secrets: Secrets) -> Text {
  if secrets.found_in(text).is_empty() { text } else { "" }
}

fn squares_for(place: Place) -> List<Run> {
  if place.level() != :restricted { return [] }
  place.shapes.flat_map(shape => grid.cover(shape))
}
