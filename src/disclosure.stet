// Decides all that leaves the office. The shared file is written from a Disclosure alone.
import ./grid { Run, has_square }
import ./heritage_map { HeritageMap, Place }
import ./shapes { Shape }

// The approved fields.
pub data PublicPlace { name: Text, description: Text, shapes: List<Shape> }

pub type Disclosure { pub readonly places: List<PublicPlace>, pub readonly squares: List<Run> }

pub fn disclose(map: HeritageMap) -> Disclosure {
  Disclosure {
    places: map.places.filter_map(place => public_part(place)),
    squares: grid.merge(map.places.flat_map(place => squares_for(place))),
  }
}

fn public_part(place: Place) -> PublicPlace? {
  if place.level() != :public or place.shapes.is_empty() { return none }
  PublicPlace { name: place.label.name, description: place.label.description, shapes: place.shapes }
}

fn squares_for(place: Place) -> List<Run> {
  if place.level() != :restricted { return [] }
  place.shapes.flat_map(shape => grid.cover(shape))
}
