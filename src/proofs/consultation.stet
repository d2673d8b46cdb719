// Why restricted places and their margins lie in the areas where planners are told to consult.
part of kml_writer

import ../geometry { area_winding, column_at, reaches, row_at }
import ../heritage_map { HeritageMap, Place }
import ../margins { Margin }

// If any part of a restricted place is in a square, each position in that square is in one of the
// areas that `write` numbers. Spelling those as KML is only tested.
pub proof fn restricted_places_lie_in_areas(
  map: HeritageMap,
  place: Place,
  shape: Shape,
  at: Position,
  margin: Margin,
) {
  require map.places.has(place), place.level() == :restricted, place.shapes.has(shape)
  require reaches(shape, at.latitude.floor_div(200_000), at.longitude.floor_div(200_000))

  claim if disclosure.disclose(map, margin) returns shown
      and areas.outline(shown.squares) returns written {
    any area in written { area_winding(area, at) == 1 }
  }
}

// The harm: a road is planned within the margin of a restricted place, and outside every area.
// `from` is anywhere in a square that the place reaches, and `at` isn't on the grid's far edges.
pub proof fn margins_lie_in_areas(
  map: HeritageMap,
  place: Place,
  shape: Shape,
  from: Position,
  at: Position,
  margin: Margin,
) {
  require map.places.has(place), place.level() == :restricted, place.shapes.has(shape)
  require reaches(shape, row_at(from.latitude), column_at(from.longitude))
  require margins.is_within(at, from, margin),
    at.latitude < 900_000_000,
    at.longitude < 1_800_000_000

  claim if disclosure.disclose(map, margin) returns shown
      and areas.outline(shown.squares) returns written {
    any area in written { area_winding(area, at) == 1 }
  }

  margins.a_spot_within_is_near(at, from, margin)
}
