// Finds public places that give away where a protected one is, as a pasted placemark does.
//
// This only feeds the review. If it changed the copy, the copy would depend on exactly where a
// restricted point is.
import unicode
import ./heritage_map { Place }
import ./shapes { Latitude, Longitude, Position, units_per_degree }

// About 10 m, which allows for coordinates that were cut to four decimal places.
const tolerance = units_per_degree / 10_000

type Vertex { position: Position, place: Size }

// The protected places' points and corners, in cells as wide as the tolerance.
pub type Locations { cells: Map<(Int, Int), List<Vertex>> }

pub fn Locations.of(places: [Place]) -> Locations {
  var cells = Map<(Int, Int), List<Vertex>>()
  for at, place in places {
    if place.level() == :public { continue }
    for position in place.shapes.flat_map(shape => shape.vertices()) {
      cells.get_or_insert(cell_of(position), []).push(Vertex { position, place: at })
    }
  }

  Locations { cells }
}

fn cell_of(position: Position) -> (Int, Int) {
  (position.longitude.floor_div(tolerance), position.latitude.floor_div(tolerance))
}

// Returns the index of a protected place that's at one of the positions.
pub fn Locations.place_at_any(self, positions: [Position]) -> Size? {
  for position in positions {
    (column, row) = cell_of(position)
    for x in column - 1..=column + 1 {
      for y in row - 1..=row + 1 {
        vertices = @cells.get((x, y)) else continue
        near = vertices.first_where(vertex => are_near(vertex.position, position)) else continue
        return near.place
      }
    }
  }

  none
}

fn are_near(a: Position, b: Position) -> Bool {
  (a.longitude - b.longitude).abs() <= tolerance and (a.latitude - b.latitude).abs() <= tolerance
}

// Returns each position that two decimal numbers in a row might mean. People write either one
// first, and often write W or S in place of a minus sign.
pub fn positions_in(text: Str) -> List<Position> {
  angles = decimal_numbers(text)
  var positions = List<Position>()
  for i in 1..angles.size {
    for (x, y) in [(angles[i - 1], angles[i]), (angles[i], angles[i - 1])] {
      for (east, north) in [(x, y), (-x, y), (x, -y), (-x, -y)] {
        if Longitude.of(east) is some(longitude) and Latitude.of(north) is some(latitude) {
          positions.push(Position { longitude, latitude })
        }
      }
    }
  }

  positions
}

fn decimal_numbers(text: Str) -> List<Int> {
  unicode
    .split_where(text, c => c is not '0'..='9' | '.')
    .map(run => run.trim_chars("."))
    .filter(run => run.has('.'))
    .filter_map(run => shapes.parse_angle(run))
}
