// Finds public places that give away where a protected one is, as a pasted placemark does.
//
// This only feeds the review. If it changed the copy, the copy would depend on exactly where a
// restricted point is.
import ./angles
import ./heritage_map { Place }
import ./readings
import ./shapes { Latitude, Longitude, Position, units_per_degree }

// About 30 m, which allows for coordinates that were cut to whole seconds.
const tolerance = 3 * units_per_degree / 10_000

type Vertex { position: Position, place: Size }

// The protected places' points and corners, in cells as wide as the tolerance. `places` is only
// for the claims.
pub type Locations { cells: Cells, pub readonly places: ProofOnly<List<Place>> }
  claim @places.size <= Size.max_items()
  claim holds_just(@cells, @places)

type Cells = Map<(Int, Int), List<Vertex>>

spec fn holds(cells: Cells, vertex: Vertex) -> Bool {
  cells.get(cell_of(vertex.position)) is some(vertices) and vertices.has(vertex)
}

spec fn is_protected(vertex: Vertex, places: [Place]) -> Bool {
  places.get(vertex.place) is some(place)
    and place.level() != :public
    and place.has_vertex(vertex.position)
}

spec fn holds_only(cells: Cells, places: [Place]) -> Bool {
  every _, vertices in cells {
    every vertex in vertices { is_protected(vertex, places) }
  }
}

spec fn holds_just(cells: Cells, places: [Place]) -> Bool {
  holds_only(cells, places) and every vertex: Vertex {
    if is_protected(vertex, places) { holds(cells, vertex) }
  }
}

// The place is protected, and has a point or a corner within 0.0003 degrees of one of the
// positions.
pub spec fn is_given_away(place: Place, positions: [Position]) -> Bool {
  place.level() != :public and any position in positions {
    any corner: Position {
      place.has_vertex(corner)
        and -3000 <= corner.longitude - position.longitude <= 3000
        and -3000 <= corner.latitude - position.latitude <= 3000
    }
  }
}

pub fn Locations.of(places: [Place]) -> Locations {
  claim result.places == places

  var cells = Cells()
  for at, place in places {
    invariant holds_only(cells, places)
    invariant every vertex: Vertex {
      if vertex.place < at and is_protected(vertex, places) { holds(cells, vertex) }
    }

    if place.level() == :public { continue }
    positions = place.vertices()
    for i, position in positions {
      invariant holds_only(cells, places)
      invariant every vertex: Vertex {
        if (vertex.place < at and is_protected(vertex, places))
            or (vertex.place == at and positions[..i].has(vertex.position)) {
          holds(cells, vertex)
        }
      }

      cells.get_or_insert(cell_of(position), []).push(Vertex { position, place: at })
    }
  }

  Locations { cells, places: proof_only(places) }
}

fn cell_of(position: Position) -> (Int, Int) {
  (position.longitude.floor_div(tolerance), position.latitude.floor_div(tolerance))
}

// Returns the index of a protected place that's at one of the positions.
pub fn Locations.place_at_any(self, positions: [Position]) -> Size? {
  claim if result is some(at) { at < @places.size and is_given_away(@places[at], positions) }
  claim if result is none {
    every place in @places { not is_given_away(place, positions) }
  }

  for position in positions {
    if @vertex_near(position) is some(near) { return near.place }
  }

  prove every at, place in @places {
    every corner: Position {
      if place.level() != :public and place.has_vertex(corner) {
        holds(@cells, Vertex { position: corner, place: at })
      }
    }
  }

  none
}

fn Locations.vertex_near(self, position: Position) -> Vertex? {
  claim if result is some(near) {
    is_protected(near, @places) and are_near(near.position, position)
  }

  claim if result is none {
    every vertex: Vertex {
      not (holds(@cells, vertex) and are_near(vertex.position, position))
    }
  }

  (column, row) = cell_of(position)
  for x in column - 1..=column + 1 {
    for y in row - 1..=row + 1 {
      vertices = @cells.get((x, y)) else continue
      return vertices.first_where(vertex => are_near(vertex.position, position)) else continue
    }
  }

  none
}

fn are_near(a: Position, b: Position) -> Bool {
  (a.longitude - b.longitude).abs() <= tolerance and (a.latitude - b.latitude).abs() <= tolerance
}

// A table may have an elevation or an accuracy between its coordinates. Pairing every number with
// every other would take too long on a list of thousands.
const max_numbers_between = 10

// Returns each position that two nearby numbers might mean.
pub fn positions_in(text: Str) -> List<Position> {
  var positions = List<Position>()
  for reading in readings.of(text) {
    numbers = angles.written_in(reading)
    for i, angle in numbers {
      for earlier in numbers[..i].last_items(max_numbers_between + 1) {
        add_positions(edit positions, earlier, angle)
      }
    }
  }

  positions
}

// People write either one first, and often write W or S in place of a minus sign.
fn add_positions(edit positions: List<Position>, first: Int, second: Int) {
  for (x, y) in [(first, second), (second, first)] {
    for (east, north) in [(x, y), (-x, y), (x, -y), (-x, -y)] {
      if Longitude.of(east) is some(longitude) and Latitude.of(north) is some(latitude) {
        positions.push(Position { longitude, latitude })
      }
    }
  }
}
