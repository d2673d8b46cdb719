// What the claims mean by "on a line" and "inside a ring". None of this runs, and it shares nothing
// with the code that finds squares and areas.
import ./shapes { Polygon, Position, Shape }

pub spec fn column_at(longitude: Int) -> Int { min(longitude.floor_div(200_000), 8999) }
pub spec fn row_at(latitude: Int) -> Int { min(latitude.floor_div(200_000), 4499) }

pub spec fn is_in_square(position: Position, row: Int, column: Int) -> Bool {
  row == row_at(position.latitude) and column == column_at(position.longitude)
}

// The angle that's `step / steps` of the way. Rounding it down never changes its square.
pub spec fn along(from: Int, to: Int, step: Int, steps: Int) -> Int {
  if steps > 0 { from + ((to - from) * step).floor_div(steps) } else { from }
}

// Some point of the straight stretch from `a` to `b` is in the square.
pub spec fn passes_through(a: Position, b: Position, row: Int, column: Int) -> Bool {
  any step: Int, steps: Int {
    0 <= step <= steps
      and steps > 0
      and row == row_at(along(a.latitude, b.latitude, step, steps))
      and column == column_at(along(a.longitude, b.longitude, step, steps))
  }
}

pub spec fn line_reaches(line: [Position], row: Int, column: Int) -> Bool {
  (any position in line { is_in_square(position, row, column) })
    or any i in 1..line.size { passes_through(line[i - 1], line[i], row, column) }
}

// Counts the stretch if it crosses the ray that goes west from `at`: 1 southward, and -1 northward.
pub spec fn turn(a: Position, b: Position, at: Position) -> Int {
  if b.latitude <= at.latitude < a.latitude and passes_west_of(b, a, at) { return 1 }
  if a.latitude <= at.latitude < b.latitude and passes_west_of(a, b, at) { -1 } else { 0 }
}

pub spec fn passes_west_of(south: Position, north: Position, at: Position) -> Bool {
  (north.longitude - south.longitude) * (at.latitude - south.latitude)
    <= (at.longitude - south.longitude) * (north.latitude - south.latitude)
}

// How many times a closed ring goes counterclockwise around `at`. It's 0 outside the ring.
pub spec fn winding(ring: [Position], at: Position) -> Int {
  if ring.size < 2 { return 0 }
  winding(ring[..ring.size - 1], at) + turn(ring[ring.size - 2], ring[ring.size - 1], at)
}

pub spec fn inside_reaches(ring: [Position], row: Int, column: Int) -> Bool {
  ring.first() == ring.last()
    and any at: Position { is_in_square(at, row, column) and winding(ring, at) != 0 }
}

// Some part of the shape is in the square.
pub spec fn reaches(shape: Shape, row: Int, column: Int) -> Bool {
  match shape {
    :point(position) => is_in_square(position, row, column)
    :line(positions) => line_reaches(positions, row, column)
    :polygon(polygon) => ring_reaches(polygon.outer, row, column)
      or any hole in polygon.holes { ring_reaches(hole, row, column) }
  }
}

pub spec fn ring_reaches(ring: [Position], row: Int, column: Int) -> Bool {
  line_reaches(ring, row, column) or inside_reaches(ring, row, column)
}

// A hole goes clockwise, so this is 1 inside an area, and 0 in a hole or outside it.
pub spec fn area_winding(area: Polygon, at: Position) -> Int {
  winding(area.outer, at) + area.holes.sum(hole => winding(hole, at))
}

// Some stretch of the shape spans more than 180 degrees of longitude.
pub spec fn has_long_stretch(shape: Shape) -> Bool {
  match shape {
    :point(_) => false
    :line(positions) => is_long(positions)
    :polygon(polygon) => is_long(polygon.outer) or any hole in polygon.holes { is_long(hole) }
  }
}

pub spec fn is_long(line: [Position]) -> Bool {
  any i in 1..line.size {
    (line[i].longitude - line[i - 1].longitude).abs() > 1_800_000_000
  }
}
