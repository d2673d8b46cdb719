// What the claims mean by "on a line" and "inside a ring". None of this runs, and it shares nothing
// with the code that finds squares and areas.
import ./shapes { Position }

pub spec fn column_at(longitude: Int) -> Int { min(longitude.floor_div(200_000), 8999) }
pub spec fn row_at(latitude: Int) -> Int { min(latitude.floor_div(200_000), 4499) }

pub spec fn is_in_square(position: Position, row: Int, column: Int) -> Bool {
  row == row_at(position.latitude) and column == column_at(position.longitude)
}

// The angle that's `step / steps` of the way. Rounding it down never changes its square.
pub spec fn along(from: Int, to: Int, step: Int, steps: Int) -> Int {
  if steps > 0 { from + ((to - from) * step).floor_div(steps) } else { from }
}

// Some point of the straight stretch from `a` to `b` is in the square.
pub spec fn passes_through(a: Position, b: Position, row: Int, column: Int) -> Bool {
  any step: Int, steps: Int {
    0 <= step <= steps
      and steps > 0
      and row == row_at(along(a.latitude, b.latitude, step, steps))
      and column == column_at(along(a.longitude, b.longitude, step, steps))
  }
}

pub spec fn line_reaches(line: [Position], row: Int, column: Int) -> Bool {
  (any position in line { is_in_square(position, row, column) })
    or any i in 1..line.size { passes_through(line[i - 1], line[i], row, column) }
}
