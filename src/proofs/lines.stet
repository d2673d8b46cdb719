// Why a segment's run in a row has every point of the segment that's in that row.
part of grid

spec fn touches(a: Position, b: Position, row: Int, column: Int) -> Bool {
  is_in_run(Segment.between(a, b), row, column)
}

spec fn is_in_run(segment: Segment, row: Int, column: Int) -> Bool {
  opaque
  row_of(segment.south.latitude) <= row <= row_of(segment.north.latitude)
    and segment.run_in(row).west <= column <= segment.run_in(row).east
}

proof fn no_point_is_missed(a: Position, b: Position) {
  claim every row: Int, column: Int {
    if passes_through(a, b, row, column) { touches(a, b, row, column) }
  }

  prove every step: Int, steps: Int {
    if 0 <= step <= steps and steps > 0 {
      touches(
        a,
        b,
        row_at(along(a.latitude, b.latitude, step, steps)),
        column_at(along(a.longitude, b.longitude, step, steps)),
      )
    }
  } by {
    if a.latitude <= b.latitude {
      point_is_in_run(Segment.between(a, b), step, steps)
    } else {
      either_way(a.latitude, b.latitude, step, steps)
      point_is_in_run(Segment.between(a, b), steps - step, steps)
    }
  }
}

proof fn either_way(from: Int, to: Int, step: Int, steps: Int) {
  require steps > 0
  claim along(from, to, step, steps) == along(to, from, steps - step, steps)
}

proof fn point_is_in_run(segment: Segment, step: Int, steps: Int) {
  require 0 <= step <= steps, steps > 0

  spec latitude = along(segment.south.latitude, segment.north.latitude, step, steps)
  spec longitude = along(segment.south.longitude, segment.north.longitude, step, steps)
  claim is_in_run(segment, row_at(latitude), column_at(longitude))

  spec rise = segment.north.latitude - segment.south.latitude
  spec eastward = segment.north.longitude - segment.south.longitude
  spec row = row_at(latitude)
  if row > row_of(segment.south.latitude) {
    after_entering(eastward, rise, row * side - segment.south.latitude, step, steps)
  }

  if row < row_of(segment.north.latitude) {
    before_leaving(eastward, rise, (row + 1) * side - segment.south.latitude, step, steps)
  }
}

proof fn after_entering(eastward: Int, rise: Int, height: Int, step: Int, steps: Int) {
  require rise > 0, steps > 0, height <= (rise * step).floor_div(steps)
  claim if eastward >= 0 {
    (eastward * height).floor_div(rise) <= (eastward * step).floor_div(steps)
  }

  claim if eastward <= 0 {
    (eastward * height).floor_div(rise) >= (eastward * step).floor_div(steps)
  }

  if eastward >= 0 {
    floors_in_order(eastward * height, rise, eastward * step, steps)
  }

  if eastward <= 0 {
    floors_in_order(eastward * step, steps, eastward * height, rise)
  }
}

proof fn before_leaving(eastward: Int, rise: Int, height: Int, step: Int, steps: Int) {
  require rise > 0, steps > 0, height > (rise * step).floor_div(steps)
  claim if eastward > 0 {
    (eastward * height - 1).floor_div(rise) >= (eastward * step).floor_div(steps)
  }

  claim if eastward <= 0 {
    (eastward * height).floor_div(rise) <= (eastward * step).floor_div(steps)
  }

  if eastward > 0 {
    floors_in_order(eastward * step, steps, eastward * height, rise)
  } else {
    floors_in_order(eastward * height, rise, eastward * step, steps)
  }
}

// About the fractions a / b and c / d.
proof fn floors_in_order(a: Int, b: Int, c: Int, d: Int) {
  require b > 0, d > 0, a * d <= c * b
  claim a.floor_div(b) <= c.floor_div(d)
  claim if a * d < c * b { a.floor_div(b) <= (c - 1).floor_div(d) }

  spec whole = a.floor_div(b)
  prove whole * b * d <= a * d
}
