// Why the crossings along the top of each row find every square that's inside a ring.
part of grid

spec fn touches_any(line: [Position], row: Int, column: Int) -> Bool {
  any i in 1..line.size { touches(line[i - 1], line[i], row, column) }
}

// Counts the stretch if it crosses the top of the row to the west of the column.
spec fn crossing_at_top(a: Position, b: Position, row: Int, column: Int) -> Int {
  segment = Segment.between(a, b)
  if row < row_of(segment.south.latitude) or row >= row_of(segment.north.latitude) { return 0 }
  if segment.crossing(row).0 < column { (b.latitude - a.latitude).sign() } else { 0 }
}

spec fn northward_at_top(ring: [Position], row: Int, column: Int) -> Int {
  if ring.size < 2 { return 0 }
  northward_at_top(ring[..ring.size - 1], row, column)
    + crossing_at_top(ring[ring.size - 2], ring[ring.size - 1], row, column)
}

// A line that misses a square can only enter or leave the strip that's west of it, between `at`
// and the top of the row, by crossing the ray from `at` or the top of the row.
spec fn in_strip(corner: Position, at: Position) -> Int {
  is_in = corner.latitude > at.latitude
    and row_at(corner.latitude) == row_at(at.latitude)
    and column_at(corner.longitude) < column_at(at.longitude)
  if is_in { 1 } else { 0 }
}

proof fn untouched_square_is_alike(ring: [Position], row: Int, column: Int) {
  require ring.first() == ring.last(), not touches_any(ring, row, column)
  claim every at: Position {
    if is_in_square(at, row, column) {
      geometry.winding(ring, at) + northward_at_top(ring, row, column) == 0
    }
  } by {
    if ring.size > 0 { line_passes_strip(ring, at, row, column) }
  }
}

proof fn line_passes_strip(line: [Position], at: Position, row: Int, column: Int) {
  require line.size > 0, is_in_square(at, row, column), not touches_any(line, row, column)
  claim geometry.winding(line, at) + northward_at_top(line, row, column)
    == in_strip(line[0], at) - in_strip(line[line.size - 1], at)

  if line.size > 1 {
    line_passes_strip(line[..line.size - 1], at, row, column)
    stretch_passes_strip(line[line.size - 2], line[line.size - 1], at, row, column)
  }
}

proof fn stretch_passes_strip(a: Position, b: Position, at: Position, row: Int, column: Int) {
  require is_in_square(at, row, column), not touches(a, b, row, column)
  claim geometry.turn(a, b, at) + crossing_at_top(a, b, row, column)
    == in_strip(a, at) - in_strip(b, at)

  spec segment = Segment.between(a, b)
  if segment.south.latitude <= at.latitude < segment.north.latitude {
    passes_on_the_side_of_its_run(segment, at, row, column)
  }
}

proof fn passes_on_the_side_of_its_run(segment: Segment, at: Position, row: Int, column: Int) {
  require is_in_square(at, row, column), not is_in_run(segment, row, column)
  require segment.south.latitude <= at.latitude < segment.north.latitude
  claim geometry.passes_west_of(segment.south, segment.north, at)
    == (segment.run_in(row).east < column)

  spec rise = segment.north.latitude - segment.south.latitude
  spec height = at.latitude - segment.south.latitude
  spec longitude = along(segment.south.longitude, segment.north.longitude, height, rise)
  point_is_in_run(segment, height, rise)

  prove if longitude < at.longitude { geometry.passes_west_of(segment.south, segment.north, at) }
  prove if longitude > at.longitude {
    not geometry.passes_west_of(segment.south, segment.north, at)
  }
}

spec fn total(crossings: [Crossing]) -> Int { crossings.sum(crossing => crossing.2) }

spec fn sum_west(crossings: [Crossing], row: Int, column: Int) -> Int {
  crossings.sum(crossing => if crossing.0 == row and crossing.1 < column { crossing.2 } else { 0 })
}

spec fn sum_south(crossings: [Crossing], row: Int) -> Int {
  crossings.sum(crossing => if crossing.0 < row { crossing.2 } else { 0 })
}

spec fn is_before(crossing: Crossing, row: Int, column: Int) -> Bool {
  crossing.0 < row or (crossing.0 == row and crossing.1 < column)
}

spec fn is_between_crossings(crossings: [Crossing], row: Int, column: Int) -> Bool {
  any j in 1..crossings.size {
    total(crossings[..j]) != 0
      and crossings[j].0 == row
      and crossings[j - 1].1 <= column <= crossings[j].1
  }
}

proof fn inside_is_between_crossings(crossings: [Crossing], row: Int, column: Int) {
  require every j in 0..crossings.size {
    every i in 0..j { not is_before(crossings[j], crossings[i].0, crossings[i].1) }
  }

  require sum_west(crossings, row, column) != 0,
    sum_south(crossings, row) == 0,
    sum_south(crossings, row + 1) == 0
  claim is_between_crossings(crossings, row, column)

  spec next =
    crossings.find_where(crossing => not is_before(crossing, row, column)) else crossings.size
  spec before = crossings[..next]
  spec after = crossings[next..]
  prove every crossing in before { is_before(crossing, row, column) }
  prove every crossing in after { not is_before(crossing, row, column) }
  prove crossings == before + after
  prove sum_west(after, row, column) == 0 and sum_south(after, row) == 0
  prove total(before) == sum_south(before, row) + sum_west(before, row, column)
  prove total(before) == sum_south(before, row + 1)
  prove sum_west(before, row, column) != 0 and sum_south(after, row + 1) != 0
  prove any crossing in before { crossing.0 == row }
  prove any crossing in after { crossing.0 == row }
  prove crossings[next - 1].0 == row and crossings[next].0 == row
}
