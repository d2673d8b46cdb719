// The fixed grid, and the squares that a shape touches.
//
// The grid starts at longitude 0 and latitude 0. A square has its south and west sides but not its
// north and east ones, except at the north pole and the 180th meridian, where the grid ends.
part proofs/merging, proofs/points, proofs/lines, proofs/rings

import ./geometry { along, column_at, is_in_square, line_reaches, passes_through, row_at }
import ./shapes { Latitude, Longitude, Position, Shape, units_per_degree }

// A square's side is 0.02 degrees. It isn't an option, because copies on different grids could be
// laid over each other to narrow a place down.
pub const side = units_per_degree / 50

const last_column = 180 * units_per_degree / side - 1
const last_row = 90 * units_per_degree / side - 1

pub type Column = Int where -last_column - 1 <= it <= last_column
pub type Row = Int where -last_row - 1 <= it <= last_row

// Squares that are side by side in one row, including both ends. Sets of squares are kept as runs,
// so that a large territory takes memory for its edge and not for its area.
pub data Run { row: Row, west: Column, east: Column } where west <= east

pub fn column_of(longitude: Longitude) -> Column {
  claim result * side <= longitude
  claim longitude < (result + 1) * side or (longitude == 1_800_000_000 and result == 8999)

  min(longitude.floor_div(side), last_column)
}

pub fn row_of(latitude: Latitude) -> Row {
  claim result * side <= latitude
  claim latitude < (result + 1) * side or (latitude == 900_000_000 and result == 4499)

  min(latitude.floor_div(side), last_row)
}

pub fn square_of(position: Position) -> Run {
  column = column_of(position.longitude)
  Run { row: row_of(position.latitude), west: column, east: column }
}

pub spec fn has_square(runs: [Run], row: Int, column: Int) -> Bool {
  any run in runs { run.row == row and run.west <= column <= run.east }
}

// The runs are in order, and no two overlap or could be joined.
pub spec fn is_merged(runs: [Run]) -> Bool {
  every j in 0..runs.size {
    every i in 0..j {
      runs[i].row < runs[j].row or (runs[i].row == runs[j].row and runs[i].east + 1 < runs[j].west)
    }
  }
}

// Returns the same squares as the fewest runs, from south to north and then from west to east. So
// the result doesn't show how many places there were, or in what order.
pub fn merge(runs: [Run]) -> List<Run> {
  claim every row: Int, column: Int {
    has_square(result, row, column) == has_square(runs, row, column)
  }

  claim is_merged(result)

  sorted = runs.sorted_by(run => (run.row, run.west))
  var merged = List<Run>()
  for at, run in sorted {
    invariant every row: Int, column: Int {
      has_square(merged, row, column) == has_square(sorted[..at], row, column)
    }

    add_run(edit merged, run)
  }

  merged
}

// Lengthens the last run if the new one starts in it or right after it.
fn add_run(edit runs: List<Run>, run: Run) {
  proved require is_merged(runs) and can_follow(runs, run)
  claim is_merged(runs)
  claim runs.last() is some(last) and last.row == run.row and last.west <= run.west
  claim every row: Int, column: Int {
    has_square(runs, row, column)
      == (has_square(old runs, row, column) or (run.row == row and run.west <= column <= run.east))
  }

  if edit runs.last() is some(last)
      and last.row == run.row
      and last.west <= run.west <= last.east + 1 {
    last.east = max(last.east, run.east)
  } else {
    runs.push(run)
  }
}

// Returns the squares that any part of the shape is in. A polygon's holes are filled, since they
// would tell more about it. So is one that strays outside it, which a viewer draws as an island.
pub fn cover(shape: Shape) -> List<Run> {
  claim every row: Int, column: Int {
    if geometry.reaches(shape, row, column) { has_square(result, row, column) }
  }

  match shape {
    :point(position) => [square_of(position)]
    :line(positions) => merge(cover_line(positions))
    :polygon(polygon) => merge(polygon.rings().flat_map(ring => cover_ring(ring)))
  }
}

pub spec fn covers(shape: Shape, row: Int, column: Int) -> Bool {
  known_cover(shape) is some(runs) and has_square(runs, row, column)
}

// To a proof, this is none if the call runs out of memory, so `covers` always has a value.
fn known_cover(shape: Shape) -> List<Run>? { cover(shape) }

// A straight stretch of a line, whichever way it was drawn.
type Segment { south: Position, north: Position } where south.latitude <= north.latitude

fn Segment.between(a: Position, b: Position) -> Segment {
  if a.latitude <= b.latitude {
    Segment { south: a, north: b }
  } else {
    Segment { south: b, north: a }
  }
}

// Returns the columns just below and just at the line where the segment leaves `row` to the north.
// They differ only if it heads east through a corner of the grid.
fn Segment.crossing(self, row: Row) -> (Column, Column) {
  require @south.latitude < (row + 1) * side <= @north.latitude

  rise = @north.latitude - @south.latitude
  eastward = (@north.longitude - @south.longitude) * ((row + 1) * side - @south.latitude)
  just_before = if eastward > 0 { eastward - 1 } else { eastward }
  (
    column_of(@south.longitude + just_before.floor_div(rise)),
    column_of(@south.longitude + eastward.floor_div(rise)),
  )
}

// Returns the squares that the segment touches in one of its rows.
fn Segment.run_in(self, row: Row) -> Run {
  require row_of(@south.latitude) <= row <= row_of(@north.latitude)

  entered = if row == row_of(@south.latitude) {
    column_of(@south.longitude)
  } else {
    @crossing(row - 1).1
  }

  left = if row == row_of(@north.latitude) { column_of(@north.longitude) } else { @crossing(row).0 }
  run_between(row, entered, left)
}

fn cover_line(positions: [Position]) -> List<Run> {
  claim every row: Int, column: Int {
    if line_reaches(positions, row, column) { has_square(result, row, column) }
  }

  claim every row: Int, column: Int {
    if touches_any(positions, row, column) { has_square(result, row, column) }
  }

  var runs = positions.map(position => square_of(position))
  for i in 1..positions.size {
    invariant every done in 1..i {
      every row: Int, column: Int {
        if touches(positions[done - 1], positions[done], row, column) {
          has_square(runs, row, column)
        }
      }
    }

    add_segment(edit runs, positions[i - 1], positions[i])
  }

  prove every i in 1..positions.size {
    every row: Int, column: Int {
      if passes_through(positions[i - 1], positions[i], row, column) {
        touches(positions[i - 1], positions[i], row, column)
      }
    }
  } by {
    no_point_is_missed(positions[i - 1], positions[i])
  }

  runs
}

fn add_segment(edit runs: List<Run>, a: Position, b: Position) {
  claim every run in old runs { runs.has(run) }
  claim every row: Int, column: Int {
    if touches(a, b, row, column) { has_square(runs, row, column) }
  }

  segment = Segment.between(a, b)
  for row in row_of(segment.south.latitude)..row_of(segment.north.latitude) + 1 {
    runs.push(segment.run_in(row))
  }
}

fn run_between(row: Row, a: Column, b: Column) -> Run {
  Run { row, west: min(a, b), east: max(a, b) }
}

fn cover_ring(ring: [Position]) -> List<Run> {
  claim every row: Int, column: Int {
    if geometry.ring_reaches(ring, row, column) { has_square(result, row, column) }
  }

  prove every row: Int, column: Int {
    if geometry.inside_reaches(ring, row, column) and not touches_any(ring, row, column) {
      northward_at_top(ring, row, column) != 0
    }
  } by {
    untouched_square_is_alike(ring, row, column)
  }

  cover_line(ring) + cover_inside(ring)
}

// Where a ring crosses the top of a row, and 1 if it's heading north or -1 if south.
type Crossing = (Row, Column, Int)

// A square that the ring doesn't touch is all inside or all outside, so it's enough to test along
// the top of each row. Whatever the ring winds around is inside, even where it crosses itself.
fn cover_inside(ring: [Position]) -> List<Run> {
  claim every row: Int, column: Int {
    if ring.first() == ring.last() and northward_at_top(ring, row, column) != 0 {
      has_square(result, row, column)
    }
  }

  var crossings = List<Crossing>()
  for i in 1..ring.size {
    invariant every row: Int, column: Int {
      sum_west(crossings, row, column) == northward_at_top(ring[..min(i, ring.size)], row, column)
    }

    invariant every row: Int {
      ring.size == 0
        or sum_south(crossings, row)
          == min(row_of(ring[i - 1].latitude), row) - min(row_of(ring[0].latitude), row)
    }

    add_crossings(edit crossings, ring[i - 1], ring[i])
  }

  runs_between(crossings)
}

fn add_crossings(edit crossings: List<Crossing>, a: Position, b: Position) {
  claim every row: Int, column: Int {
    sum_west(crossings, row, column)
      == sum_west(old crossings, row, column) + crossing_at_top(a, b, row, column)
  }

  claim every row: Int {
    sum_south(crossings, row)
      == sum_south(old crossings, row) + min(row_of(b.latitude), row) - min(row_of(a.latitude), row)
  }

  segment = Segment.between(a, b)
  direction = (b.latitude - a.latitude).sign()
  for row in row_of(segment.south.latitude)..row_of(segment.north.latitude) {
    invariant every other: Int, column: Int {
      sum_west(crossings, other, column)
        == sum_west(old crossings, other, column)
          + if other < row { crossing_at_top(a, b, other, column) } else { 0 }
    }

    invariant every other: Int {
      spec count = min(row, other) - min(row_of(segment.south.latitude), other)
      sum_south(crossings, other)
        == sum_south(old crossings, other) + if direction > 0 { count } else { -count }
    }

    crossings.push((row, segment.crossing(row).0, direction))
  }
}

fn runs_between(take crossings: List<Crossing>) -> List<Run> {
  claim every row: Int, column: Int {
    if sum_west(old crossings, row, column) != 0
        and sum_south(old crossings, row) == 0
        and sum_south(old crossings, row + 1) == 0 {
      has_square(result, row, column)
    }
  }

  crossings.sort()
  var runs = List<Run>(), winding = 0
  for i, (row, column, direction) in crossings {
    invariant winding == total(crossings[..i])
    invariant every j in 1..i {
      if total(crossings[..j]) != 0 {
        runs.has(run_between(crossings[j].0, crossings[j - 1].1, crossings[j].1))
      }
    }

    if winding != 0 { runs.push(run_between(row, crossings[i - 1].1, column)) }
    winding += direction
  }

  prove every row: Int, column: Int {
    if sum_west(crossings, row, column) != 0
        and sum_south(crossings, row) == 0
        and sum_south(crossings, row + 1) == 0 {
      is_between_crossings(crossings, row, column)
    }
  } by {
    inside_is_between_crossings(crossings, row, column)
  }

  runs
}
