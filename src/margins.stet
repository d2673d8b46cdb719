// The squares that a margin around restricted places takes in.
//
// A margin is measured from the whole of each square that a place touches. If it were measured from
// the place itself, the squares that it took in would show where in its square the place lies.
part proofs/nearness

import ./geometry { column_at, row_at }
import ./grid { Column, Row, Run, has_square }
import ./shapes { Position, units_per_degree }

const max_margin = 3000

// All lengths here are in meters.
pub type Margin = Int where 0 <= it <= max_margin, "has to be a whole number from 0 to 3000"

const earth_radius = 6_371_000.0
const columns_around = 360 * units_per_degree / grid.side

// A square's size is rounded down, so that a margin errs on the wide side.
const height = 2223

// Returns the given squares, and all that are within the margin of them.
pub fn widen(squares: [Run], margin: Margin) -> List<Run> {
  claim every row: Int, column: Int {
    has_square(result, row, column) == is_near_any(squares, row, column, margin)
  }

  claim every row: Int, column: Int {
    if has_square(squares, row, column) { has_square(result, row, column) }
  }

  claim every row: Int, column: Int {
    if margin == 0 {
      has_square(result, row, column) == has_square(squares, row, column)
    }
  }

  claim grid.is_merged(result)

  grid.merge(squares.flat_map(run => around(run, margin)))
}

fn around(run: Run, margin: Margin) -> List<Run> {
  claim every row: Int, column: Int {
    has_square(result, row, column) == any from_column: Column {
      run.west <= from_column <= run.east and is_near(run.row, from_column, row, column, margin)
    }
  }

  rows = squares_to_span(margin, height)
  columns = squares_to_span(margin, least_width(run.row))
  var runs = List<Run>()
  for row in run.row - rows..run.row + rows + 1 {
    invariant every done: Int, column: Int {
      has_square(runs, done, column)
        == (run.row - rows <= done < row
          and -4500 <= done < 4500
          and is_between(column, run.west - columns, run.east + columns))
    }

    // No row lies past a pole. A margin that goes over one comes down in these same rows.
    if Row.of(row) is some(on_grid) {
      runs += split_at_180th_meridian(on_grid, run.west - columns, run.east + columns)
    }
  }

  runs
}

// If squares have no size, any margin goes halfway around the globe.
fn squares_to_span(margin: Margin, size: Size) -> Int {
  claim 0 <= result <= 9000
  claim every apart in 0..=9000 { is_in_reach(apart, size, margin) == (apart <= result) }

  if margin == 0 { 0 } else if size == 0 { columns_around / 2 } else { margin.ceil_div(size) }
}

// Squares narrow toward the poles. This is their width in the narrowest row that the largest margin
// reaches from `row`, so no path that's within a margin crosses a column in less.
fn least_width(row: Row) -> Size {
  rows_from_equator = max(row + 1, -row) + max_margin.ceil_div(height)
  width = earth_radius * radians(1) * radians(rows_from_equator).cos()
  width.floor().to_int_clamped(0, height)  // The cosine is negative past a pole.
}

fn radians(squares: Int) -> F64 {
  (F64(squares * grid.side) / F64(units_per_degree)).to_radians()
}

// Columns that are past one end of the grid carry on from the other.
fn split_at_180th_meridian(row: Row, west: Int, east: Int) -> List<Run> {
  proved require -18_000 <= west < 9000, -9000 <= east < 18_000, west <= east
  claim every other: Int, column: Int {
    has_square(result, other, column) == (other == row and is_between(column, west, east))
  }

  (first, last) = (-columns_around / 2, columns_around / 2 - 1)
  if east - west + 1 >= columns_around { return [Run { row, west: first, east: last }] }
  if west < first {
    return [Run { row, west: first, east }, Run { row, west: west + columns_around, east: last }]
  }

  if east > last {
    return [Run { row, west: first, east: east - columns_around }, Run { row, west, east: last }]
  }

  [Run { row, west, east }]
}
