// What the claims mean by "within the margin", of squares and of positions.
part of margins

// The gap between two squares is less than the margin, both north to south and east to west. The
// claims take `least_width` as given, and it's the tests that compare it with the sphere.
pub spec fn is_near(
  from_row: Row,
  from_column: Column,
  row: Int,
  column: Int,
  margin: Int,
) -> Bool {
  opaque
  columns_apart = min((column - from_column).abs(), 18_000 - (column - from_column).abs())
  -4500 <= row < 4500
    and -9000 <= column < 9000
    and is_in_reach((row - from_row).abs(), 2223, margin)
    and is_in_reach(columns_apart, least_width(from_row), margin)
}

pub spec fn is_near_any(squares: [Run], row: Int, column: Int, margin: Int) -> Bool {
  opaque
  any from_row: Row, from_column: Column {
    has_square(squares, from_row, from_column)
      and is_near(from_row, from_column, row, column, margin)
  }
}

spec fn is_in_reach(squares_apart: Int, size: Int, margin: Int) -> Bool {
  squares_apart == 0 or (squares_apart - 1) * size < margin
}

// The column is in the range, or would be after going once around the globe.
spec fn is_between(column: Int, west: Int, east: Int) -> Bool {
  -9000 <= column < 9000
    and (west <= column <= east
      or west <= column - 18_000 <= east
      or west <= column + 18_000 <= east)
}

pub proof fn a_larger_margin_reaches_as_far(smaller: Margin, larger: Margin) {
  require smaller <= larger
  claim every from_row: Row, from_column: Column, row: Int, column: Int {
    if is_near(from_row, from_column, row, column, smaller) {
      is_near(from_row, from_column, row, column, larger)
    }
  }
}

// Both measures are a little short of the distance on the ground, so this holds of any spot that's
// within the margin of `from`.
pub spec fn is_within(spot: Position, from: Position, margin: Int) -> Bool {
  northward = (spot.latitude - from.latitude).abs()
  eastward = (spot.longitude - from.longitude).abs()
  northward * 2223 < margin * 200_000
    and min(eastward, 3_600_000_000 - eastward) * least_width(row_at(from.latitude))
      < margin * 200_000
}

pub proof fn a_spot_within_is_near(spot: Position, from: Position, margin: Margin) {
  require is_within(spot, from, margin)
  claim is_near(
    row_at(from.latitude),
    column_at(from.longitude),
    row_at(spot.latitude),
    column_at(spot.longitude),
    margin,
  )

  spec eastward = (spot.longitude - from.longitude).abs()
  spec columns = (column_at(spot.longitude) - column_at(from.longitude)).abs()
  gap_is_in_reach(
    min(eastward, 3_600_000_000 - eastward),
    min(columns, 18_000 - columns),
    least_width(row_at(from.latitude)),
    margin,
  )
}

proof fn gap_is_in_reach(angle: Int, squares_apart: Int, size: Size, margin: Margin) {
  require (squares_apart - 1) * 200_000 <= angle, angle * size < margin * 200_000
  claim is_in_reach(squares_apart, size, margin)
}
