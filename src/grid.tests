import ./samples { positions }
import ./shapes { Polygon }

fn polygon(text: Str) -> Shape {
  :polygon(Polygon { outer: shapes.closed_ring(positions(text)) })
}

fn spans(shape: Shape) -> List<(Int, Int, Int)> {
  cover(shape).map(run => (Int(run.row), Int(run.west), Int(run.east)))
}

test "a point is in one square, even on a grid line or at the end of the grid" {
  expect spans(:point(positions("0.06,0.059")[0])) == [(2, 3, 3)]
  expect spans(:point(positions("-0.001,-0.02")[0])) == [(-1, -1, -1)]
  expect spans(:point(positions("180,90")[0])) == [(4499, 8999, 8999)]
  expect spans(:point(positions("-180,-90")[0])) == [(-4500, -9000, -9000)]
}

test "a line covers the squares between its ends, and not its whole box" {
  expect spans(:line(positions("0.01,0.01 0.09,0.05"))) == [(0, 0, 1), (1, 1, 3), (2, 3, 4)]
  expect spans(:line(positions("0.01,0.01 0.05,0.05"))) == [(0, 0, 0), (1, 1, 1), (2, 2, 2)]
}

test "a polygon covers its inside, even where it's wound around twice" {
  once = "0.01,0.01 0.05,0.01 0.05,0.05 0.01,0.05"
  expect spans(polygon(each(once, "{once} {once}"))) == [(0, 0, 2), (1, 0, 2), (2, 0, 2)]
}

test "a hole in a polygon makes no difference" {
  outer = positions("0,0 0.3,0 0,0.3 0,0")
  holes: List<List<Position>> = [positions("0.01,0.01 0.2,0.01 0.01,0.2 0.01,0.01")]
  expect cover(:polygon(Polygon { outer, holes })) == cover(:polygon(Polygon { outer }))
}

test "the largest shapes are covered" {
  expect cover(polygon("-180,-90 180,-90 180,90 -180,90")).sum(run => run.east - run.west + 1)
    == 18000 * 9000
  expect cover(:line(positions(each("-180,-90 180,90", "180,-90 -180,90")))).size == 9000
}

// The model's world is six squares across. Positions are in quarters of a square, so that they
// often fall on grid lines and corners.
type Quarters = Int where -12 <= it < 12
type Spot = (Quarters, Quarters)

fn position_of(spot: Spot) -> Position {
  Position { longitude: spot.0 * side / 4, latitude: spot.1 * side / 4 }
}

// Walks the line in steps so fine that they land on every crossing of a grid line, and between
// them.
fn model_line(spots: [Spot]) -> Set<(Int, Int)> {
  var squares = Set<(Int, Int)>()
  for i, to in spots {
    from = spots[max(i - 1, 0)]
    (east, north) = (to.0 - from.0, to.1 - from.1)
    steps = 2 * max(east.abs(), 1) * max(north.abs(), 1)
    for step in 0..=steps {
      row = (from.1 * steps + north * step).floor_div(4 * steps)
      squares.add((row, (from.0 * steps + east * step).floor_div(4 * steps)))
    }
  }

  squares
}

// Adds up the angles that the ring sweeps out, as seen from a square's center.
fn model_winds_around(ring: [Spot], row: Int, column: Int) -> Bool {
  var swept = 0.0
  for i in 1..ring.size {
    (x0, y0) = (ring[i - 1].0 - 4 * column - 2, ring[i - 1].1 - 4 * row - 2)
    (x1, y1) = (ring[i].0 - 4 * column - 2, ring[i].1 - 4 * row - 2)
    swept += F64(x0 * y1 - y0 * x1).atan2(F64(x0 * x1 + y0 * y1))
  }

  swept.abs() > 3.0
}

fn squares_in(runs: [Run]) -> Set<(Int, Int)> {
  var squares = Set<(Int, Int)>()
  for run in runs {
    for column in run.west..=run.east { squares.add((run.row, column)) }
  }

  squares
}

test "a line covers just the squares that a walk along it meets" (spots: List<Spot>) {
  expect squares_in(cover(:line(spots.map(spot => position_of(spot))))) == model_line(spots)
}

test "a polygon covers just the squares on it and in it" (corners: [Spot; 3], more: List<Spot>) {
  ring = more + corners[..] + [more.first() else corners[0]]
  var expected = model_line(ring)
  for row in -3..3 {
    for column in -3..3 {
      if model_winds_around(ring, row, column) { expected.add((row, column)) }
    }
  }

  outer = ring.map(spot => position_of(spot))
  expect squares_in(cover(:polygon(Polygon { outer }))) == expected
}

test "the same squares merge alike, however they were given" (spans: List<(Bool, Spot)>) {
  runs = spans.map(((is_upper, (a, b))) => run_between(if is_upper { 1 } else { 0 }, a, b))
  singles = squares_in(runs).map(((row, column)) => Run { row, west: column, east: column })
  expect merge(runs) == merge(singles.reversed())
  expect squares_in(merge(runs)) == squares_in(runs)
}
