import math { pi }
import ./grid { Column }

fn spans(row: Row, west: Column, east: Column, margin: Margin) -> List<(Int, Int, Int)> {
  widen([Run { row, west, east }], margin).map(run => (Int(run.row), Int(run.west), Int(run.east)))
}

test "no margin adds nothing, even at a pole or the 180th meridian" {
  (row, column) = (each(-4500, 0, 4499), each(-9000, 0, 8999))
  expect spans(row, column, column, 0) == [(row, column, column)]
}

test "even the least margin takes in the squares all around" {
  expect spans(0, 5, 7, each(1, 2223)) == [(-1, 4, 8), (0, 4, 8), (1, 4, 8)]
}

test "a margin takes in more columns where squares are narrow" {
  expect spans(0, 0, 0, 3000) == List.filled_by(5, at => (at - 2, -2, 2))
  row = each(3999, -4000)
  expect spans(row, 0, 0, 3000) == List.filled_by(5, at => (row + at - 2, -8, 8))
}

test "a margin carries on across the 180th meridian, either way" {
  expect spans(0, 8999, 8999, 100).filter(span => span.0 == 0)
    == [(0, -9000, -9000), (0, 8998, 8999)]
  expect spans(0, -9000, -9000, 100).filter(span => span.0 == 0)
    == [(0, -9000, -8999), (0, 8999, 8999)]
  expect spans(0, -9000, each(8997, 8998, 8999), 100).filter(span => span.0 == 0)
    == [(0, -9000, 8999)]
}

test "a margin goes around a pole" {
  expect spans(4499, 7, 7, 1) == [(4498, -9000, 8999), (4499, -9000, 8999)]
  expect spans(-4500, 7, 7, 1) == [(-4500, -9000, 8999), (-4499, -9000, 8999)]
}

// The rest measure on a sphere of radius 6,371 km. A spot is a longitude and a latitude in degrees.
type Spot = (F64, F64)

fn distance(a: Spot, b: Spot) -> F64 {
  (east, north) = ((b.0 - a.0).to_radians(), (b.1 - a.1).to_radians())
  haversine = (north / 2.0).sin().powi(2)
    + a.1.to_radians().cos() * b.1.to_radians().cos() * (east / 2.0).sin().powi(2)
  2.0 * 6_371_000.0 * haversine.sqrt().asin()
}

fn walk(from: Spot, bearing: F64, meters: F64) -> Spot {
  (latitude, arc) = (from.1.to_radians(), meters / 6_371_000.0)
  (up, north) = (arc.cos(), arc.sin() * bearing.cos())
  x = up * latitude.cos() - north * latitude.sin()
  y = arc.sin() * bearing.sin()
  z = up * latitude.sin() + north * latitude.cos()
  (from.0 + y.atan2(x).to_degrees(), z.atan2(x.hypot(y)).to_degrees())
}

fn holds(runs: [Run], spot: Spot) -> Bool {
  row = min((spot.1 * 50.0).floor(), 4499.0)
  column = (spot.0 * 50.0 + 9000.0).floor().floor_mod(18000.0) - 9000.0
  runs.any(run => F64(run.row) == row and F64(run.west) <= column <= F64(run.east))
}

type NearPole = Int where 4480 <= it <= 4499
type NonZero = Int where 1 <= it <= 3000

test "a walk of up to the margin, from anywhere in a square, ends in the squares" (
  any_row: Row,
  near_pole: NearPole,
  column: Column,
  margin: NonZero,
) {
  for row in [any_row, near_pole, -near_pole - 1] {
    squares = widen([Run { row, west: column, east: column }], margin)
    for (east, north) in [(0.0, 0.0), (0.0, 1.0), (1.0, 0.0), (1.0, 1.0), (0.5, 0.5)] {
      from = ((F64(column) + east) / 50.0, (F64(row) + north) / 50.0)
      for step in 0..72 {
        for meters in [F64(margin), F64(margin) / 2.0] {
          expect holds(squares, walk(from, F64(step) * pi / 36.0, meters))
        }
      }
    }
  }
}

// A margin is tightest just before it takes in another row or column, and loosest just after.
fn margins_at_each_step(row: Row) -> List<Margin> {
  var margins: List<Margin> = [1, max_margin]
  for size in [height, max(least_width(row), 1)] {
    for step in 1..=(max_margin - 1) / size { margins.extend([step * size, step * size + 1]) }
  }

  margins
}

test "in every row, a margin reaches as far as its circle does" {
  set_time_limit(120s)
  for row in -4500..4500 {
    poleward = F64(max(row + 1, -row)) / 50.0
    for margin in margins_at_each_step(row) {
      squares = widen([Run { row, west: 0, east: 0 }], margin)
      arc = F64(margin) / 6_371_000.0
      north = min(F64(row + 1) / 50.0 + arc.to_degrees(), 90.0)
      south = max(F64(row) / 50.0 - arc.to_degrees(), -90.0)
      east = if poleward + arc.to_degrees() >= 90.0 {
        179.98
      } else {
        (arc.sin() / poleward.to_radians().cos()).asin().to_degrees()
      }

      for latitude in [south, F64(row) / 50.0, north] {
        expect holds(squares, (-east, latitude)) and holds(squares, (0.02 + east, latitude))
      }
    }
  }
}

test "up to 80 degrees, each square is within the margin plus 5 km of all of the first one" {
  set_time_limit(120s)
  for row in -4002..4002 {
    for margin in margins_at_each_step(row) {
      for run in widen([Run { row, west: 0, east: 0 }], margin) {
        for (east, north) in [(0, 0), (0, 1), (1, 0), (1, 1)] {
          corner = (F64(east) / 50.0, F64(row + north) / 50.0)
          for column in [run.west, run.east] {
            nearest = (
              corner.0.clamp(F64(column) / 50.0, F64(column + 1) / 50.0),
              corner.1.clamp(F64(run.row) / 50.0, F64(run.row + 1) / 50.0),
            )
            expect distance(corner, nearest) <= F64(margin + 5000)
          }
        }
      }
    }
  }
}

test "a larger margin has every square of a smaller one" (
  squares: List<Run>,
  a: Margin,
  b: Margin,
) {
  larger = widen(squares, max(a, b))
  expect grid.merge(squares + widen(squares, min(a, b)) + larger) == larger
}
