import random

// Reads a picture in which # is a square. Its last line is row 0.
fn squares(picture: [Str]) -> List<Run> {
  var runs = List<Run>()
  for row, line in picture.reversed() {
    for column, mark in line.bytes {
      if mark == '#' { runs.push(Run { row, west: column, east: column }) }
    }
  }

  runs
}

fn rings_of(area: Polygon) -> List<List<Position>> { area.holes + [area.outer] }

fn drawn(picture: [Str]) -> List<Text> {
  outline(squares(picture)).map(area => {
    rings_of(area)
      .map(ring => {
        ring.map(at => "{at.longitude / grid.side}{at.latitude / grid.side}").join(" ")
      })
      .join(" in ")
  })
}

test "squares that share sides become one area, with corners only where it turns" {
  expect drawn([]).is_empty()
  expect drawn(["##", "##"]) == ["00 20 22 02 00"]
  expect drawn(["#.", "##"]) == ["00 20 21 11 12 02 00"]
}

test "squares that meet at a corner stay apart" {
  expect drawn([".#", "#."]) == ["00 10 11 01 00", "11 21 22 12 11"]
}

test "an empty square that's surrounded is a hole, even if it's open at a corner" {
  expect drawn(["###", "#.#", "###"]) == ["12 22 21 11 12 in 00 30 33 03 00"]
  expect drawn(["##.", "#.#", "###"]) == ["12 22 21 11 12 in 00 30 32 22 23 03 00"]
}

// Counts the turns that a ring makes counterclockwise around a square's center.
fn turns_around(ring: [Position], row: Int, column: Int) -> Int {
  (x, y) = (column * grid.side + grid.side / 2, row * grid.side + grid.side / 2)
  var turns = 0
  for i in 1..ring.size {
    (a, b) = (ring[i - 1], ring[i])
    if a.longitude > x and a.latitude < y < b.latitude { turns += 1 }
    if a.longitude > x and b.latitude < y < a.latitude { turns -= 1 }
  }

  turns
}

test "in every picture of 4 by 4, the areas hold each square once and nothing else" {
  set_time_limit(120s)
  for bits in 0..1 << 16 {
    var runs = List<Run>()
    for i in 0..16 {
      if ((bits >> i) & 1) == 1 {
        runs.push(Run { row: i / 4 - 2, west: i % 4 - 2, east: i % 4 - 2 })
      }
    }

    areas = outline(runs)
    rings = areas.flat_map(area => rings_of(area))
    expect rings.all(ring => Set.of(ring).size == ring.size - 1)
    for i in 0..16 {
      (row, column) = (i / 4 - 2, i % 4 - 2)
      expect rings.sum(ring => turns_around(ring, row, column)) == ((bits >> i) & 1)
      expect areas.all(area => area.holes.all(hole => turns_around(hole, row, column) <= 0))
    }
  }
}

// The proof adds up an area's rings, so it's this test that tells the outer one from the holes.
test "in larger pictures, each square is in one area's outer ring and in none of its holes" (
  seed: u64,
) {
  var rng = random.new(seed), runs = List<Run>()
  density = 3 + rng.below(6)
  for row in -6..6 {
    for column in -6..6 {
      if rng.below(10) < density { runs.push(Run { row, west: column, east: column }) }
    }
  }

  areas = outline(runs)
  expect areas.all(
    area => rings_of(area)
      .all(ring => ring.first() == ring.last() and Set.of(ring).size == ring.size - 1)
  )
  for row in -7..7 {
    for column in -7..7 {
      holding = areas.count(
        area => turns_around(area.outer, row, column) == 1
          and area.holes.all(hole => turns_around(hole, row, column) == 0)
      )
      expect holding == runs.count(run => run.row == row and run.west == column)
    }
  }
}

test "an island in a hole is an area of its own" {
  expect drawn(["#####", "#...#", "#.#.#", "#...#", "#####"])
    == ["14 44 41 11 14 in 00 50 55 05 00", "22 32 33 23 22"]
}
