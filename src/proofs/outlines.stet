// Why the traced rings go around just the squares. A ring's winding is the sum of its walls' turns,
// each wall is traced once, and a run's two walls add up to 1 in that run and 0 elsewhere.
part of areas

// It's 1 if `at` is north and east of the corner. A stretch due north or south turns by the
// difference between its ends.
spec fn quadrant(longitude: Int, latitude: Int, at: Position) -> Int {
  if longitude <= at.longitude and latitude <= at.latitude { 1 } else { 0 }
}

spec fn Wall.start_row(self) -> Int {
  if @is_east { @row } else { @row + 1 }
}

spec fn Wall.end_row(self) -> Int {
  if @is_east { @row + 1 } else { @row }
}

spec fn Wall.turn(self, at: Position) -> Int {
  quadrant(@x * grid.side, @end_row() * grid.side, at)
    - quadrant(@x * grid.side, @start_row() * grid.side, at)
}

// As many walls end on each grid line as start there.
spec fn is_balanced(walls: [Wall]) -> Bool {
  is_permutation(walls.map(wall => wall.end_row()), walls.map(wall => wall.start_row()))
}

spec fn are_linked(walls: [Wall], next: [Int]) -> Bool {
  next.size == walls.size
    and (every at, to in next {
      0 <= to < walls.size and walls[at].end_row() == walls[to].start_row()
    })
    and every j in 0..next.size {
      every i in 0..j { next[i] != next[j] }
    }
}

proof fn ends_meet_starts(walls: [Wall], all: [Int], ending: [Int], starting: [Int]) {
  require is_balanced(walls), all.size == walls.size, every i, at in all { at == i }
  require is_permutation(all, ending), is_permutation(all, starting)
  require ending.size == walls.size, starting.size == walls.size
  require (every at in ending { 0 <= at < walls.size }),
    every at in starting { 0 <= at < walls.size }
  require every j in 0..walls.size {
    every i in 0..j {
      walls[ending[i]].end_row() <= walls[ending[j]].end_row()
        and walls[starting[i]].start_row() <= walls[starting[j]].start_row()
    }
  }

  claim every i in 0..walls.size { walls[ending[i]].end_row() == walls[starting[i]].start_row() }

  spec ends = walls.map(wall => wall.end_row())
  spec starts = walls.map(wall => wall.start_row())
  in_another_order(ends, all, ending)
  in_another_order(starts, all, starting)
  permutation_sorted(picked(ends, ending), picked(starts, starting), (a, b) => a < b)
}

spec fn picked(rows: [Int], order: [Int]) -> List<Int> { order.map(at => rows.get(at) else 0) }

proof fn in_another_order(rows: [Int], all: [Int], order: [Int]) {
  require all.size == rows.size, (every i, at in all { at == i }), is_permutation(all, order)
  claim is_permutation(rows, picked(rows, order))

  prove picked(rows, all) == rows
}

spec fn has_whole_rings(is_traced: [Bool], next: [Int]) -> Bool {
  every at, to in next { is_traced.get(at) == is_traced.get(to) }
}

// Besides whole rings, the walls from `first` up to `open` have been traced.
spec fn has_open_ring(is_traced: [Bool], next: [Int], first: Int, open: Int) -> Bool {
  is_traced.get(first) == true and is_traced.get(open) == false and every at, to in next {
    is_traced.get(at) == (to == open or (to != first and is_traced.get(to) == true))
  }
}

spec fn traced_turns(walls: [Wall], is_traced: [Bool], at: Position) -> Int {
  range_list(0, walls.size).sum(i => if is_traced.get(i) == true { walls[i].turn(at) } else { 0 })
}

proof fn one_more_is_traced(walls: [Wall], is_traced: [Bool], i: Int, at: Position) {
  require 0 <= i < walls.size, is_traced.size == walls.size, not is_traced[i]
  claim traced_turns(walls, is_traced.with_item_at(i, true), at)
    == traced_turns(walls, is_traced, at) + walls[i].turn(at)
}

proof fn all_are_traced(walls: [Wall], is_traced: [Bool], at: Position) {
  require is_traced.size == walls.size, every done in is_traced { done }
  claim traced_turns(walls, is_traced, at) == walls.sum(wall => wall.turn(at))
}

// The corners so far begin on the first wall's grid line, and end on the open wall's.
spec fn joins_up(ring: [Position], first: Wall, open: Wall) -> Bool {
  if ring.size == 0 { return first.x == open.x }
  ring[0].longitude == first.x * grid.side and ring[ring.size - 1].longitude == open.x * grid.side
}

// The turns from the start of the first wall, through the corners, to the start of the open one.
spec fn turns_so_far(ring: [Position], first: Wall, open: Wall, at: Position) -> Int {
  quadrant(open.x * grid.side, open.start_row() * grid.side, at)
    - quadrant(first.x * grid.side, first.start_row() * grid.side, at)
    + closed_winding(ring, at)
}

// What `winding` would be if the ring were closed due north or south.
spec fn closed_winding(ring: [Position], at: Position) -> Int {
  if ring.size == 0 { return 0 }
  last = ring[ring.size - 1]
  winding(ring, at)
    + quadrant(ring[0].longitude, ring[0].latitude, at)
    - quadrant(last.longitude, last.latitude, at)
}

proof fn corners_add_a_wall(ring: [Position], a: Position, b: Position, at: Position) {
  require a.latitude == b.latitude, ring.size == 0 or ring[ring.size - 1].longitude == a.longitude
  claim closed_winding(ring + [a, b], at)
    == closed_winding(ring, at)
      + quadrant(a.longitude, a.latitude, at)
      - quadrant(b.longitude, b.latitude, at)

  prove winding(ring + [a, b], at) == winding(ring + [a], at)
}
