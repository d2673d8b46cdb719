// Joins grid squares into areas, with no lines left between them.
part proofs/outlines

import graph
import ./geometry { area_winding, winding }
import ./grid { Run, is_merged }
import ./shapes { Polygon, Position }

// Returns an area for each group of squares that share sides, from south to north. Outer rings go
// counterclockwise, as KML asks, and no ring touches itself, which GIS programs would reject.
pub fn outline(squares: [Run]) -> List<Polygon> {
  // Every position in the squares is in an area, and no other position is.
  claim every at: Position {
    if is_in_squares(squares, at) {
      any area in result { area_winding(area, at) == 1 }
    }
  }

  claim every at: Position {
    if not is_in_squares(squares, at) {
      every area in result { area_winding(area, at) == 0 }
    }
  }

  groups(grid.merge(squares)).map(group => outline_group(group))
}

pub spec fn is_in_squares(runs: [Run], at: Position) -> Bool {
  grid.has_square(runs, at.latitude.floor_div(200_000), at.longitude.floor_div(200_000))
}

fn groups(merged: [Run]) -> List<List<Run>> {
  proved require is_merged(merged)
  claim every run in merged {
    any group in result { group.has(run) }
  }

  claim every group in result {
    is_merged(group) and every run in group { merged.has(run) }
  }

  var joined = graph.UnionFind.new()
  for at, run in merged {
    var below = merged.partition_point(other => (other.row + 1, other.east) < (run.row, run.west))
    while merged[below].row + 1 == run.row and merged[below].west <= run.east {
      _ = joined.union(below, at)
      below += 1
    }
  }

  var by_root = Map<Int, List<Run>>()
  for at, run in merged {
    invariant every done in merged[..at] {
      any _, group in by_root { group.has(done) }
    }

    invariant every _, group in by_root {
      is_merged(group) and every done in group { merged[..at].has(done) }
    }

    by_root.get_or_insert(joined.find(at), []).push(run)
  }

  by_root.values()
}

// One end of a run, on the grid line `x`. An outline has the squares on its left, so it goes south
// along a west wall and north along an east one.
type Wall { x: Int, row: Int, is_east: Bool }

fn Wall.start(self) -> Int {
  if @is_east { @row } else { @row + 1 }
}

fn Wall.end(self) -> Int {
  if @is_east { @row + 1 } else { @row }
}

fn outline_group(runs: [Run]) -> Polygon {
  proved require is_merged(runs)
  claim every at: Position {
    area_winding(result, at) == if is_in_squares(runs, at) { 1 } else { 0 }
  }

  walls = walls_of(runs)
  next = successors(walls)
  var is_traced = List.filled(walls.size, false), rings = List<List<Position>>()
  for first in 0..walls.size {
    invariant every at: Position {
      rings.sum(ring => winding(ring, at)) == traced_turns(walls, is_traced, at)
    }

    ring = trace_ring(walls, next, first, edit is_traced)
    if not ring.is_empty() { rings.push(ring) }
  }

  prove every at: Position {
    traced_turns(walls, is_traced, at) == walls.sum(wall => wall.turn(at))
  } by {
    all_are_traced(walls, is_traced, at)
  }

  // The first wall is in the group's southernmost row, so it's on the outside.
  Polygon { outer: rings[0], holes: rings[1..] }
}

fn walls_of(runs: [Run]) -> List<Wall> {
  proved require is_merged(runs)
  claim is_balanced(result)
  claim every at: Position {
    result.sum(wall => wall.turn(at)) == if is_in_squares(runs, at) { 1 } else { 0 }
  }

  var walls = List<Wall>()
  for i, run in runs {
    invariant is_balanced(walls)
    invariant every at: Position {
      walls.sum(wall => wall.turn(at)) == if is_in_squares(runs[..i], at) { 1 } else { 0 }
    }

    walls.push(Wall { x: run.west, row: run.row, is_east: false })
    walls.push(Wall { x: run.east + 1, row: run.row, is_east: true })
  }

  walls
}

// Returns the wall that follows each wall. Along each grid line from west to east, the nth wall to
// end there leads to the nth that starts there. Where two squares meet only at a corner, the west
// wall comes first, which sends each ring around one of the two empty squares.
fn successors(walls: [Wall]) -> List<Int> {
  proved require is_balanced(walls)
  claim are_linked(walls, result)

  all = List.filled_by(walls.size, at => at)
  spec unsorted = all
  ending = all.sorted_by(at => (walls[at].end(), walls[at].x, walls[at].is_east))
  starting = all.sorted_by(at => (walls[at].start(), walls[at].x, walls[at].is_east))
  proof ends_meet_starts(walls, unsorted, ending, starting)
  prove every j in 0..walls.size {
    every i in 0..j { ending[i] != ending[j] and starting[i] != starting[j] }
  }

  var next = List.filled(walls.size, 0)
  for i, at in ending {
    invariant every done in 0..i { next[ending[done]] == starting[done] }

    next[at] = starting[i]
  }

  next
}

// Returns the corners of the ring that has the wall `first`, or nothing if it's already been
// traced.
fn trace_ring(
  walls: [Wall],
  next: [Int],
  first: Size,
  edit is_traced: List<Bool>,
) -> List<Position> {
  proved require first < walls.size and is_traced.size == walls.size
  proved require are_linked(walls, next) and has_whole_rings(is_traced, next)
  claim is_traced.size == walls.size and has_whole_rings(is_traced, next)
  claim is_traced[first] and every i, was in old is_traced { is_traced[i] or not was }
  claim every at: Position {
    winding(result, at)
      == traced_turns(walls, is_traced, at) - traced_turns(walls, old is_traced, at)
  }

  var ring = List<Position>(), at = Int(first)
  while not is_traced[at] {
    invariant if at == first {
      has_whole_rings(is_traced, next)
    } else {
      has_open_ring(is_traced, next, first, at)
    }

    invariant joins_up(ring, walls[first], walls[at])
    invariant every spot: Position {
      turns_so_far(ring, walls[first], walls[at], spot)
        == traced_turns(walls, is_traced, spot) - traced_turns(walls, old is_traced, spot)
    }

    spec (ring_before, traced_before) = (ring, is_traced)
    is_traced[at] = true
    (from, to) = (walls[at], walls[next[at]])
    if from.x != to.x {
      ring.extend([corner(from.x, from.end()), corner(to.x, to.start())])
    }

    prove every spot: Position {
      traced_turns(walls, is_traced, spot)
        == traced_turns(walls, traced_before, spot) + from.turn(spot)
    } by {
      one_more_is_traced(walls, traced_before, at, spot)
    }

    prove every spot: Position {
      turns_so_far(ring, walls[first], to, spot)
        == turns_so_far(ring_before, walls[first], from, spot) + from.turn(spot)
    } by {
      if from.x != to.x {
        corners_add_a_wall(ring_before, ring[ring.size - 2], ring[ring.size - 1], spot)
      }
    }

    at = next[at]
  }

  shapes.closed_ring(ring)
}

fn corner(x: Int, y: Int) -> Position {
  Position { longitude: x * grid.side, latitude: y * grid.side }
}
