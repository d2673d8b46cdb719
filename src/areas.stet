// Joins grid squares into areas, with no lines left between them.
import graph
import ./grid { Run }
import ./shapes { Polygon, Position }

// Returns an area for each group of squares that share sides, from south to north. Outer rings go
// counterclockwise, as KML asks, and no ring touches itself, which GIS programs would reject.
pub fn outline(squares: [Run]) -> List<Polygon> {
  groups(grid.merge(squares)).map(group => outline_group(group))
}

fn groups(merged: [Run]) -> List<List<Run>> {
  var joined = graph.UnionFind.new()
  for at, run in merged {
    var below = merged.partition_point(other => (other.row + 1, other.east) < (run.row, run.west))
    while merged[below].row + 1 == run.row and merged[below].west <= run.east {
      _ = joined.union(below, at)
      below += 1
    }
  }

  var by_root = Map<Int, List<Run>>()
  for at, run in merged { by_root.get_or_insert(joined.find(at), []).push(run) }
  by_root.values()
}

// One end of a run, on the grid line `x`. An outline has the squares on its left, so it goes south
// along a west wall and north along an east one.
type Wall { x: Int, row: Int, is_east: Bool }

fn Wall.start(self) -> Int {
  if @is_east { @row } else { @row + 1 }
}

fn Wall.end(self) -> Int {
  if @is_east { @row + 1 } else { @row }
}

fn outline_group(runs: [Run]) -> Polygon {
  var walls = List<Wall>()
  for run in runs {
    walls.push(Wall { x: run.west, row: run.row, is_east: false })
    walls.push(Wall { x: run.east + 1, row: run.row, is_east: true })
  }

  next = successors(walls)
  var is_traced = List.filled(walls.size, false), rings = List<List<Position>>()
  for first in 0..walls.size {
    var ring = List<Position>(), at = first
    while not is_traced[at] {
      is_traced[at] = true
      (from, to) = (walls[at], walls[next[at]])
      if from.x != to.x {
        ring.extend([corner(from.x, from.end()), corner(to.x, to.start())])
      }

      at = next[at]
    }

    if not ring.is_empty() { rings.push(shapes.closed_ring(ring)) }
  }

  // The first wall is in the group's southernmost row, so it's on the outside.
  Polygon { outer: rings[0], holes: rings[1..] }
}

// Returns the wall that follows each wall. Along each grid line from west to east, the tips of
// walls are joined in pairs. Where two squares meet only at a corner, the west wall comes first,
// which sends each ring around one of the two empty squares.
fn successors(walls: [Wall]) -> List<Int> {
  var tips = List<(Int, Int)>()
  for at, wall in walls { tips.extend([(wall.start(), at), (wall.end(), at)]) }
  tips.sort_by(((y, at)) => (y, walls[at].x, walls[at].is_east))

  var next = List.filled(walls.size, 0)
  for i in 0..tips.size by 2 {
    ((y, a), (_, b)) = (tips[i], tips[i + 1])
    if walls[a].end() == y { next[a] = b } else { next[b] = a }
  }

  next
}

fn corner(x: Int, y: Int) -> Position {
  Position { longitude: x * grid.side, latitude: y * grid.side }
}
