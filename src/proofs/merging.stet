// Why merged runs show which squares there are, and nothing else.
part of grid

spec fn can_follow(runs: [Run], run: Run) -> Bool {
  last = runs.last() else return true
  last.row < run.row or (last.row == run.row and last.west <= run.west)
}

pub proof fn same_squares_merge_alike(a: [Run], b: [Run]) {
  require is_merged(a), is_merged(b)
  require every row: Int, column: Int { has_square(a, row, column) == has_square(b, row, column) }
  claim identical(a, b)

  prove every run in a {
    has_square(a, run.row, run.east) and has_square(b, run.row, run.east)
  }

  prove every run in b {
    has_square(b, run.row, run.east) and has_square(a, run.row, run.east)
  }

  if a.last() is some(x) and b.last() is some(y) {
    // Both end at the last square, and go west until the first one that's missing.
    prove not has_square(a, x.row, x.west - 1) and not has_square(b, y.row, y.west - 1)
    same_squares_merge_alike(a[..a.size - 1], b[..b.size - 1])
  }
}
