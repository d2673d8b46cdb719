// Why a point adds no square but its own.
part of grid

pub proof fn a_point_gets_its_own_square(position: Position) {
  claim cover(:point(position)) is [run]
    and run.row == row_of(position.latitude)
    and run.west == column_of(position.longitude)
    and run.east == run.west
}
