// Positions and shapes on the map, and how KML spells coordinates.
//
// Angles are whole numbers of ten-millionths of a degree (about a centimeter), so that the grid's
// arithmetic is exact.
import ./geometry

pub const units_per_degree = 10_000_000

pub type Longitude = Int where -180 * units_per_degree <= it <= 180 * units_per_degree
pub type Latitude = Int where -90 * units_per_degree <= it <= 90 * units_per_degree
type Degrees = Decimal(7)

pub data Position { longitude: Longitude, latitude: Latitude }

// A ring's last position repeats its first.
pub data Polygon { outer: List<Position>, holes: List<List<Position>> = [] }
pub type Shape = point(Position) | line(List<Position>) | polygon(Polygon)

pub fn Polygon.rings(self) -> List<List<Position>> { [@outer] + @holes }

// Returns each line that's drawn for a shape. A point is a line of one position.
pub fn Shape.lines(self) -> List<List<Position>> {
  match self {
    :point(position) => [[position]]
    :line(positions) => [positions]
    :polygon(polygon) => polygon.rings()
  }
}

pub spec fn Shape.has_vertex(self, position: Position) -> Bool {
  match self {
    :point(only) => only == position
    :line(positions) => positions.has(position)
    :polygon(polygon) => polygon.outer.has(position)
      or any hole in polygon.holes { hole.has(position) }
  }
}

pub fn Shape.vertices(self) -> List<Position> {
  claim every position: Position { result.has(position) == @has_vertex(position) }

  @lines().flat_map(line => line)
}

// Rounds down, as the grid does, so that rounding never carries a position into another square.
pub fn parse_angle(text: Str) -> Int? {
  degrees = try Degrees.from_float(try text.to_float(), :floor)
  degrees.units
}

// Reads a longitude, a latitude and perhaps an altitude, which is dropped.
pub fn parse_position(numbers: [Str]) -> Position? {
  [longitude, latitude, ..] = numbers else return none
  if numbers.size > 3 { return none }
  if numbers.get(2) is some(altitude) { _ = try altitude.to_float() }
  Position {
    longitude: try Longitude.of(try parse_angle(longitude)),
    latitude: try Latitude.of(try parse_angle(latitude)),
  }
}

// Reads the text of a <coordinates> element. Like Google Earth, it allows spaces around commas.
pub fn parse_coordinates(text: Str) -> List<Position>? {
  tightened = text.split(',').map(part => part.trim()).join(",")
  var positions = List<Position>()
  for tuple in tightened.words() { positions.push(try parse_position(tuple.split(',').list())) }
  positions
}

pub fn format_coordinates(positions: [Position]) -> Text {
  positions.map(at => "{format_angle(at.longitude)},{format_angle(at.latitude)}").join(" ")
}

fn format_angle(angle: Int) -> Text { Degrees.units(angle).text().without_trailing_zeros() }

pub fn closed_ring(take positions: List<Position>) -> List<Position> {
  if positions.first() is some(first) and positions.last() != first { positions.push(first) }
  positions
}

// A viewer draws a stretch of more than half the globe the short way, across the 180th meridian.
pub fn Shape.crosses_180th_meridian(self) -> Bool {
  claim result == geometry.has_long_stretch(self)

  @lines().any(line => has_long_stretch(line))
}

fn has_long_stretch(line: [Position]) -> Bool {
  claim result == geometry.is_long(line)

  for i in 1..line.size {
    if (line[i].longitude - line[i - 1].longitude).abs() > 180 * units_per_degree { return true }
  }

  false
}
