// Reads a placemark's shapes from KML's elements.
import ./element_tree { Element }
import ./kml_tags { kml_tag }
import ./shapes { Polygon, Position, Shape }

pub data BadCoordinates {}

// Returns the text of the first child with this tag, or "" if there's none.
fn child_text(parent: Element, tag: Str) -> Str {
  child = parent.children.first_where(child => kml_tag(child) == tag) else return ""
  child.text
}

// Returns the shapes directly in a placemark or a group of shapes, leaving out empty ones.
pub fn shapes_in(parent: Element) -> List<Shape> {
  var found = List<Shape>()
  for element in parent.children {
    match kml_tag(element) {
      "Point" => for position in coordinates(element) { found.push(:point(position)) }
      "LineString" => add_line(edit found, coordinates(element))
      "LinearRing" => add_polygon(edit found, Polygon { outer: ring(element) })
      "Polygon" => for outer in rings(element, "outerBoundaryIs") {
        add_polygon(edit found, Polygon { outer, holes: rings(element, "innerBoundaryIs") })
      }
      "gx:Track" | "Track" => add_line(edit found, track(element))
      "Model" => found.append(shapes_in(element))
      "Location" => found.push(:point(location(element)))
      "MultiGeometry" | "gx:MultiTrack" | "MultiTrack" => found.append(shapes_in(element))
      else => {}
    }
  }

  found
}

// Whether the place has coordinates, at any depth, that `shapes_in` passed over.
pub fn has_stray_coordinates(place: Element, read: [Position]) -> Bool {
  has_other_positions(place, Set.of(read))
}

fn has_other_positions(parent: Element, read: Set<Position>) -> Bool {
  parent.children.any(element => match kml_tag(element) {
    "description" | "ExtendedData" | "Placemark" => false
    "coordinates" => not element.children.is_empty()
      or not (shapes.parse_coordinates(element.text) is some(all) and all.all(at => read.has(at)))
    "gx:coord" | "coord" => not element.text.is_blank()
      and not (shapes.parse_position(element.text.words().list()) is some(at) and read.has(at))
    else => has_other_positions(element, read)
  })
}

fn add_line(edit found: List<Shape>, take positions: List<Position>) {
  match positions {
    [] => {}
    [only] => found.push(:point(only))
    else => found.push(:line(positions))
  }
}

fn add_polygon(edit found: List<Shape>, take polygon: Polygon) {
  if not polygon.outer.is_empty() { found.push(:polygon(polygon)) }
}

fn coordinates(shape: Element) -> List<Position> {
  shapes.parse_coordinates(child_text(shape, "coordinates")) else fail BadCoordinates {}
}

fn ring(element: Element) -> List<Position> { shapes.closed_ring(coordinates(element)) }

fn rings(polygon: Element, boundary_tag: Str) -> List<List<Position>> {
  var found = List<List<Position>>()
  for boundary in polygon.children {
    if kml_tag(boundary) != boundary_tag { continue }
    for element in boundary.children {
      if kml_tag(element) == "LinearRing" { found.push(ring(element)) }
    }
  }

  found.retain(positions => not positions.is_empty())
  found
}

// A GPS track has an empty <coord> wherever the receiver had no fix.
fn track(element: Element) -> List<Position> {
  var positions = List<Position>()
  for fix in element.children {
    if kml_tag(fix) is not "gx:coord" | "coord" or fix.text.is_blank() { continue }
    positions.push(shapes.parse_position(fix.text.words().list()) else fail BadCoordinates {})
  }

  positions
}

// Where a 3D model stands.
fn location(element: Element) -> Position {
  numbers = [child_text(element, "longitude").trim(), child_text(element, "latitude").trim()]
  shapes.parse_position(numbers) else fail BadCoordinates {}
}
