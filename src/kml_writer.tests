import ./grid
import ./heritage_map { HeritageMap, Label, Place }
import ./kml_reader
import ./margins { Margin }
import ./samples { description, folder, kml, placemark, point }

fn copy_of(body: Str, margin: Margin = 0) -> Text {
  write(disclosure.disclose(kml_reader.read(kml(body)), margin))
}

test "a restricted point becomes its square, and a withheld one leaves no trace" {
  restricted = placemark("Eagle Rock", "restricted", point("-120.511,46.253"))
  expect copy_of(restricted).contains(
    "<coordinates>-120.52,46.24 -120.5,46.24 -120.5,46.26 -120.52,46.26 -120.52,46.24</coordinates>"
  )
  expect copy_of(restricted + placemark("Burial", each("withheld", ""), point("1,2")))
    == copy_of(restricted)
}

test "the copy doesn't show how many places a square has, or their folders" {
  one = placemark("a", "restricted", point("1.001,2.001"))
  another = placemark("b", "public", point("1.019,2.019"))
  expect copy_of(folder("Graves", "restricted", another + one)) == copy_of(one)
}

test "nothing but the approved fields is copied, even from a public place" {
  level = each("public", "restricted")
  extra = each(
    "<LookAt><longitude>1.234</longitude><latitude>2.345</latitude></LookAt>",
    "<Camera><longitude>1.234</longitude><latitude>2.345</latitude></Camera>",
    "<Region><LatLonAltBox><north>2.345</north></LatLonAltBox></Region>",
    "<Snippet>x</Snippet><address>x</address><styleUrl>#x</styleUrl><!-- x -->",
    "<Style><IconStyle><Icon><href>x.png</href></Icon></IconStyle></Style>",
    "<TimeStamp><when>2020</when></TimeStamp>",
    `<ExtendedData><Data name="elder"><value>x</value></Data></ExtendedData>`,
    `<description xmlns="urn:other">x</description>`,
    description(`<img src="x.jpg">`),
  )
  expect copy_of(placemark("a", level, extra + point("1,2,300")))
    == copy_of(placemark("a", level, point("1,2")))
}

fn read_back(label: Label, shapes: [Shape]) -> Place {
  map = HeritageMap { places: [Place { label, own_levels: [:public], shapes }] }
  kml_reader.read(write(disclosure.disclose(map))).places[0]
}

test "public shapes read back the same" (a: Position, b: Position, c: Position) {
  ring: List<Position> = [a, b, c, a]
  all: List<Shape> = [
    :point(a),
    :line([b, c]),
    :polygon(Polygon { outer: ring, holes: [ring, ring] }),
  ]
  expect read_back(Label {}, all).shapes == all
}

const somewhere = Shape.point(Position { longitude: 0, latitude: 0 })

test "public text can't turn into markup" {
  text = each(`<img src="a.jpg"> &amp; "it's"`, "]]></description></name>", "Tsé Bitʼaʼí")
  label = read_back(Label { name: text, description: "{text}\n{text}" }, [somewhere]).label
  expect label.name == text and label.description == "{text}\n{text}"
}

test "any text makes a file that can be read" (name: Text, description: Text) {
  expect read_back(Label { name, description }, [somewhere]).shapes == [somewhere]
}

// Offsets are in trillionths of a degree, which is finer than positions are kept.
type Offset = Int where 0 <= it < 20_000_000_000
type Trillionths = Decimal(12)

fn point_in_square(column: Int, row: Int, offset: (Offset, Offset)) -> Text {
  longitude = Trillionths.units(column * 20_000_000_000 + offset.0)
  latitude = Trillionths.units(row * 20_000_000_000 + offset.1)
  point("{longitude.text()},{latitude.text()}")
}

test "a restricted point can be moved in its square, and renamed, unseen" (
  column: grid.Column,
  row: grid.Row,
  offset: (Offset, Offset),
  margin: Margin,
) {
  museum = placemark("Museum", "public", point("1,2"))
  at_corner = placemark("Eagle Rock", "restricted", point_in_square(column, row, (0, 0)))
  moved =
    placemark("Spring", "restricted", description("Cold") + point_in_square(column, row, offset))
  expect copy_of(museum + at_corner) == copy_of(moved + museum)
  expect copy_of(museum + at_corner, margin) == copy_of(moved + museum, margin)
}

// A careless export writes a polygon's second part as a hole, and viewers draw it as an island.
test "a restricted polygon's inner ring gets an area, even outside the outer one" {
  first = "<LinearRing><coordinates>1,1 1.1,1 1,1.1</coordinates></LinearRing>"
  second = "<LinearRing><coordinates>2,2 2.1,2 2,2.1</coordinates></LinearRing>"
  rings = "<outerBoundaryIs>{first}</outerBoundaryIs><innerBoundaryIs>{second}</innerBoundaryIs>"
  expect copy_of(placemark("a", "restricted", "<Polygon>{rings}</Polygon>"))
    == copy_of(placemark("a", "restricted", first + second))
}

test "a restricted point can be moved unseen when its place has other shapes too" {
  trail = "<LineString><coordinates>1.01,2.01 1.07,2.03</coordinates></LineString>"
  others = each(point("1.011,2.011"), trail)
  before = "<MultiGeometry>{point("1.001,2.001")}{others}</MultiGeometry>"
  after = "<MultiGeometry>{point("1.019,2.019")}{others}</MultiGeometry>"
  expect copy_of(placemark("a", "restricted", before))
    == copy_of(placemark("a", "restricted", after))
}

test "protected places can be reworded or added unseen, until public text gives their words" {
  museum = placemark("Museum", "public", description("By the cold spring") + point("1,2"))
  site = placemark("Eagle Rock", "restricted", point("3,4"))
  reworded = placemark("Heron Hill", "restricted", description("Steep") + point("3,4"))
  shared = copy_of(museum + folder("Sites", "restricted", site))
  expect copy_of(museum + folder("Graves", "restricted", reworded)) == shared
  expect copy_of(placemark("Burial", "withheld", point("1,2")) + museum + site) == shared
  expect copy_of(placemark("Cold Spring", "withheld") + museum + site)
    == shared.replace("\n      <description>By the cold spring</description>", "")
}

// The proofs start after the reader and stop before the KML is spelled, so these two go through
// both.
type Near = Int where -1_000_000 <= it <= 1_000_000
type Corners = List<(Near, Near)> where 3 <= it.size <= 12

fn positions_of(corners: Corners) -> List<Position> {
  corners.map(((longitude, latitude)) => Position { longitude, latitude })
}

fn coordinates_of(corners: Corners) -> Text {
  "<coordinates>{shapes.format_coordinates(positions_of(corners))}</coordinates>"
}

fn written_shapes(body: Str) -> List<Shape> {
  kml_reader.read(copy_of(body)).places.flat_map(place => place.shapes)
}

test "the file has just the areas of a restricted line and polygon" (
  trail: Corners,
  outer: Corners,
  inner: Corners,
) {
  boundaries = "<outerBoundaryIs><LinearRing>{coordinates_of(outer)}</LinearRing></outerBoundaryIs>"
    + "<innerBoundaryIs><LinearRing>{coordinates_of(inner)}</LinearRing></innerBoundaryIs>"
  both = "<MultiGeometry><LineString>{coordinates_of(trail)}</LineString><Polygon>{boundaries}</Polygon></MultiGeometry>"

  var squares = grid.cover(:line(positions_of(trail)))
  for corners in [outer, inner] {
    ring = positions_of(corners)
    squares += grid.cover(:polygon(Polygon { outer: ring + [ring[0]] }))
  }

  expect written_shapes(folder("Sites", "restricted", placemark("a", "public", both)))
    == areas.outline(squares).map(area => Shape.polygon(area))
}

test "a restricted line around open land is written as an area with a hole" {
  around = "<LineString><coordinates>0,0 0.05,0 0.05,0.05 0,0.05 0,0</coordinates></LineString>"
  outer = "<coordinates>0,0 0.06,0 0.06,0.06 0,0.06 0,0</coordinates>"
  hole = "<coordinates>0.02,0.04 0.04,0.04 0.04,0.02 0.02,0.02 0.02,0.04</coordinates>"
  expect copy_of(placemark("a", "restricted", around)).contains(
    "<outerBoundaryIs><LinearRing>{outer}</LinearRing></outerBoundaryIs>"
      + "<innerBoundaryIs><LinearRing>{hole}</LinearRing></innerBoundaryIs>"
  )
}
