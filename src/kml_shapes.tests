import ./element_tree { ElementTree }
import ./samples { positions }

fn read(body: Str) -> List<Shape> {
  namespaces = `xmlns="http://www.opengis.net/kml/2.2" xmlns:gx="http://www.google.com/kml/ext/2.2"`
  shapes_in(ElementTree.parse("<Placemark {namespaces}>{body}</Placemark>"))
}

fn point(text: Str) -> Shape { :point(positions(text)[0]) }

test "points and lines are read, in groups at any depth" {
  found = read("""
    <MultiGeometry>
      <Point><coordinates>1,2,300</coordinates></Point>
      <MultiGeometry><LineString><coordinates>1,2 3,4</coordinates></LineString></MultiGeometry>
    </MultiGeometry>
    """)
  expect found == [point("1,2"), :line(positions("1,2 3,4"))]
}

test "a polygon has its holes, and its rings are closed" {
  found = read("""
    <Polygon>
      <outerBoundaryIs><LinearRing><coordinates>0,0 9,0 0,9</coordinates></LinearRing></outerBoundaryIs>
      <innerBoundaryIs><LinearRing><coordinates>1,1 2,1 1,2 1,1</coordinates></LinearRing></innerBoundaryIs>
    </Polygon>
    <LinearRing><coordinates>0,0 9,0 0,9</coordinates></LinearRing>
    """)
  outer = positions("0,0 9,0 0,9 0,0")
  holes: List<List<Position>> = [positions("1,1 2,1 1,2 1,1")]
  expect found == [:polygon(Polygon { outer, holes }), :polygon(Polygon { outer })]
}

test "a GPS track is a line, and a model is a point" {
  found = read("""
    <gx:MultiTrack><gx:Track>
      <when>2020-01-01</when><gx:coord>1 2 0</gx:coord><gx:coord/><gx:coord>3 4 0</gx:coord>
    </gx:Track></gx:MultiTrack>
    <Model><Location><longitude> 5 </longitude><latitude>6</latitude></Location></Model>
    """)
  expect found == [:line(positions("1,2 3,4")), point("5,6")]
}

test "a line of one position is a point" {
  expect read("<LineString><coordinates>1,2</coordinates></LineString>") == [point("1,2")]
}

test "camera views, empty shapes and other vocabularies aren't shapes" {
  body = each(
    "<LookAt><longitude>1</longitude><latitude>2</latitude></LookAt>",
    "<Point><coordinates/></Point><LineString/><LinearRing/><Polygon/>",
    `<Point xmlns="urn:other"><coordinates>1,2</coordinates></Point>`,
  )
  expect read(body).is_empty()
}

test "bad coordinates are refused in every kind of shape" {
  body = each(
    "<Point><coordinates>46,-120</coordinates></Point>",
    "<LinearRing><coordinates>0,0 1</coordinates></LinearRing>",
    "<gx:Track><gx:coord>1,2</gx:coord></gx:Track>",
    "<Model><Location><longitude>5</longitude></Location></Model>",
  )
  expect read(body) fails BadCoordinates {}
}
