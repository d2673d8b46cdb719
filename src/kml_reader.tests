import ./heritage_map { Label }
import ./samples { description, folder, kml, placemark, point, sharing_field }

pub fn levels(body: Str) -> List<Level> { read(kml(body)).places.map(place => place.level()) }

test "a place has its path, its name and the words of its description" {
  place = placemark(" Eagle\n Rock ", "public", description("A <b>tall</b> rock") + point("1,2"))
  map = read(kml("<Document>{folder("Sites", "", place)}</Document>"))
  expect map.places.map(found => found.label) == [
    Label {
      path: "(no name) / Sites / Eagle Rock",
      name: "Eagle Rock",
      description: "A tall rock",
    },
  ]
  expect map.places[0].shapes.size == 1
}

test "a folder's level reaches all the way in, and not to what follows it" {
  inner = folder("inner", "public", placemark("a", "public") + placemark("b", ""))
  expect levels(folder("outer", "restricted", inner) + placemark("c", "public"))
    == [:restricted, :withheld, :public]
  expect levels("<Document>{sharing_field("withheld")}{inner}</Document>") == [:withheld, :withheld]
}

test "a place that's in anything but a folder is withheld" {
  inside = placemark("a", "public")
  expect levels("<NetworkLinkControl><Update>{inside}</Update></NetworkLinkControl>") == [:withheld]
  expect levels(placemark("b", "public", inside)) == [:public, :withheld]
}

test "an overlay is a place with no shape" {
  map = read(kml("<GroundOverlay><name>Survey sketch</name></GroundOverlay>"))
  expect map.places.map(place => (place.label.name, place.shapes.size)) == [("Survey sketch", 0)]
}

test "a photo overlay's point is its shape" {
  camera = "<Camera><longitude>3</longitude><latitude>4</latitude></Camera>"
  photo = read(kml("<PhotoOverlay>{camera}{point("1,2")}</PhotoOverlay>")).places[0]
  expect photo.shapes == read(kml(placemark("a", "", point("1,2")))).places[0].shapes
}

test "a refusal says what's wrong and where" {
  expect read(kml(folder("Sites", "witheld", ""))) fails :unknown_level("Sites", "witheld")
  expect read(
    kml(folder("Sites", "", placemark("a", "", point("46,-120"))))
  ) fails :bad_coordinates("Sites / a")
  expect read("PK\u{3}\u{4}") fails :zipped
  expect read("<kml>") fails :not_xml(_)
  expect read("<gpx/>") fails :not_kml
}

test "a restricted line across the 180th meridian is refused until it's split" {
  across = "<LineString><coordinates>179.9,52 -179.9,52</coordinates></LineString>"
  expect read(kml(placemark("Route", "restricted", across))) fails :crosses_meridian("Route")
  expect levels(placemark("Route", "public", across)) == [:public]

  west = "<LineString><coordinates>179.9,52 180,52</coordinates></LineString>"
  east = "<LineString><coordinates>-180,52 -179.9,52</coordinates></LineString>"
  expect levels(placemark("Route", "restricted", "<MultiGeometry>{west}{east}</MultiGeometry>"))
    == [:restricted]
}

test "so is any kind of shape, whichever level makes it restricted" {
  across = "<coordinates>179.9,52 -179.9,52 -179.9,53</coordinates>"
  outer_ring = "<outerBoundaryIs><LinearRing><coordinates>0,0 1,0 0,1</coordinates></LinearRing></outerBoundaryIs>"
  shape = each(
    "<LineString>{across}</LineString>",
    "<Polygon><outerBoundaryIs><LinearRing>{across}</LinearRing></outerBoundaryIs></Polygon>",
    "<Polygon>{outer_ring}<innerBoundaryIs><LinearRing>{across}</LinearRing></innerBoundaryIs></Polygon>",
    "<MultiGeometry>{point("1,2")}<LineString>{across}</LineString></MultiGeometry>",
    "<Track><coord>179 52</coord><coord>179.9 52</coord><coord>-179.9 52</coord></Track>",
  )
  (outer, own) = each(("restricted", "public"), ("public", "restricted"))
  body = folder("Sites", outer, folder("Coast", "", placemark("Route", own, shape)))
  expect read(kml(body)) fails :crosses_meridian("Sites / Coast / Route")
  expect levels(folder("Sites", "withheld", placemark("Route", own, shape))) == [:withheld]
}

// Each step adds a place, or opens or closes an element around the places that follow.
type Step =
  | place(List<Level>)
  | open_folder(List<Level>)
  | open_document(List<Level>)
  | open_other
  | close

// XML that's nested more than 200 deep is refused.
type Steps = List<Step> where it.size <= 190

fn level_fields(set: [Level]) -> Text { set.map(level => sharing_field(level.name)).join("") }

test "in any tree of folders, each place gets the strictest level around it" (steps: Steps) {
  // An open element has its closing tag, and the levels that it sets.
  var body = "", open = List<(Text, List<Level>)>(), expected = List<Level>()
  for step in steps {
    match step {
      :place(own) => {
        body.add(placemark("a", "", level_fields(own)))
        around = own + open.flat_map(element => element.1)
        expected.push(
          if own.is_empty() or around.has(:withheld) {
            :withheld
          } else if around.has(:restricted) {
            :restricted
          } else {
            :public
          }
        )
      }
      :open_folder(set) => {
        body.add("<Folder>")
        open.push(("{level_fields(set)}</Folder>", set))
      }
      :open_document(set) => {
        body.add("<Document>{level_fields(set)}")
        open.push(("</Document>", set))
      }
      :open_other => {
        body.add("<Update>")
        open.push(("</Update>", [:withheld]))
      }
      :close => if open.pop() is some(element) { body.add(element.0) }
    }
  }

  expect levels(body + open.reversed().map(element => element.0).join("")) == expected
}

table ShapeTag | text: Str {
  group        | "MultiGeometry"
  unknown      | "MultiPolygon"
  point        | "Point"
  line         | "LineString"
  ring         | "LinearRing"
  polygon      | "Polygon"
  outer        | "outerBoundaryIs"
  inner        | "innerBoundaryIs"
  track        | "Track"
}

type ShapeTags = List<ShapeTag> where it.size <= 5

// The proof that every part of a restricted place gets an area starts from the shapes as read.
test "however its shapes are nested, a restricted place has all its positions or is refused" (
  tags: ShapeTags,
) {
  var shape = each(
    "<coordinates>5,6</coordinates>",
    "<coordinates>1,2</coordinates><coordinates>5,6</coordinates>",
    "<coord>5 6 0</coord>",
  )
  for tag in tags { shape = "<{tag.text}>{shape}</{tag.text}>" }

  map = read(kml(placemark("a", "restricted", point("1,2") + shape))) catch :stray_coordinates(_) {
    return
  }

  expect map.places[0].vertices()
    .any(at => at.longitude == 50_000_000 and at.latitude == 60_000_000)
}

test "proper shapes aren't refused, and nor are coordinates that belong to no shape of the place" {
  elsewhere = "<coordinates>5,6</coordinates>"
  other = each(
    "<Track><coord>3 4 0</coord><coord/><coord>5 6 0</coord></Track><Point><coordinates/></Point>",
    "<ExtendedData>{elsewhere}</ExtendedData><description>{elsewhere}</description>",
    placemark("b", "", point("5,6")),
  )
  expect levels(placemark("a", "restricted", point("1,2") + other))[0] == :restricted

  overlay = "{sharing_field("restricted")}<LatLonQuad>{elsewhere}</LatLonQuad>"
  expect levels("<GroundOverlay>{overlay}</GroundOverlay>") == [:restricted]
}
