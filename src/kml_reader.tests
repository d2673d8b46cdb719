import ./samples { description, folder, kml, placemark, point, sharing_field }

fn levels(body: Str) -> List<Level> { read(kml(body)).places.map(place => place.level()) }

test "a place has its path, its name and the words of its description" {
  place = placemark(" Eagle\n Rock ", "public", description("A <b>tall</b> rock") + point("1,2"))
  map = read(kml("<Document>{folder("Sites", "", place)}</Document>"))
  expect map.places.map(found => found.label) == [
    Label {
      path: "(no name) / Sites / Eagle Rock",
      name: "Eagle Rock",
      description: "A tall rock",
    },
  ]
  expect map.places[0].shapes.size == 1
}

test "a description's HTML needn't be escaped" {
  place = placemark("a", "", "<description>A <b>tall</b> rock<p>Steep</p></description>")
  expect read(kml(place)).places[0].label.description == "A tall rock\nSteep"
}

test "a folder's level reaches all the way in, and not to what follows it" {
  inner = folder("inner", "public", placemark("a", "public") + placemark("b", ""))
  expect levels(folder("outer", "restricted", inner) + placemark("c", "public"))
    == [:restricted, :withheld, :public]
  expect levels("<Document>{sharing_field("withheld")}{inner}</Document>") == [:withheld, :withheld]
}

test "a level is read from each kind of data field" {
  field = each(
    `<Data name="Sharing"><displayName>Who sees it</displayName><value> Restricted </value></Data>`,
    `<Data name="sharing">restricted</Data>`,
    `<SchemaData schemaUrl="#s"><SimpleData name="SHARING">restricted</SimpleData></SchemaData>`,
    `<o:sharing xmlns:o="urn:office">restricted</o:sharing>`,
    `<Data name="sharing"><value>public</value></Data><Data name="sharing"><value>restricted</value></Data>`,
  )
  expect levels(placemark("a", "", "<ExtendedData>{field}</ExtendedData>")) == [:restricted]
}

test "a blank level, or another field's value, is no level" {
  other = `<ExtendedData><Data name="access"><value>public</value></Data></ExtendedData>`
  expect levels(placemark("a", " ") + placemark("b", "", other)) == [:withheld, :withheld]
}

test "a place that's in anything but a folder is withheld" {
  inside = placemark("a", "public")
  expect levels("<NetworkLinkControl><Update>{inside}</Update></NetworkLinkControl>") == [:withheld]
  expect levels(placemark("b", "public", inside)) == [:public, :withheld]
}

test "an overlay is a place with no shape" {
  map = read(kml("<GroundOverlay><name>Survey sketch</name></GroundOverlay>"))
  expect map.places.map(place => (place.label.name, place.shapes.size)) == [("Survey sketch", 0)]
}

test "a refusal says what's wrong and where" {
  expect read(kml(folder("Sites", "witheld", ""))) fails :unknown_level("Sites", "witheld")
  expect read(
    kml(folder("Sites", "", placemark("a", "", point("46,-120"))))
  ) fails :bad_coordinates("Sites / a")
  expect read("PK\u{3}\u{4}") fails :zipped
  expect read("<kml>") fails :not_xml(_)
  expect read("<gpx/>") fails :not_kml
}

test "a restricted line across the 180th meridian is refused until it's split" {
  across = "<LineString><coordinates>179.9,52 -179.9,52</coordinates></LineString>"
  expect read(kml(placemark("Route", "restricted", across))) fails :crosses_meridian("Route")
  expect levels(placemark("Route", "public", across)) == [:public]

  west = "<LineString><coordinates>179.9,52 180,52</coordinates></LineString>"
  east = "<LineString><coordinates>-180,52 -179.9,52</coordinates></LineString>"
  expect levels(placemark("Route", "restricted", "<MultiGeometry>{west}{east}</MultiGeometry>"))
    == [:restricted]
}
