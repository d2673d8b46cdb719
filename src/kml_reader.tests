import ./samples { description, folder, kml, placemark, point, sharing_field }

fn levels(body: Str) -> List<Level> { read(kml(body)).places.map(place => place.level()) }

test "a place has its path, its name and the words of its description" {
  place = placemark(" Eagle\n Rock ", "public", description("A <b>tall</b> rock") + point("1,2"))
  map = read(kml("<Document>{folder("Sites", "", place)}</Document>"))
  expect map.places.map(found => found.label) == [
    Label {
      path: "(no name) / Sites / Eagle Rock",
      name: "Eagle Rock",
      description: "A tall rock",
    },
  ]
  expect map.places[0].shapes.size == 1
}

test "a description's HTML needn't be escaped" {
  place = placemark("a", "", "<description>A <b>tall</b> rock<p>Steep</p></description>")
  expect read(kml(place)).places[0].label.description == "A tall rock\nSteep"
}

fn words_of(description_element: Str) -> Text {
  read(kml(placemark("a", "public", description_element))).places[0].label.description
}

test "hidden words are dropped from HTML that isn't escaped" {
  hidden = each(`<div style="display:none">graves behind</div>`, `<p hidden="">graves behind</p>`)
  expect words_of("<description>Museum{hidden}</description>") == "Museum"
}

table Markup | tag: Str | attributes: Str {
  bold       | "b"      | ""
  floated    | "b"      | ` style="float: left"`
  classed    | "i"      | ` class="icon"`
  link       | "a"      | ` href="graves.html" title="&quot;&gt;graves"`
  paragraph  | "p"      | ""
  hidden     | "p"      | ` hidden=""`
  not_shown  | "div"    | ` style='font-family: "A>B"; display: none'`
  invisible  | "SPAN"   | ` STYLE="visibility: hidden"`
}

type Piece = word(u8) | open(Markup) | close
type Pieces = List<Piece> where it.size <= 190

test "a description reads the same as elements as it does in CDATA" (pieces: Pieces) {
  var html = "", open = List<Markup>()
  for piece in pieces {
    match piece {
      :word(number) => html.add("{number}")
      :open(markup) => {
        html.add("<{markup.tag}{markup.attributes}>")
        open.push(markup)
      }
      :close => if open.pop() is some(markup) { html.add("</{markup.tag}>") }
    }
  }

  html += open.reversed().map(markup => "</{markup.tag}>").join("")
  expect words_of("<description>{html}</description>") == words_of(description(html))
}

test "a folder's level reaches all the way in, and not to what follows it" {
  inner = folder("inner", "public", placemark("a", "public") + placemark("b", ""))
  expect levels(folder("outer", "restricted", inner) + placemark("c", "public"))
    == [:restricted, :withheld, :public]
  expect levels("<Document>{sharing_field("withheld")}{inner}</Document>") == [:withheld, :withheld]
}

test "a level is read from each kind of data field" {
  field = each(
    `<Data name="Sharing"><displayName>Who sees it</displayName><value> Restricted </value></Data>`,
    `<Data name="sharing">restricted</Data>`,
    `<SchemaData schemaUrl="#s"><SimpleData name="SHARING">restricted</SimpleData></SchemaData>`,
    `<o:sharing xmlns:o="urn:office">restricted</o:sharing>`,
    `<Data name="sharing"><value>public</value></Data><Data name="sharing"><value>restricted</value></Data>`,
  )
  expect levels(placemark("a", "", "<ExtendedData>{field}</ExtendedData>")) == [:restricted]
}

test "a blank level, or another field's value, is no level" {
  other = `<ExtendedData><Data name="access"><value>public</value></Data></ExtendedData>`
  expect levels(placemark("a", " ") + placemark("b", "", other)) == [:withheld, :withheld]
}

test "a place that's in anything but a folder is withheld" {
  inside = placemark("a", "public")
  expect levels("<NetworkLinkControl><Update>{inside}</Update></NetworkLinkControl>") == [:withheld]
  expect levels(placemark("b", "public", inside)) == [:public, :withheld]
}

test "an overlay is a place with no shape" {
  map = read(kml("<GroundOverlay><name>Survey sketch</name></GroundOverlay>"))
  expect map.places.map(place => (place.label.name, place.shapes.size)) == [("Survey sketch", 0)]
}

test "a photo overlay's point is its shape" {
  camera = "<Camera><longitude>3</longitude><latitude>4</latitude></Camera>"
  photo = read(kml("<PhotoOverlay>{camera}{point("1,2")}</PhotoOverlay>")).places[0]
  expect photo.shapes == read(kml(placemark("a", "", point("1,2")))).places[0].shapes
}

test "a refusal says what's wrong and where" {
  expect read(kml(folder("Sites", "witheld", ""))) fails :unknown_level("Sites", "witheld")
  expect read(
    kml(folder("Sites", "", placemark("a", "", point("46,-120"))))
  ) fails :bad_coordinates("Sites / a")
  expect read("PK\u{3}\u{4}") fails :zipped
  expect read("<kml>") fails :not_xml(_)
  expect read("<gpx/>") fails :not_kml
}

test "a restricted line across the 180th meridian is refused until it's split" {
  across = "<LineString><coordinates>179.9,52 -179.9,52</coordinates></LineString>"
  expect read(kml(placemark("Route", "restricted", across))) fails :crosses_meridian("Route")
  expect levels(placemark("Route", "public", across)) == [:public]

  west = "<LineString><coordinates>179.9,52 180,52</coordinates></LineString>"
  east = "<LineString><coordinates>-180,52 -179.9,52</coordinates></LineString>"
  expect levels(placemark("Route", "restricted", "<MultiGeometry>{west}{east}</MultiGeometry>"))
    == [:restricted]
}

test "so is any kind of shape, whichever level makes it restricted" {
  across = "<coordinates>179.9,52 -179.9,52 -179.9,53</coordinates>"
  outer_ring = "<outerBoundaryIs><LinearRing><coordinates>0,0 1,0 0,1</coordinates></LinearRing></outerBoundaryIs>"
  shape = each(
    "<LineString>{across}</LineString>",
    "<Polygon><outerBoundaryIs><LinearRing>{across}</LinearRing></outerBoundaryIs></Polygon>",
    "<Polygon>{outer_ring}<innerBoundaryIs><LinearRing>{across}</LinearRing></innerBoundaryIs></Polygon>",
    "<MultiGeometry>{point("1,2")}<LineString>{across}</LineString></MultiGeometry>",
    "<Track><coord>179 52</coord><coord>179.9 52</coord><coord>-179.9 52</coord></Track>",
  )
  (outer, own) = each(("restricted", "public"), ("public", "restricted"))
  body = folder("Sites", outer, folder("Coast", "", placemark("Route", own, shape)))
  expect read(kml(body)) fails :crosses_meridian("Sites / Coast / Route")
  expect levels(folder("Sites", "withheld", placemark("Route", own, shape))) == [:withheld]
}

// Each step adds a place, or opens or closes an element around the places that follow.
type Step =
  | place(List<Level>)
  | open_folder(List<Level>)
  | open_document(List<Level>)
  | open_other
  | close

// XML that's nested more than 200 deep is refused.
type Steps = List<Step> where it.size <= 190

fn level_fields(set: [Level]) -> Text { set.map(level => sharing_field(level.name)).join("") }

test "in any tree of folders, each place gets the strictest level around it" (steps: Steps) {
  // An open element has its closing tag, and the levels that it sets.
  var body = "", open = List<(Text, List<Level>)>(), expected = List<Level>()
  for step in steps {
    match step {
      :place(own) => {
        body.add(placemark("a", "", level_fields(own)))
        around = own + open.flat_map(element => element.1)
        expected.push(
          if own.is_empty() or around.has(:withheld) {
            :withheld
          } else if around.has(:restricted) {
            :restricted
          } else {
            :public
          }
        )
      }
      :open_folder(set) => {
        body.add("<Folder>")
        open.push(("{level_fields(set)}</Folder>", set))
      }
      :open_document(set) => {
        body.add("<Document>{level_fields(set)}")
        open.push(("</Document>", set))
      }
      :open_other => {
        body.add("<Update>")
        open.push(("</Update>", [:withheld]))
      }
      :close => if open.pop() is some(element) { body.add(element.0) }
    }
  }

  expect levels(body + open.reversed().map(element => element.0).join("")) == expected
}

table ShapeTag | text: Str {
  group        | "MultiGeometry"
  unknown      | "MultiPolygon"
  point        | "Point"
  line         | "LineString"
  ring         | "LinearRing"
  polygon      | "Polygon"
  outer        | "outerBoundaryIs"
  inner        | "innerBoundaryIs"
  track        | "Track"
}

type ShapeTags = List<ShapeTag> where it.size <= 5

// The proof that every part of a restricted place gets an area starts from the shapes as read.
test "however its shapes are nested, a restricted place has all its positions or is refused" (
  tags: ShapeTags,
) {
  var shape = each(
    "<coordinates>5,6</coordinates>",
    "<coordinates>1,2</coordinates><coordinates>5,6</coordinates>",
    "<coord>5 6 0</coord>",
  )
  for tag in tags { shape = "<{tag.text}>{shape}</{tag.text}>" }

  map = read(kml(placemark("a", "restricted", point("1,2") + shape))) catch :stray_coordinates(_) {
    return
  }

  expect map.places[0].vertices()
    .any(at => at.longitude == 50_000_000 and at.latitude == 60_000_000)
}

test "proper shapes aren't refused, and nor are coordinates that belong to no shape of the place" {
  elsewhere = "<coordinates>5,6</coordinates>"
  other = each(
    "<Track><coord>3 4 0</coord><coord/><coord>5 6 0</coord></Track><Point><coordinates/></Point>",
    "<ExtendedData>{elsewhere}</ExtendedData><description>{elsewhere}</description>",
    placemark("b", "", point("5,6")),
  )
  expect levels(placemark("a", "restricted", point("1,2") + other))[0] == :restricted

  overlay = "{sharing_field("restricted")}<LatLonQuad>{elsewhere}</LatLonQuad>"
  expect levels("<GroundOverlay>{overlay}</GroundOverlay>") == [:restricted]
}

// A way to write a data field.
type FieldForm = with_value | simple | array | own_tag | own_name | in_attribute

fn FieldForm.of(self, name: Str, value: Str) -> Text {
  match self {
    :with_value => "<Data name=\"{name}\"><value>{value}</value></Data>"
    :simple => "<SimpleData name=\"{name}\">{value}</SimpleData>"
    :array => "<SimpleArrayData name=\"{name}\"><value>{value}</value></SimpleArrayData>"
    :own_tag => "<{name}>{value}</{name}>"
    :own_name => "<o:field xmlns:o=\"urn:office\" name=\"{name}\">{value}</o:field>"
    :in_attribute => "<Data name=\"{name}\" value=\"{value}\"/>"
  }
}

table Holder | tag: Str {
  extended   | "ExtendedData"
  misspelled | "extendeddata"
  schema     | "SchemaData"
  old        | "Metadata"
  style      | "Style"
}

type Holders = List<Holder> where it.size <= 3
type Letter = u8 where it is 'a'..='z' | 'A'..='Z' | '_'

fn spelled(letters: [Letter]) -> Text { letters.map(letter => "{Char(letter)}").join("") }

// The claims start from the levels as they were read, so this starts from the fields in the file.
test "a folder's field with sharing in its name sets its level, or is named in a refusal" (
  form: FieldForm,
  holders: Holders,
  affixes: (List<Letter>, List<Letter>),
  capitals: [Bool; 7],
  has_other_level: Bool,
) {
  word = spelled(List.filled_by(7, at => if capitals[at] { "SHARING"[at] } else { "sharing"[at] }))
  name = each(word, spelled(affixes.0) + word + spelled(affixes.1))
  var field = form.of(name, "withheld")
  for holder in holders { field = "<{holder.tag}>{field}</{holder.tag}>" }

  tag = each("Folder", "Document")
  other = sharing_field(if has_other_level { "public" } else { "" })
  graves = "<{tag}><name>Graves</name>{other}{placemark("a", "public")}{field}</{tag}>"
  is_level = name == word and holders.last() == :extended and form != :in_attribute
  found = levels(folder("Sites", "", graves)) catch e {
    expect not is_level
    expect e.message().starts_with("\"Sites / Graves\" has a field \"{name}\"")
    return
  }

  expect is_level and found == [:withheld]
}

test "a field is found in a folder's description or schema too" {
  tag = each("description", "Schema")
  field = each(FieldForm.with_value, FieldForm.simple).of("sharing", "withheld")
  expect read(kml(folder("Graves", "", "<{tag}>{field}</{tag}>"))) fails _
}

test "what isn't a folder's own unread field doesn't refuse the map" {
  notes = `<ExtendedData><Data name="sharing notes"><value>withheld</value></Data></ExtendedData>`
  other = each(
    `<Schema name="sharing"><SimpleField name="sharing level" type="string"/></Schema>`,
    `<description><p><a name="sharing">Sharing</a> is by request</p></description>`,
    `<Style id="sharing"/>`,
    `<ExtendedData><Data name="notes"><value>sharing</value></Data></ExtendedData>`,
    `<ExtendedData><Data name="sharing" id="a"><value> </value></Data></ExtendedData>`,
    "<Update><Placemark>{notes}</Placemark><GroundOverlay>{notes}</GroundOverlay></Update>",
  )
  expect levels(folder("Sites", "", placemark("a", "public", notes) + other))[0] == :public
}
