import ./kml_reader
import ./samples { description, folder, kml, placemark, sharing_field }

fn found(body: Str, text: Str) -> List<Secret> {
  Secrets.of_map(kml_reader.read(kml(body))).found_in(text)
}

test "a place's name and description are secret unless the place is public" {
  told = description("Where the <i>elders</i> fasted.")
  text = "Eagle Rock is where the elders fasted"
  expect found(placemark("Eagle Rock", each("restricted", "withheld", ""), told), text) == [
    Secret { path: "Eagle Rock", field: :name },
    Secret { path: "Eagle Rock", field: :description },
  ]
  expect found(placemark("Eagle Rock", "public", told), text).is_empty()
}

test "a folder's name is secret if it's protected, or inside one that is" {
  inner = folder("North Graves", "", "")
  expect found(folder("Sites", "restricted", inner), "by the north graves")
    == [Secret { path: "Sites / North Graves", field: :name }]
  expect found(folder("Sites", each("public", ""), inner), "sites by the north graves").is_empty()
}

test "every kind of feature that KML has keeps its name and description secret" {
  tag = each(
    "Placemark",
    "GroundOverlay",
    "PhotoOverlay",
    "ScreenOverlay",
    "NetworkLink",
    "gx:Tour",
    "Tour",
    "Folder",
    "Document",
  )
  body = "<name>Eagle Rock</name>{description("A fasting place")}{sharing_field("withheld")}"
  feature = "<{tag} xmlns:gx=\"http://www.google.com/kml/ext/2.2\">{body}</{tag}>"
  expect found(feature, "Eagle Rock is a fasting place") == [
    Secret { path: "Eagle Rock", field: :name },
    Secret { path: "Eagle Rock", field: :description },
  ]
}

test "a name is secret in full, even if it has markup in it" {
  name = each("<b>Eagle Rock</b>", "Eagle <i>Ro<b>c</b>k</i>", "<b>Eagle</b> Rock")
  expect found(placemark(name, "withheld"), "Past Eagle Rock")
    == [Secret { path: "Eagle Rock", field: :name }]
}

table Cut | text: Str {
  round   | "("
  rounded | ")"
  square  | " ["
  squared | "] "
  comma   | ","
  colon   | ": "
  hyphen  | " - "
  en_dash | " – "
  em_dash | "\u{a0}—\n"
  escaped | "&amp;#44;"
  in_link | "%20-%20"
}

// Each of these is one letter or digit, with what may follow it in a piece.
table Unit | text: Str              | plain: Str {
  letter   | "k"                    | "k"
  digit    | "4"                    | "4"
  accented | "é"                    | "e"
  combined | "x\u{323}\u{30c}"      | "x"
  stroked  | "Ł"                    | "l"
  syllabic | "ᓄ"                    | "ᓄ"
  hangul   | "한"                   | "한"
  spaced   | "a "                   | "a"
  hyphened | "b-"                   | "b"
  dashed   | "c— "                  | "c"
  stopped  | "d.;/"                 | "d"
  bold     | "&lt;b&gt;o&lt;/b&gt;" | "o"
}

type Piece = List<Unit> where 1 <= it.size <= 9
type OtherPieces = List<(Cut, Piece)> where it.size <= 3

fn written(piece: Piece) -> Text { piece.map(unit => unit.text).join("") }
fn typed(piece: Piece) -> Text { piece.map(unit => unit.plain).join("") }

// The claims take a name's pieces as given, so this puts a name together from pieces.
test "a piece of any protected name is found, once, just if it has six letters and digits" (
  first: Piece,
  rest: OtherPieces,
  is_folder: Bool,
) {
  name = written(first) + rest.map(((cut, piece)) => cut.text + written(piece)).join("")
  body = if is_folder { folder(name, "restricted", "") } else { placemark(name, "withheld") }
  pieces = [first] + rest.map(((_, piece)) => piece)
  searched = pieces.filter(piece => piece.size >= 6).map(piece => typed(piece))
    + [pieces.map(piece => typed(piece)).join("")]
  for piece in pieces {
    text = "by {typed(piece)} and on"
    if searched.has(typed(piece)) {
      expect found(body, text).map(secret => secret.field) == [:name]
    } else {
      expect found(body, text).is_empty()
    }
  }

  expect found(body, searched.join(" and ")).size == 1
}

test "a dash without a space on each side doesn't cut a name" {
  name = "Eagle Rock{each("-", " -", "– ", "—", " -- ")}Heron Spring"
  expect found(placemark(name, "withheld"), "Eagle Rock and Heron Spring").is_empty()
}

test "a piece doesn't take the place of a name or a description that's given whole" {
  body = placemark("Eagle Rock (45KI123)", "withheld")
    + placemark("Eagle Rock", "withheld")
    + placemark("Cairn", "withheld", description("45KI123"))
  expect found(body, "Eagle Rock is 45KI123")
    == [Secret { path: "Eagle Rock", field: :name }, Secret { path: "Cairn", field: :description }]
}

type Fields = List<Field> where it.size <= 8

// The claims start from the labels as they were read, so this starts from the elements in the file.
test "each name and description of a protected place or folder is secret, on one line for each kind" (
  fields: Fields,
) {
  tag = each("Placemark", "GroundOverlay", "Folder", "Document")
  texts = List.filled_by(fields.size, at => "Cairn {at} (45KI{at}00)")
  elements = List.filled_by(fields.size, at => "<{fields[at].name}>{texts[at]}</{fields[at].name}>")
  body = "<{tag}>{elements.join("")}{sharing_field("withheld")}</{tag}>"
  path = if fields.find(:name) is some(first) { texts[first] } else { "(no name)" }
  for at, field in fields {
    expect found(body, "Past {texts[at]}") == [Secret { path, field }]
    expect found(body, "See 45-KI-{at}00")
      == if field == :name { [Secret { path, field }] } else { [] }
  }

  expect found(body, texts.join(". ")) == Set.of(fields).keys().map(field => Secret { path, field })
}
