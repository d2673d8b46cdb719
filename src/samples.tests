// Builds small KML maps for the tests.
import ./shapes { Position }

pub fn kml(body: Str) -> Text { "<kml xmlns=\"http://www.opengis.net/kml/2.2\">{body}</kml>" }

pub fn document(body: Str) -> Text { kml("<Document><name>Map</name>{body}</Document>") }

// An empty level leaves the field out.
pub fn sharing_field(level: Str) -> Text {
  if level.is_empty() { return "" }
  "<ExtendedData><Data name=\"sharing\"><value>{level}</value></Data></ExtendedData>"
}

// The level comes last, where a reader that took things in order would meet it too late.
pub fn folder(name: Str, level: Str, body: Str) -> Text {
  "<Folder><name>{name}</name>{body}{sharing_field(level)}</Folder>"
}

pub fn placemark(name: Str, level: Str, body: Str = "") -> Text {
  "<Placemark><name>{name}</name>{sharing_field(level)}{body}</Placemark>"
}

pub fn point(coordinates: Str) -> Text { "<Point><coordinates>{coordinates}</coordinates></Point>" }

pub fn polygon(ring: Str) -> Text {
  "<Polygon><outerBoundaryIs><LinearRing><coordinates>{ring}</coordinates></LinearRing>"
    + "</outerBoundaryIs></Polygon>"
}

pub fn description(html: Str) -> Text { "<description><![CDATA[{html}]]></description>" }

// These two are far apart, so that only a text can give the site away.
pub fn site(name: Str, level: Str, more: Str = "") -> Text {
  placemark(name, level, more + point("-120.511,46.253"))
}

pub fn public_place(name: Str, told: Str) -> Text {
  placemark(name, "public", description(told) + point("-120.3,46.37"))
}

pub fn office_map() -> Text {
  kml(
    placemark("Museum", "public", point("-120.3,46.37"))
      + placemark("Eagle Rock", "restricted", point("-120.511,46.253"))
  )
}

// A map as Google Earth saves it, with no data fields.
pub fn drawn_map() -> Text {
  visitors = placemark("Overlook", "", description("Near Eagle Rock") + point("-120.45,46.21"))
    + placemark("Museum, main hall", "", description("Open weekdays") + point("-120.43,46.23"))
  sites = placemark("Site 4", "", point("-120.511,46.253"))
    + placemark("Untitled Placemark", "", point("-120.611,46.353"))
    + placemark("Untitled Placemark", "", point("-120.711,46.453"))
  document(folder("Visitors", "", visitors) + folder("Sites", "", sites))
}

pub fn positions(text: Str) -> List<Position> {
  shapes.parse_coordinates(text) else panic("the test's coordinates are valid")
}

// Ways to write a character in a link.
pub type Escape = plain | once | twice | twice_over | entity

pub fn Escape.of(self, c: Char) -> Text {
  match self {
    :plain => "{c}"
    :once => percent_escaped("{c}")
    :twice => percent_escaped("{c}").replace("%", "%25")
    :twice_over => percent_escaped(percent_escaped("{c}"))
    :entity => "&#{Int(c)};"
  }
}

fn percent_escaped(text: Str) -> Text { text.bytes.map(byte => "%{Int(byte).hex(2)}").join("") }

// What may be around a link in text that's copied. Much of it would hide the link if it were HTML.
pub table Frame | before: Str       | after: Str {
  bracketed     | "<https://x.org/" | ".pdf>"
  attribute     | `<a href="`       | `">Museum</a>`
  unclosed      | "x<y "            | ""
  comment       | "<!-- "           | " -->"
  script        | "<script>"        | "</script>"
  hidden        | "<p hidden>"      | "</p>"
  percent       | "100% "           | " 5%"
  query         | "?a=1&b="         | "&c"
}

pub type Frames = List<Frame> where it.size <= 3

pub fn framed(text: Str, frames: Frames) -> Text {
  frames.map(frame => frame.before).join("")
    + text
    + frames.reversed().map(frame => frame.after).join("")
}
