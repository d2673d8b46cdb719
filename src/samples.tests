// Builds small KML maps for the tests.

pub fn kml(body: Str) -> Text { "<kml xmlns=\"http://www.opengis.net/kml/2.2\">{body}</kml>" }

// An empty level leaves the field out.
pub fn sharing_field(level: Str) -> Text {
  if level.is_empty() { return "" }
  "<ExtendedData><Data name=\"sharing\"><value>{level}</value></Data></ExtendedData>"
}

// The level comes last, where a reader that took things in order would meet it too late.
pub fn folder(name: Str, level: Str, body: Str) -> Text {
  "<Folder><name>{name}</name>{body}{sharing_field(level)}</Folder>"
}

pub fn placemark(name: Str, level: Str, body: Str = "") -> Text {
  "<Placemark><name>{name}</name>{sharing_field(level)}{body}</Placemark>"
}

pub fn point(coordinates: Str) -> Text { "<Point><coordinates>{coordinates}</coordinates></Point>" }

pub fn description(html: Str) -> Text { "<description><![CDATA[{html}]]></description>" }
