import ./kml_reader
import ./samples { description, kml, placemark, point }

fn shared_text(name: Str, html: Str) -> List<(Text, Text)> {
  public = placemark(name, "public", description(html) + point("1,2"))
  map = kml_reader.read(kml(public + placemark("Eagle Rock", "withheld", point("3,4"))))
  disclose(map).places.map(place => (place.name, place.description))
}

test "a public description that names a protected place is left out" {
  html =
    each("Just north of Eagle Rock.", "Eagle <b>Ro</b>ck", "&#69;agle&nbsp;Rock", "Eagle<br>Rock")
  expect shared_text("Overlook", html) == [("Overlook", "")]
}

test "so is a public name, while other text stays" {
  expect shared_text("Eagle Rock trail", "Open in summer") == [("", "Open in summer")]
  expect shared_text("Eagle Creek", "A rock garden") == [("Eagle Creek", "A rock garden")]
}
