import ./kml_reader
import ./samples { description, kml, placemark, point }

fn shared_text(name: Str, html: Str) -> List<(Text, Text)> {
  public = placemark(name, "public", description(html) + point("1,2"))
  map = kml_reader.read(kml(public + placemark("Eagle Rock", "withheld", point("3,4"))))
  disclose(map).places.map(place => (place.name, place.description))
}

test "a public description that names a protected place is left out" {
  html =
    each("Just north of Eagle Rock.", "Eagle <b>Ro</b>ck", "&#69;agle&nbsp;Rock", "Eagle<br>Rock")
  expect shared_text("Overlook", html) == [("Overlook", "")]
}

test "so is a public name, while other text stays" {
  expect shared_text("Eagle Rock trail", "Open in summer") == [("", "Open in summer")]
  expect shared_text("Eagle Creek", "A rock garden") == [("Eagle Creek", "A rock garden")]
}

test "a protected name is left out though it's written with tags or escapes" {
  (secret, name, html) = each(
    ("<![CDATA[<b>Eagle Rock</b>]]>", "", "Near Eagle Rock"),
    ("<![CDATA[Coyote&#39;s Den]]>", "", "Near Coyote's Den"),
    ("Eagle Rock", "<![CDATA[Eagle <i>Rock</i> trail]]>", ""),
    ("Eagle Rock", "", "See https://example.org/sites/Eagle%20Rock.pdf"),
    ("Eagle Rock", "", "Near Eagle&amp;nbsp;Rock"),
  )
  public = placemark(name, "public", description(html) + point("1,2"))
  map = kml_reader.read(kml(public + placemark(secret, "withheld")))
  expect disclose(map).places.map(place => place.name + place.description) == [""]
}
