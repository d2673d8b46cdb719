import ./kml_reader
import ./samples { description, folder, kml, placemark, sharing_field }

fn found(body: Str, text: Str) -> List<Secret> {
  Secrets.of_map(kml_reader.read(kml(body))).found_in(text)
}

test "a place's name and description are secret unless the place is public" {
  told = description("Where the <i>elders</i> fasted.")
  text = "Eagle Rock is where the elders fasted"
  expect found(placemark("Eagle Rock", each("restricted", "withheld", ""), told), text) == [
    Secret { path: "Eagle Rock", field: :name },
    Secret { path: "Eagle Rock", field: :description },
  ]
  expect found(placemark("Eagle Rock", "public", told), text).is_empty()
}

test "a folder's name is secret if it's protected, or inside one that is" {
  inner = folder("North Graves", "", "")
  expect found(folder("Sites", "restricted", inner), "by the north graves")
    == [Secret { path: "Sites / North Graves", field: :name }]
  expect found(folder("Sites", each("public", ""), inner), "sites by the north graves").is_empty()
}

test "every kind of feature that KML has keeps its name and description secret" {
  tag = each(
    "Placemark",
    "GroundOverlay",
    "PhotoOverlay",
    "ScreenOverlay",
    "NetworkLink",
    "gx:Tour",
    "Tour",
    "Folder",
    "Document",
  )
  body = "<name>Eagle Rock</name>{description("A fasting place")}{sharing_field("withheld")}"
  feature = "<{tag} xmlns:gx=\"http://www.google.com/kml/ext/2.2\">{body}</{tag}>"
  expect found(feature, "Eagle Rock is a fasting place") == [
    Secret { path: "Eagle Rock", field: :name },
    Secret { path: "Eagle Rock", field: :description },
  ]
}

test "a name is secret in full, even if it has markup in it" {
  name = each("<b>Eagle Rock</b>", "Eagle <i>Ro<b>c</b>k</i>", "<b>Eagle</b> Rock")
  expect found(placemark(name, "withheld"), "Past Eagle Rock")
    == [Secret { path: "Eagle Rock", field: :name }]
}
