import ./kml_reader
import ./samples { folder, kml, placemark }

fn new_rows(body: Str) -> List<Text> {
  write(rows(kml_reader.read(kml(body)))).lines()[1..].map(line => line)
}

test "places and folders are listed in the map's order, with no levels" {
  sites = folder("Sites", "withheld", placemark("b", "restricted") + folder("Old", "", ""))
  expect new_rows("<Document>{placemark("a", "public")}{sites}<GroundOverlay/></Document>") == [
    "(no name),,,folder",
    "(no name) / a,,,place",
    "(no name) / Sites,,,folder",
    "(no name) / Sites / b,,,place",
    "(no name) / Sites / Old,,,folder",
    "(no name) / (no name),,,place",
  ]
}

test "a path that names several things has one row, where the first of them is" {
  first = each(placemark("a", ""), folder("a", "", ""))
  second = each(placemark("a", ""), folder("a", "", ""))
  expect new_rows(first + placemark("b", "") + second) == ["a,,,several", "b,,,place"]
}

test "a name with a slash in it may have the path of a place in a folder" {
  expect new_rows(placemark("a / b", "") + folder("a", "", placemark("b", "")))
    == ["a / b,,,several", "a,,,folder"]
}

test "commas and quotes stay in their cell" {
  expect new_rows(placemark(`Tsé, the "Rock"`, "")) == [`"Tsé, the ""Rock""",,,place`]
}

test "no path is written as a formula" {
  name = "{each("=", "+", "-", "@")}SUM(A1)"
  expect new_rows(placemark(name, "")) == [" {name},,,place"]
}

test "an empty map has just the heading" {
  expect write(rows(HeritageMap {})) == "\u{feff}place,sharing,other names,kind\r\n"
}
