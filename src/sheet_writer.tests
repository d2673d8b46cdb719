import ./kml_reader
import ./samples { folder, kml, placemark }
import ./sheet { Sheet }
import ./sheet_reader

fn new_rows(body: Str) -> List<Text> {
  write(rows(kml_reader.read(kml(body)))).lines()[1..].map(line => line)
}

test "places and folders are listed in the map's order, with no levels" {
  sites = folder("Sites", "withheld", placemark("b", "restricted") + folder("Old", "", ""))
  expect new_rows("<Document>{placemark("a", "public")}{sites}<GroundOverlay/></Document>") == [
    "(no name),,,folder",
    "(no name) / a,,,place",
    "(no name) / Sites,,,folder",
    "(no name) / Sites / b,,,place",
    "(no name) / Sites / Old,,,folder",
    "(no name) / (no name),,,place",
  ]
}

test "a path that names several things has one row, where the first of them is" {
  first = each(placemark("a", ""), folder("a", "", ""))
  second = each(placemark("a", ""), folder("a", "", ""))
  expect new_rows(first + placemark("b", "") + second) == ["a,,,several", "b,,,place"]
}

test "a name with a slash in it may have the path of a place in a folder" {
  expect new_rows(placemark("a / b", "") + folder("a", "", placemark("b", "")))
    == ["a / b,,,several", "a,,,folder"]
}

test "commas and quotes stay in their cell" {
  expect new_rows(placemark(`Tsé, the "Rock"`, "")) == [`"Tsé, the ""Rock""",,,place`]
}

test "no path is written as a formula" {
  name = "{each("=", "+", "-", "@")}SUM(A1)"
  expect new_rows(placemark(name, "")) == [" {name},,,place"]
}

test "an empty map has just the heading" {
  expect write(rows(HeritageMap {})) == "\u{feff}place,sharing,other names,kind\r\n"
}

table Awkward | xml: Str {
  letter      | "a"
  space       | " "
  no_break    | "\u{a0}"
  line        | "\n"
  comma       | ","
  quote       | "\""
  apostrophe  | "'"
  equals      | "="
  minus       | "-"
  semicolon   | ";"
  slash       | " / "
  mark        | "\u{feff}"
  direction   | "\u{200e}"
  ampersand   | "&amp;"
}

test "a level in any row of a new sheet reaches the place that it was written for" (
  names: List<List<Awkward>>,
) {
  source = kml(names.map(name => placemark(name.map(part => part.xml).join(""), "")).join(""))
  blank = rows(kml_reader.read(source))
  filled = sheet_reader.read(
    write(blank)
      .replace(",,,place\r\n", ",restricted\r\n")
      .replace(",,,several\r\n", ",restricted\r\n")
  )
  expect filled.map(row => row.path) == blank.map(row => row.path)
  expect kml_reader.read(source, Sheet.of(filled)).places.all(place => place.level() == :restricted)
}
