import ./disclosure
import ./heritage_map
import ./kml_reader
import ./kml_writer
import ./review { Review }
import ./samples { description, folder, kml, placemark, point, sharing_field }
import ./sheet_reader

fn read_map(body: Str, rows: Str) -> heritage_map.HeritageMap {
  kml_reader.read(kml(body), Sheet.of(sheet_reader.read("place,sharing,other names\n{rows}")))
}

fn levels(body: Str, rows: Str) -> List<Level> {
  read_map(body, rows).places.map(place => place.level())
}

test "a row applies to all that has its path, and to nothing else" {
  body = placemark("a", "")
    + placemark("a", "")
    + folder("a", "", placemark("a", "public"))
    + placemark("A", "")
  expect levels(body, "a,restricted") == [:restricted, :restricted, :restricted, :withheld]
}

test "the strictest level wins, whether it's in the map or in any row" {
  (own, rows) = each(
    ("restricted", "a,public"),
    ("public", "a,Restricted"),
    ("restricted", "a,,Eagle Rock"),
    ("", "a,public\na,restricted"),
    ("", "a,restricted\na,public\na,"),
  )
  expect levels(placemark("a", own), rows) == [:restricted]
}

test "a folder's row gives its places no level of their own" {
  body = folder("Sites", "", placemark("a", ""))
  expect levels(body, "Sites,{each("public", "restricted")}") == [:withheld]
}

test "a shape is refused by the level that it has with the sheet" {
  (shape, problem) = each(
    ("<LineString><coordinates>179.9,52 -179.9,52</coordinates></LineString>", "180th"),
    (point("1,2") + "<Polygon><coordinates>5,6</coordinates></Polygon>", "redraw"),
  )
  row = each("Coast", "Coast / Route")
  expect levels(folder("Coast", "", placemark("Route", "restricted", shape)), "{row},withheld")
    == [:withheld]
  _ = levels(folder("Coast", "", placemark("Route", "public", shape)), "{row},restricted") catch e {
    expect e is kml_reader.Refusal(refusal) and refusal.message().contains(problem)
    return
  }

  panic("the shape wasn't refused")
}

test "another name never becomes a place's label or its copied name" {
  map = read_map("<Placemark>{point("1,2")}</Placemark>", "(no name),public,Longhouse")
  expect map.places[0].label.path == "(no name)"
  expect disclosure.disclose(map).places.map(place => place.name) == [""]
}

// With so few names, paths are often shared, and public text often gives a protected name.
table Name | text: Str {
  site     | "Site 4"
  rock     | "Eagle Rock"
  numbered | "Eagle Rock (45KI123)"
  nested   | "Site 4 / Eagle Rock"
}

data Feature { name: Name, own: Level?, told: Name? }
type Step = place(Feature) | open_folder(Feature) | open_other | close
type Steps = List<Step> where it.size <= 12

// `target` picks one of the map's paths.
data Choice { target: u8, level: Level?, names: List<Name> }
type Choices = List<Choice> where it.size <= 8

// Writes the map with each row as one more field, and more names, on all that has its path.
fn map_with(steps: [Step], rows: [Row]) -> Text {
  var body = "", open = List<(Text, Text)>()  // each open element's tag, and the path inside it
  for at, step in steps {
    around = if open.last() is some(element) { "{element.1}" } else { "" }
    match step {
      :place(feature) => {
        shape = point("{at % 5},0")
        body.add("<Placemark>{fields(feature, around, rows)}{shape}</Placemark>")
      }
      :open_folder(feature) => {
        body.add("<Folder>{fields(feature, around, rows)}")
        open.push(("Folder", "{around}{feature.name.text} / "))
      }
      :open_other => {
        body.add("<Update>")
        open.push(("Update", around))
      }
      :close => if open.pop() is some(element) { body.add("</{element.0}>") }
    }
  }

  kml(body + open.reversed().map(element => "</{element.0}>").join(""))
}

fn fields(feature: Feature, around: Str, rows: [Row]) -> Text {
  var text = "<name>{feature.name.text}</name>{description(feature.told?.text else "")}"
  text += sharing_field(feature.own?.name else "")
  for row in rows.filter(row => row.path == around + feature.name.text) {
    text += sharing_field(row.level) + row.other_names.map(name => "<name>{name}</name>").join("")
  }

  text
}

fn outputs(map: heritage_map.HeritageMap) -> (Text, Text) {
  (kml_writer.write(disclosure.disclose(map)), Review.of(map).report())
}

test "levels and names give the same copy and review in the sheet as in the map" (
  steps: Steps,
  choices: Choices,
) {
  source = map_with(steps, [])
  plain = kml_reader.read(source)
  if plain.paths.is_empty() { return }
  rows = List.filled_by(choices.size, at => Row {
    number: at + 2,
    path: plain.paths[choices[at].target % plain.paths.size],
    level: choices[at].level?.name else "",
    other_names: choices[at].names.map(name => "{name.text}"),
  })

  too_open = rows.filter(row => {
    row.level == "public" and plain.places.count(place => place.label.path == row.path) > 1
  })

  if too_open.first() is some(row) {
    expect bad_row(source, rows) == (row.number, :several_public_places)
  }

  allowed = rows.filter(row => not too_open.has(row))
  expect outputs(kml_reader.read(source, Sheet.of(allowed)))
    == outputs(kml_reader.read(map_with(steps, allowed)))
}

fn bad_row(source: Str, rows: [Row]) -> (Int, Fault)? {
  _ = kml_reader.read(source, Sheet.of(rows)) catch :bad_row(bad) {
    return (bad.row.number, bad.fault)
  }

  none
}

fn fault_in(body: Str, rows: Str) -> (Int, Fault)? {
  bad_row(kml(body), sheet_reader.read("place,sharing,other names\n{rows}"))
}

fn faulty_rows() -> (Text, Fault) {
  each(
    ("a,public,,", Fault.extra_cells),
    ("gone,,,withheld", Fault.extra_cells),
    ("a,witheld", Fault.unknown_level),
    ("gone,secret", Fault.unknown_level),
    ("gone,withheld", Fault.no_match),
    ("gone,,Eagle Rock", Fault.no_match),
    ("A,withheld", Fault.no_match),
    (",withheld", Fault.no_match),
    ("twin,PUBLIC", Fault.several_public_places),
  )
}

test "the earliest bad row is refused, whatever is wrong with it or with a later one" {
  body = placemark("a", "") + placemark("twin", "") + placemark("twin", "withheld")
  ((first, fault), (later, _)) = (faulty_rows(), faulty_rows())
  expect fault_in(body, "a,public\n\n{first}\n{later}") == (4, fault)
}

test "a row that sets nothing needn't match" {
  expect fault_in(placemark("a", ""), "gone\ngone,,\ngone, , ; \n,,") is none
}

test "a public row may match folders beside its one place, but no other kind of place" {
  body = folder("a", "", placemark("b", "")) + folder("a", "", "") + placemark("a", "")
  expect levels(body, "a,public") == [:withheld, :public]

  other =
    each("<GroundOverlay><name>a</name></GroundOverlay>", "<Update>{placemark("a", "")}</Update>")
  expect fault_in(body + other, "a,public") == (2, :several_public_places)
}
