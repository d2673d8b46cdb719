// These tests run the real main on a simulated machine.
import server/scenarios { CommandResult, check_all_or_nothing, read_file, run_command, write_file }
import ./samples {
  description, document, folder, kml, placemark, point, polygon, public_place, site,
}
import ./shapes
import ./sharing { Level }

fn office_map() -> Text {
  kml(
    placemark("Museum", "public", point("-120.3,46.37"))
      + placemark("Eagle Rock", "restricted", point("-120.511,46.253"))
  )
}

// A map as Google Earth saves it, with no data fields.
fn drawn_map() -> Text {
  visitors = placemark("Overlook", "", description("Near Eagle Rock") + point("-120.45,46.21"))
    + placemark("Museum, main hall", "", description("Open weekdays") + point("-120.43,46.23"))
  sites = placemark("Site 4", "", point("-120.511,46.253"))
    + placemark("Untitled Placemark", "", point("-120.611,46.353"))
    + placemark("Untitled Placemark", "", point("-120.711,46.453"))
  document(folder("Visitors", "", visitors) + folder("Sites", "", sites))
}

fn with_tool(scene: fn()) {
  scenarios.run(main, autostart: false, files: [("map.kml", office_map())], scene)
}

fn contents(path: Str) -> Text { read_file(path) else panic("{path} wasn't written") }

const share = "map.kml --copy copy.kml --review review.txt"
const share_with_sheet = "{share} --sheet sheet.csv"
const new_sheet = "map.kml --new-sheet sheet.csv"
const heading = "place,sharing,other names\n"

fn output_files() -> List<List<u8>?> {
  ["copy.kml", "review.txt", "sheet.csv"].map(name => scenarios.read_file_bytes(name))
}

// The run ends with this code and message, and every output is as it was, or is still absent.
fn expect_stop(arguments: Str, exit_code: u8, message: Str) {
  before = output_files()
  expect run_command(arguments) == CommandResult { exit_code, stderr: "heritage-map: {message}\n" }
  expect output_files() == before
}

fn expect_refusal(arguments: Str, problem: Str) {
  expect_stop(arguments, 1, "nothing was written: {problem}")
}

fn expect_wrong_option(arguments: Str, problem: Str) {
  expect_stop(arguments, 2, "{problem} (see --help)")
}

fn expect_sheet_refusal(map: Str, sheet_csv: [u8], problem: Str) {
  write_file("map.kml", map)
  write_file("sheet.csv", sheet_csv)
  expect_refusal(share_with_sheet, problem)
}

fn expect_review(places: [Text], summary: Str) {
  write_file("map.kml", kml(places.join("")))
  expect run_command(share) == CommandResult { exit_code: 3, stdout: "Places: {summary}\n" }
}

fn copied_descriptions() -> List<Text> {
  kml_reader.read(contents("copy.kml")).places
    .filter(place => place.shapes is [:point(_)])
    .map(place => place.label.description)
}

// Returns the coordinates of each area's outer ring.
fn copied_areas() -> List<Text> {
  kml_reader.read(contents("copy.kml")).places
    .filter_map(place => if place.shapes is [:polygon(area)] {
      shapes.format_coordinates(area.outer)
    } else {
      none
    })
}

test "the copy has the public place and an area" with scenarios {
  with_tool(() => {
    expect run_command(share) == CommandResult {
      stdout: "Places: 1 public, 1 restricted, 0 withheld. Nothing to review.\n",
    }

    expect contents("review.txt").starts_with("PRIVATE")
    shared = contents("copy.kml")
    expect shared.contains("Museum") and shared.contains("Consultation area 1")
    expect not shared.contains("Eagle") and not shared.contains("46.253")
  })
}

test "a map that's refused leaves the last copy as it was" with scenarios {
  with_tool(() => {
    write_file("copy.kml", "last year's")
    write_file("map.kml", kml(folder("Sites", "secret", "")))
    problem = `"Sites" has the sharing level "secret"; use public, restricted or withheld`
    expect_refusal(share, problem)
    expect contents("copy.kml") == "last year's"
  })
}

test "the office's map is never overwritten" with scenarios {
  with_tool(() => {
    outputs = each("--copy ./map.kml --review review.txt", "--copy copy.kml --review ./map.kml")
    expect run_command("map.kml {outputs}").exit_code == 2
    expect contents("map.kml") == office_map()
  })
}

test "each kind of refusal says what to mend, and writes nothing" with scenarios {
  across = "<LineString><coordinates>179.9,52 -179.9,52</coordinates></LineString>"
  (map, problem) = each(
    ("PK", "this is a KMZ or another zip file; save the map as KML"),
    ("<kml>", "the XML can't be read: no element found: line 1, column 5"),
    ("<gpx/>", "this isn't a KML map"),
    (
      kml(placemark("a", "", point("1"))),
      `"a" has coordinates that aren't a longitude and a latitude`,
    ),
    (
      kml(placemark("a", "restricted", across)),
      `"a" crosses the 180th meridian; split it in two there`,
    ),
  )
  with_tool(() => {
    write_file("map.kml", map)
    expect_refusal(share, problem)
  })
}

test "a missing map is reported" with scenarios {
  with_tool(() => {
    expect run_command("x --copy copy.kml --review review.txt")
      == CommandResult { exit_code: 2, stderr: "heritage-map: \"x\": no such file or folder\n" }
  })
}

test "a withheld name goes to the review, and not to the copy or the screen" with scenarios {
  with_tool(() => {
    overlook = placemark("Overlook", "public", description("Faces Eagle Rock") + point("1,2"))
    write_file("map.kml", kml(overlook + placemark("Eagle Rock", "withheld", point("3,4"))))
    summary = "Places: 1 public, 0 restricted, 1 withheld. 1 item to review.\n"
    expect run_command(share) == CommandResult { exit_code: 3, stdout: summary }
    expect contents("review.txt").contains("Faces Eagle Rock")
    expect contents("copy.kml").contains("Overlook") and not contents("copy.kml").contains("Faces")
  })
}

test "the review is never left under the copy's name" with scenarios {
  with_tool(() => {
    last_copy: Text? = each(none, "last year's")
    if last_copy is some(text) { write_file("out", text) }
    expect run_command("map.kml --copy out --review ./out").exit_code == 2
    expect read_file("out") == last_copy
  })
}

test "there's no copy if the review can't be saved" with scenarios {
  with_tool(() => {
    expect run_command("map.kml --copy copy.kml --review missing/review.txt").exit_code == 2
    expect read_file("copy.kml") is none
  })
}

test "whatever fails, the copy is whole or absent" with scenarios {
  with_tool(() => check_all_or_nothing(share, ignored_files: ["review.txt"]))
}

// With so few words, names and descriptions often give each other.
type Word = ash | birch | cedar | dogwood
type Words = List<Word> where it.size <= 3
data Site { own: Level?, around: Level?, name: Words, description: Words }
type Sites = List<Site> where it.size <= 6

fn spelled(words: [Word]) -> Text { words.map(word => word.name).join(" ") }

fn Site.is_public(self) -> Bool { @own == :public and (@around else :public) == :public }

fn Site.kml(self, number: Int) -> Text {
  body = description(spelled(@description).upper_ascii()) + point("{number},0")
  place = placemark(spelled(@name), @own?.name else "", body)
  folder("{number}", @around?.name else "", place)
}

test "the copy and the review agree with a plain search of the map" (sites: Sites) with scenarios {
  protected = sites
    .filter(site => not site.is_public())
    .flat_map(site => [spelled(site.name), spelled(site.description)])
  secrets = Set.of(protected.filter(phrase => not phrase.is_empty())).keys()

  var expected = List<Text>(), mention_count = 0, secret_count = 0
  for site in sites.filter(site => site.is_public()) {
    for text in [spelled(site.name), spelled(site.description)] {
      given = secrets.count(phrase => " {text} ".contains(" {phrase} "))
      expected.push(if given == 0 { text } else { "" })
      mention_count += min(given, 1)
      secret_count += given
    }
  }

  with_tool(() => {
    write_file("map.kml", kml(List.filled_by(sites.size, at => sites[at].kml(at)).join("")))
    is_ready = mention_count == 0 and sites.all(site => site.own is not none)
    expect run_command(share).exit_code == if is_ready { 0 } else { 3 }

    copied =
      kml_reader.read(contents("copy.kml")).places.filter(place => place.shapes is [:point(_)])
    expect copied.flat_map(place => [place.label.name, place.label.description.lower_ascii()])
      == expected
    expect contents("review.txt").count("\n- The ") == mention_count
    expect contents("review.txt").count("\n    has the ") == secret_count
  })
}

test "a restricted place isn't shared with part of its shape missing" with scenarios {
  ring = "<LinearRing><coordinates>5,5 5.1,5 5,5.1</coordinates></LinearRing>"
  unread = each(
    "<MultiPolygon><Polygon><outerBoundaryIs>{ring}</outerBoundaryIs></Polygon></MultiPolygon>",
    "<Polygon>{ring}</Polygon>",
    "<Polygon><innerBoundaryIs>{ring}</innerBoundaryIs></Polygon>",
    "<LineString><coordinates>1,2</coordinates><coordinates>5,5 6,6</coordinates></LineString>",
    "<LineString><coordinates>1,2 <br/> 5,5</coordinates></LineString>",
  )
  with_tool(() => {
    shapes = "<MultiGeometry>{point("1,2")}{unread}</MultiGeometry>"
    write_file("map.kml", kml(placemark("a", "restricted", shapes)))
    problem = `"a" has coordinates that aren't in a proper point, line or polygon; redraw it`
    expect_refusal(share, problem)
  })
}

test "a folder's sharing field that isn't read as its level refuses the map" with scenarios {
  (name, field) = each(
    (
      "Sharing level",
      `<ExtendedData><Data name="Sharing level"><value>withheld</value></Data></ExtendedData>`,
    ),
    ("sharing", `<Data name="sharing"><value>withheld</value></Data>`),
  )
  with_tool(() => {
    graves = folder("Graves", "", field + placemark("Marker", "public", point("-120.3,46.37")))
    write_file("map.kml", kml("<Document><name>Map</name>{graves}</Document>"))
    problem = "\"Map / Graves\" has a field \"{name}\" that isn't read as its level; "
      + "a level must be named \"sharing\" and be a value in ExtendedData"
    expect_refusal(share, problem)
  })
}

test "a GIS export's columns, and a place's other fields, don't refuse it" with scenarios {
  map = """
    <Document><name>Map</name>
    <Schema name="sites" id="sites">
      <SimpleField name="sharing" type="string"/><SimpleField name="sharing_notes" type="string"/>
    </Schema>
    <Folder><name>Visitors</name><Placemark><name>Museum</name>
      <ExtendedData><SchemaData schemaUrl="#sites">
        <SimpleData name="sharing">public</SimpleData>
        <SimpleData name="sharing_notes">agreed in May</SimpleData>
      </SchemaData></ExtendedData>
      {point("-120.3,46.37")}
    </Placemark></Folder></Document>
    """
  with_tool(() => {
    write_file("map.kml", kml(map))
    expect run_command(share) == CommandResult {
      stdout: "Places: 1 public, 0 restricted, 0 withheld. Nothing to review.\n",
    }
  })
}

test "text that gives a piece of a protected name is left out" with scenarios {
  places = [
    site("Eagle Rock (45KI123)", "restricted"),
    public_place("Overlook", "Near Eagle Rock"),
    public_place("Kiosk", "See 45-KI-123"),
    public_place("Bench", "An eagle nests here"),
  ]
  with_tool(() => {
    expect_review(places, "3 public, 1 restricted, 0 withheld. 2 items to review.")
    expect copied_descriptions() == ["", "", "An eagle nests here"]
    expect contents("review.txt").count("has the name of Eagle Rock (45KI123)\n") == 2
  })
}

test "a short piece of a name isn't searched for, and a description isn't cut" with scenarios {
  places = [
    site("45KI124 - Heron Spring, north", "withheld", description("Fishing camp, visited yearly")),
    public_place("Overlook", "Looks to heron spring"),
    public_place("Kiosk", "Park on the north side"),
    public_place("Museum", "Has a model of a fishing camp"),
  ]
  with_tool(() => {
    expect_review(places, "3 public, 0 restricted, 1 withheld. 1 item to review.")
    expect copied_descriptions() == ["", "Park on the north side", "Has a model of a fishing camp"]
  })
}

test "coordinates in minutes and seconds are reported, and stay in the copy" with scenarios {
  told: List<Text> = [
    `46°15'10.80"N 120°30'39.60"W`,
    "N 46° 15.180' W 120° 30.660'",
    "46°15′10\u{2033}N, 120°30′39\u{2033}W",
    `46°15'13"N 120°30'39"W`,
  ]
  places = [site("Eagle Rock", "restricted")]
    + List.filled_by(told.size, at => public_place("Stop {at}", told[at]))
  with_tool(() => {
    expect_review(places, "4 public, 1 restricted, 0 withheld. 3 items to review.")
    expect copied_descriptions() == told
    expect not contents("review.txt").contains("Stop 3")
  })
}

test "a shape is at a protected location up to 0.0003 degrees away" with scenarios {
  places = [
    site("Eagle Rock", "restricted"),
    placemark("Sign", "public", point("-120.5113,46.2533")),
    placemark("Gate", "public", point("-120.511,46.2534")),
  ]
  with_tool(() => {
    expect_review(places, "2 public, 1 restricted, 0 withheld. 1 item to review.")
    expect contents("review.txt").ends_with("The shape of Sign gives the location of Eagle Rock\n")
  })
}

test "a protected place's second name is searched for" with scenarios {
  places = [
    site("Site 4", "restricted", "<name>Eagle Rock</name>"),
    public_place("Overlook", "Near Eagle Rock"),
    public_place("Kiosk", "Eagle Rock is at 46.2530, -120.5110"),
  ]
  with_tool(() => {
    expect_review(places, "2 public, 1 restricted, 0 withheld. 3 items to review.")
    expect copied_descriptions() == ["", ""]
    expect contents("review.txt").count("has the name of Site 4\n") == 2
  })
}

test "a new sheet has a row for each path" with scenarios {
  with_tool(() => {
    write_file("map.kml", drawn_map())
    expect run_command(new_sheet) == CommandResult { stdout: "Rows: 7.\n" }
    expect scenarios.read_file_bytes("sheet.csv") is some([0xef, 0xbb, 0xbf, ..])
    expect contents("sheet.csv").lines() == [
      "place,sharing,other names,kind",
      "Map,,,folder",
      "Map / Visitors,,,folder",
      "Map / Visitors / Overlook,,,place",
      `"Map / Visitors / Museum, main hall",,,place`,
      "Map / Sites,,,folder",
      "Map / Sites / Site 4,,,place",
      "Map / Sites / Untitled Placemark,,,several",
    ]
  })
}

test "a new sheet never replaces a file" with scenarios {
  with_tool(() => {
    map = each(office_map(), "<gpx/>")
    write_file("map.kml", map)
    write_file("sheet.csv", "a week's work")
    name = each("sheet.csv", "map.kml")
    expect run_command("map.kml --new-sheet {name}")
      == CommandResult { exit_code: 2, stderr: "heritage-map: \"{name}\": it already exists\n" }
    expect contents("sheet.csv") == "a week's work" and contents("map.kml") == map
  })
}

test "a map that's refused gets no new sheet" with scenarios {
  with_tool(() => {
    write_file("map.kml", "<gpx/>")
    expect_refusal(new_sheet, "this isn't a KML map")
  })
}

test "a run makes either a new sheet, or a copy and its review" with scenarios {
  mixed = "--new-sheet can't be used with --copy, --review or --sheet"
  (arguments, problem) = each(
    ("{new_sheet} --copy copy.kml", mixed),
    ("{new_sheet} --review review.txt", mixed),
    ("{new_sheet} --sheet other.csv", mixed),
    ("{share} --sheet a.csv --sheet b.csv", "--sheet was given twice"),
    ("{share} --new-sheet sheet.csv", mixed),
    ("map.kml", "--copy is needed"),
    ("map.kml --review review.txt", "--copy is needed"),
    ("map.kml --copy copy.kml", "--review is needed"),
  )
  with_tool(() => { expect_wrong_option(arguments, problem) })
}

test "whatever fails, a new sheet is whole or absent" with scenarios {
  with_tool(() => check_all_or_nothing(new_sheet))
}

test "an untouched new sheet changes nothing" with scenarios {
  with_tool(() => {
    write_file("map.kml", drawn_map())
    stdout = "Places: 0 public, 0 restricted, 5 withheld. 5 items to review.\n"
    expect run_command(share) == CommandResult { exit_code: 3, stdout }
    without_sheet = (contents("copy.kml"), contents("review.txt"))

    expect run_command(new_sheet).exit_code == 0
    expect run_command(share_with_sheet) == CommandResult { exit_code: 3, stdout }
    expect (contents("copy.kml"), contents("review.txt")) == without_sheet
  })
}

test "a sheet sets levels, and its other names are searched for" with scenarios {
  rows: List<Text> = [
    "\u{feff}Sharing,notes,Other Names,Place",
    "public,,,Map / Visitors / Overlook",
    ` Public ,checked in May,,"Map / Visitors / Museum, main hall"`,
    "restricted,,45KI123; Eagle Rock (north face),Map / Sites / Site 4",
    "restricted,,,Map / Sites / Untitled Placemark",
  ]
  with_tool(() => {
    write_file("map.kml", drawn_map())
    write_file("sheet.csv", rows.join("\r\n") + "\r\n")
    stdout = "Places: 2 public, 3 restricted, 0 withheld. 1 item to review.\n"
    expect run_command(share_with_sheet) == CommandResult { exit_code: 3, stdout }
    expect copied_descriptions() == ["", "Open weekdays"]
    expect not contents("copy.kml").contains("Eagle Rock")
    expect contents("review.txt").ends_with("has the name of Map / Sites / Site 4\n")
  })
}

test "a sheet's levels count along with the map's" with scenarios {
  body = placemark("Museum", "", description("Also called the Longhouse") + point("-120.43,46.23"))
    + placemark("Heron Spring", "restricted", point("-120.511,46.253"))
    + placemark("Ford", "", point("-120.551,46.283"))
    + folder("Graves", "", placemark("Marker", "public", point("-120.611,46.353")))
    + folder("Camps", "", placemark("Elk Camp", "", point("-120.711,46.453")))
  rows = """
    Map / Museum,public,Longhouse
    Map / Heron Spring,public
    Map / Ford,restricted,
    Map / Ford,public,
    Map / Graves,withheld,
    Map / Camps,restricted,
    Map / Deleted place,,
    """
  with_tool(() => {
    write_file("map.kml", document(body))
    write_file("sheet.csv", "{heading}{rows}\n")
    stdout = "Places: 1 public, 2 restricted, 2 withheld. 1 item to review.\n"
    expect run_command(share_with_sheet) == CommandResult { exit_code: 3, stdout }
    expect copied_descriptions() == ["Also called the Longhouse"]
    expect contents("review.txt").ends_with("\n- Map / Camps / Elk Camp\n")
  })
}

test "a withheld folder that's been renamed stops the run" with scenarios {
  with_tool(
    () => expect_sheet_refusal(
      document(folder("Burials", "", placemark("Marker", "", point("-120.611,46.353")))),
      "{heading}Map / Burials / Marker,public,\n\nMap / Graves,withheld,\n",
      `row 4 of the sheet, "Map / Graves", matches no place or folder; `
        + "correct its path, or delete it if that's gone from the map",
    )
  )
}

test "each other kind of bad row says where it is and what to mend" with scenarios {
  (path, rest, problem) = each(
    (
      "Map / Sites / Untitled Placemark",
      "public,",
      "is public, but matches more than one place; give each its own name in the map",
    ),
    ("Map / Sites", "secret", `has the sharing level "secret"; use public, restricted or withheld`),
    (
      "Map / Visitors / Museum",
      " main hall,public,",
      "has more cells than the heading; remove them, or put quotes around any cell that has a comma",
    ),
  )
  with_tool(
    () => expect_sheet_refusal(
      drawn_map(),
      "{heading}Map / Visitors / Overlook,public,\n{path},{rest}\n",
      "row 3 of the sheet, \"{path}\", {problem}",
    )
  )
}

test "a sheet that can't be read as one says how to save it" with scenarios {
  (source, problem) = each(
    (concat([heading, [0xe9]]), `the sheet isn't UTF-8; save it as "CSV UTF-8"`),
    (concat([heading, "\"Map"]), `the sheet isn't CSV, at line 2; save it as "CSV UTF-8"`),
    (
      concat(["place,sharing"]),
      `the sheet's first row must have the column "other names" just once; `
        + "head it place,sharing,other names",
    ),
  )
  with_tool(() => expect_sheet_refusal(drawn_map(), source, problem))
}

test "a line that the sheet restricts can't cross the 180th meridian" with scenarios {
  across = "<LineString><coordinates>179.9,51.5 -179.9,51.6</coordinates></LineString>"
  with_tool(
    () => expect_sheet_refusal(
      document(placemark("Canoe route", "", across)),
      "{heading}Map / Canoe route,restricted,\n",
      `"Map / Canoe route" crosses the 180th meridian; split it in two there`,
    )
  )
}

test "the sheet is never overwritten, and nothing is written without it" with scenarios {
  with_tool(() => {
    write_file("sheet.csv", heading)
    arguments = each(
      "--copy ./sheet.csv --review review.txt --sheet sheet.csv",
      "--copy copy.kml --review ./sheet.csv --sheet sheet.csv",
      "--copy copy.kml --review review.txt --sheet missing.csv",
      "--copy copy.kml --review review.txt --sheet copy.kml",
    )
    expect run_command("map.kml {arguments}").exit_code == 2
    expect contents("sheet.csv") == heading
    expect read_file("copy.kml") is none and read_file("review.txt") is none
  })
}

// The trail is 56 m south of a grid line, and the overlook is just north of that line.
fn trail_map() -> Text {
  trail = "<LineString><coordinates>-100.515,40.2595 -100.505,40.2595</coordinates></LineString>"
  document(
    placemark("Elk Trail", "restricted", trail)
      + placemark("Overlook", "public", description("Open all year") + point("-100.51,40.2602"))
  )
}

const trail_summary = "Places: 1 public, 1 restricted, 0 withheld. Nothing to review.\n"

test "a margin takes an area over a grid line, and a public place in it is copied" with scenarios {
  with_tool(() => {
    write_file("map.kml", trail_map())
    expect run_command("{share} --margin 100") == CommandResult { stdout: trail_summary }
    expect copied_areas()
      == ["-100.54,40.22 -100.48,40.22 -100.48,40.28 -100.54,40.28 -100.54,40.22"]
    expect copied_descriptions() == ["Open all year"]
    expect contents("review.txt").ends_with("\n{trail_summary}Margin: 100 m.\n")
  })
}

test "a place that a sheet's folder restricts has a margin across the 180th meridian"
    with scenarios {
  village = polygon("179.99,51.95 179.9995,51.95 179.9995,51.958 179.99,51.958 179.99,51.95")
  body = folder("Sites", "", placemark("Otter Village", "", village))
    + placemark("Landing", "", description("West of Otter Village") + point("179.7,51.91"))
  rows = "Map / Sites,restricted,\nMap / Sites / Otter Village,public,\nMap / Landing,public,\n"
  with_tool(() => {
    write_file("map.kml", document(body))
    write_file("sheet.csv", "{heading}{rows}")
    stdout = "Places: 1 public, 1 restricted, 0 withheld. 1 item to review.\n"
    expect run_command("{share_with_sheet} --margin 100") == CommandResult { exit_code: 3, stdout }
    expect copied_areas() == [
      "-180,51.92 -179.98,51.92 -179.98,51.98 -180,51.98 -180,51.92",
      "179.96,51.92 180,51.92 180,51.98 179.96,51.98 179.96,51.92",
    ]
  })
}

test "withheld and public places get no margin" with scenarios {
  ground = polygon("-100.515,40.25 -100.505,40.25 -100.505,40.2595 -100.515,40.25")
  body = placemark("Burial ground", "withheld", ground)
    + placemark("Museum", "public", point("-100.43,40.23"))
  with_tool(() => {
    write_file("map.kml", document(body))
    stdout = "Places: 1 public, 0 restricted, 1 withheld. Nothing to review.\n"
    expect run_command("{share} --margin 3000") == CommandResult { stdout }
    expect copied_areas().is_empty()
  })
}

test "a margin of 0 changes nothing" with scenarios {
  with_tool(() => {
    write_file("map.kml", trail_map())
    expect run_command(share) == CommandResult { stdout: trail_summary }
    without_margin = (contents("copy.kml"), contents("review.txt"))

    expect run_command("{share} --margin 0") == CommandResult { stdout: trail_summary }
    expect (contents("copy.kml"), contents("review.txt")) == without_margin
    expect copied_areas() == ["-100.52,40.24 -100.5,40.24 -100.5,40.26 -100.52,40.26 -100.52,40.24"]
  })
}

test "a margin that's wrong, repeated or for a new sheet writes nothing" with scenarios {
  out_of_range = "--margin: has to be a whole number from 0 to 3000"
  (arguments, problem) = each(
    ("{share} --margin 3001", out_of_range),
    ("{share} --margin -1", out_of_range),
    ("{share} --margin 100m", "--margin has to be an integer"),
    ("{share} --margin 99.5", "--margin has to be an integer"),
    ("{share} --margin 500 --margin 100", "--margin was given twice"),
    ("{share} --margin=0 --margin 0", "--margin was given twice"),
    ("{share_with_sheet} --margin 5 --margin 5", "--margin was given twice"),
    ("{new_sheet} --margin 100", "--new-sheet can't be used with --margin"),
    ("{new_sheet} --margin 0", "--new-sheet can't be used with --margin"),
  )
  with_tool(() => {
    write_file("map.kml", trail_map())
    expect_wrong_option(arguments, problem)
  })
}

test "with a margin, the last of two copies is still the one that's written" with scenarios {
  with_tool(() => {
    expect run_command("--copy first.kml {share} --margin {each(0, 100)}").exit_code == 0
    expect read_file("first.kml") is none and read_file("copy.kml") is not none
  })
}

test "a site number is left out whether ours or theirs is padded with zeros" with scenarios {
  places = [
    site("45KI123", "restricted"),
    site("Heron Spring (45-KI-00124)", "withheld"),
    public_place("Overlook", "See 45KI00123"),
    public_place("Kiosk", "Form for 45KI124"),
    public_place("Museum", "Unlike 45KI1230 or 45KI1023"),
  ]
  with_tool(() => {
    expect_review(places, "3 public, 1 restricted, 1 withheld. 2 items to review.")
    expect copied_descriptions() == ["", "", "Unlike 45KI1230 or 45KI1023"]
  })
}

test "zeros still match as they're written, and count toward a piece's six" with scenarios {
  places = [
    site("Camp 1005", "withheld"),
    site("Cairn (KI0007)", "withheld"),
    public_place("Overlook", "Near Camp 1,005"),
    public_place("Kiosk", "Near Camp 105"),
    public_place("Museum", "Tag KI7"),
  ]
  with_tool(() => {
    expect_review(places, "3 public, 0 restricted, 2 withheld. 2 items to review.")
    expect copied_descriptions() == ["", "Near Camp 105", ""]
  })
}

test "other names on separate lines are each searched for" with scenarios {
  body = site("Site 4", "restricted")
    + public_place("Overlook", "Near Eagle Rock")
    + public_place("Kiosk", "Road to Tsama")
    + public_place("Museum", "A rock garden")
  cell = "45KI123\nEagle Rock; Tsama\r\n\r\nBig Rock"
  with_tool(() => {
    write_file("map.kml", document(body))
    write_file("sheet.csv", "{heading}Map / Site 4,,\"{cell}\"\r\n")
    stdout = "Places: 3 public, 1 restricted, 0 withheld. 2 items to review.\n"
    expect run_command(share_with_sheet) == CommandResult { exit_code: 3, stdout }
    expect copied_descriptions() == ["", "", "A rock garden"]
    expect contents("review.txt").count("has the name of Map / Site 4\n") == 2
  })
}

test "a name in a pasted link is left out, and a real link keeps its words" with scenarios {
  places = [
    site("Eagle Rock", "withheld"),
    public_place("Overlook", "Report: &lt;https://example.org/Eagle%20Rock.pdf&gt;"),
    public_place(
      "Kiosk",
      "https://scan.example/?url=https%3A%2F%2Fexample.org%2FEagle%2520Rock.pdf",
    ),
    public_place("Museum", `<a href="Eagle%20Rock.pdf">Our report</a>, 100% free`),
    public_place(`<![CDATA[<a href="Eagle%20Rock.pdf">Library</a>]]>`, ""),
  ]
  with_tool(() => {
    expect_review(places, "4 public, 0 restricted, 1 withheld. 3 items to review.")
    expect copied_descriptions() == ["", "", "Our report, 100% free", ""]
    expect not contents("copy.kml").contains("Eagle")
  })
}

test "coordinates in a pasted link are reported" with scenarios {
  rest = "%C2%B015'13.6%22N+100%C2%B030'40.4%22W&gt;"
  places = [
    placemark("Eagle Rock", "withheld", point("-100.511234,40.253789")),
    public_place("Overlook", "&lt;https://maps.example/place/40{rest}"),
    public_place("Kiosk", "&lt;https://maps.example/place/41{rest}"),
  ]
  with_tool(() => {
    expect_review(places, "2 public, 0 restricted, 1 withheld. 1 item to review.")
    expect contents("review.txt").ends_with("of Overlook gives the location of Eagle Rock\n")
  })
}

test "hidden words aren't copied, even after a tag that's out of order" with scenarios {
  hidden = [
    `<span style="visibility:collapse">Eagle Rock</span>`,
    `<div hidden="until-found">Eagle Rock</div>`,
    `<span style="display:none"><p>Note</span> Eagle Rock</p>`,
    `<div style="display:none"><table><tr><td>Note</div></td><td>Eagle Rock</td></tr></table></div>`,
  ]
  places = hidden.map(html => public_place("Overlook", "Open daily{html}")).join("")
  with_tool(() => {
    write_file("map.kml", document(site(each("Eagle Rock", "Site 4"), "withheld") + places))
    stdout = "Places: 4 public, 0 restricted, 1 withheld. Nothing to review.\n"
    expect run_command(share) == CommandResult { stdout }
    expect copied_descriptions() == List<Text>.filled(4, "Open daily")
  })
}

test "words after a hidden element are searched, unless a tag in it is left open" with scenarios {
  places = [
    site("Eagle Rock", "withheld"),
    public_place("Overlook", "Open daily<div hidden><p>Note<br>More</p></div>Near Eagle Rock"),
    public_place("Kiosk", "Open daily<div hidden><p>Note</div>Near Eagle Rock"),
  ]
  with_tool(() => {
    expect_review(places, "2 public, 0 restricted, 1 withheld. 1 item to review.")
    expect copied_descriptions() == ["", "Open daily"]
  })
}

test "the review points once to a path that places share, for any of its rows" with scenarios {
  body = [1, 11, 21].map(at => placemark("Site", "", point("-100.5{at},40.253"))).join("")
    + public_place("Overlook", "See 45KI2")
    + public_place("Kiosk", "See 45KI3")
  rows = [0, 1, 2].map(at => "Map / Site,restricted,45KI{at}\n").join("")
  with_tool(() => {
    write_file("map.kml", document(body))
    write_file("sheet.csv", heading + rows)
    stdout = "Places: 2 public, 3 restricted, 0 withheld. 1 item to review.\n"
    expect run_command(share_with_sheet) == CommandResult { exit_code: 3, stdout }
    expect copied_descriptions() == ["", "See 45KI3"]
    expect contents("review.txt").ends_with("> See 45KI2\n    has the name of Map / Site\n")
  })
}
