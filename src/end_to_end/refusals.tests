// Maps and sheets that are refused, and what staff are told to mend.
import server/scenarios { CommandResult, run_command, write_file }
import ../main { with_tool }
import ../samples { document, drawn_map, folder, kml, placemark, point }
import ./command { contents, expect_refusal, heading, new_sheet, share, share_with_sheet }

fn expect_sheet_refusal(map: Str, sheet_csv: [u8], problem: Str) {
  write_file("map.kml", map)
  write_file("sheet.csv", sheet_csv)
  expect_refusal(share_with_sheet, problem)
}

test "each kind of refusal says what to mend, and writes nothing" with scenarios {
  across = "<LineString><coordinates>179.9,52 -179.9,52</coordinates></LineString>"
  (map, problem) = each(
    ("PK", "this is a KMZ or another zip file; save the map as KML"),
    ("<kml>", "the XML can't be read: no element found: line 1, column 5"),
    ("<gpx/>", "this isn't a KML map"),
    (
      document(folder("Graves", "witheld", placemark("Marker", "public", point("1,2")))),
      `"Map / Graves" has the sharing level "witheld"; use public, restricted or withheld`,
    ),
    (
      kml(placemark("a", "", point("1"))),
      `"a" has coordinates that aren't a longitude and a latitude`,
    ),
    (
      kml(placemark("a", "restricted", across)),
      `"a" crosses the 180th meridian; split it in two there`,
    ),
  )
  with_tool(() => {
    write_file("map.kml", map)
    expect_refusal(share, problem)
  })
}

test "a map that's refused leaves the last copy as it was" with scenarios {
  with_tool(() => {
    write_file("copy.kml", "last year's")
    write_file("map.kml", kml(folder("Sites", "secret", "")))
    problem = `"Sites" has the sharing level "secret"; use public, restricted or withheld`
    expect_refusal(share, problem)
    expect contents("copy.kml") == "last year's"
  })
}

test "a map that's refused gets no new sheet" with scenarios {
  with_tool(() => {
    write_file("map.kml", "<gpx/>")
    expect_refusal(new_sheet, "this isn't a KML map")
  })
}

test "a restricted place isn't shared with part of its shape missing" with scenarios {
  ring = "<LinearRing><coordinates>5,5 5.1,5 5,5.1</coordinates></LinearRing>"
  unread = each(
    "<MultiPolygon><Polygon><outerBoundaryIs>{ring}</outerBoundaryIs></Polygon></MultiPolygon>",
    "<Polygon>{ring}</Polygon>",
    "<Polygon><innerBoundaryIs>{ring}</innerBoundaryIs></Polygon>",
    "<LineString><coordinates>1,2</coordinates><coordinates>5,5 6,6</coordinates></LineString>",
    "<LineString><coordinates>1,2 <br/> 5,5</coordinates></LineString>",
  )
  with_tool(() => {
    shapes = "<MultiGeometry>{point("1,2")}{unread}</MultiGeometry>"
    write_file("map.kml", kml(placemark("a", "restricted", shapes)))
    problem = `"a" has coordinates that aren't in a proper point, line or polygon; redraw it`
    expect_refusal(share, problem)
  })
}

test "a folder's sharing field that isn't read as its level refuses the map" with scenarios {
  (name, field) = each(
    (
      "Sharing level",
      `<ExtendedData><Data name="Sharing level"><value>withheld</value></Data></ExtendedData>`,
    ),
    ("sharing", `<Data name="sharing"><value>withheld</value></Data>`),
  )
  with_tool(() => {
    graves = folder("Graves", "", field + placemark("Marker", "public", point("-120.3,46.37")))
    write_file("map.kml", kml("<Document><name>Map</name>{graves}</Document>"))
    problem = "\"Map / Graves\" has a field \"{name}\" that isn't read as its level; "
      + "a level must be named \"sharing\" and be a value in ExtendedData"
    expect_refusal(share, problem)
  })
}

test "a GIS export's columns, and a place's other fields, don't refuse it" with scenarios {
  map = """
    <Document><name>Map</name>
    <Schema name="sites" id="sites">
      <SimpleField name="sharing" type="string"/><SimpleField name="sharing_notes" type="string"/>
    </Schema>
    <Folder><name>Visitors</name><Placemark><name>Museum</name>
      <ExtendedData><SchemaData schemaUrl="#sites">
        <SimpleData name="sharing">public</SimpleData>
        <SimpleData name="sharing_notes">agreed in May</SimpleData>
      </SchemaData></ExtendedData>
      {point("-120.3,46.37")}
    </Placemark></Folder></Document>
    """
  with_tool(() => {
    write_file("map.kml", kml(map))
    expect run_command(share) == CommandResult {
      stdout: "Places: 1 public, 0 restricted, 0 withheld. Nothing to review.\n",
    }
  })
}

test "a line that the sheet restricts can't cross the 180th meridian" with scenarios {
  across = "<LineString><coordinates>179.9,51.5 -179.9,51.6</coordinates></LineString>"
  with_tool(
    () => expect_sheet_refusal(
      document(placemark("Canoe route", "", across)),
      "{heading}Map / Canoe route,restricted,\n",
      `"Map / Canoe route" crosses the 180th meridian; split it in two there`,
    )
  )
}

test "a withheld folder that's been renamed stops the run" with scenarios {
  with_tool(
    () => expect_sheet_refusal(
      document(folder("Burials", "", placemark("Marker", "", point("-120.611,46.353")))),
      "{heading}Map / Burials / Marker,public,\n\nMap / Graves,withheld,\n",
      `row 4 of the sheet, "Map / Graves", matches no place or folder; `
        + "correct its path, or delete it if that's gone from the map",
    )
  )
}

test "each other kind of bad row says where it is and what to mend" with scenarios {
  (path, rest, problem) = each(
    (
      "Map / Sites / Untitled Placemark",
      "public,",
      "is public, but matches more than one place; give each its own name in the map",
    ),
    ("Map / Sites", "secret", `has the sharing level "secret"; use public, restricted or withheld`),
    (
      "Map / Visitors / Museum",
      " main hall,public,",
      "has more cells than the heading; remove them, or put quotes around any cell that has a comma",
    ),
  )
  with_tool(
    () => expect_sheet_refusal(
      drawn_map(),
      "{heading}Map / Visitors / Overlook,public,\n{path},{rest}\n",
      "row 3 of the sheet, \"{path}\", {problem}",
    )
  )
}

test "a sheet that can't be read as one says how to save it" with scenarios {
  (source, problem) = each(
    (concat([heading, [0xe9]]), `the sheet isn't UTF-8; save it as "CSV UTF-8"`),
    (concat([heading, "\"Map"]), `the sheet isn't CSV, at line 2; save it as "CSV UTF-8"`),
    (
      concat(["place,sharing"]),
      `the sheet's first row must have the column "other names" just once; `
        + "head it place,sharing,other names",
    ),
  )
  with_tool(() => expect_sheet_refusal(drawn_map(), source, problem))
}
