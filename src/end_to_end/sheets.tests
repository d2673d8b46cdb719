// Starting a sheet, and making a copy with one.
import server/scenarios { CommandResult, run_command, write_file }
import ../main { with_tool }
import ../samples { description, document, drawn_map, folder, placemark, point, public_place, site }
import ./command { contents, copied_descriptions, heading, new_sheet, share, share_with_sheet }

test "a new sheet has a row for each path" with scenarios {
  with_tool(() => {
    write_file("map.kml", drawn_map())
    expect run_command(new_sheet) == CommandResult { stdout: "Rows: 7.\n" }
    expect scenarios.read_file_bytes("sheet.csv") is some([0xef, 0xbb, 0xbf, ..])
    expect contents("sheet.csv").lines() == [
      "place,sharing,other names,kind",
      "Map,,,folder",
      "Map / Visitors,,,folder",
      "Map / Visitors / Overlook,,,place",
      `"Map / Visitors / Museum, main hall",,,place`,
      "Map / Sites,,,folder",
      "Map / Sites / Site 4,,,place",
      "Map / Sites / Untitled Placemark,,,several",
    ]
  })
}

test "an untouched new sheet changes nothing" with scenarios {
  with_tool(() => {
    write_file("map.kml", drawn_map())
    stdout = "Places: 0 public, 0 restricted, 5 withheld. 5 items to review.\n"
    expect run_command(share) == CommandResult { exit_code: 3, stdout }
    without_sheet = (contents("copy.kml"), contents("review.txt"))

    expect run_command(new_sheet).exit_code == 0
    expect run_command(share_with_sheet) == CommandResult { exit_code: 3, stdout }
    expect (contents("copy.kml"), contents("review.txt")) == without_sheet
  })
}

test "a sheet sets levels, and its other names are searched for" with scenarios {
  rows: List<Text> = [
    "\u{feff}Sharing,notes,Other Names,Place",
    "public,,,Map / Visitors / Overlook",
    ` Public ,checked in May,,"Map / Visitors / Museum, main hall"`,
    "restricted,,45KI123; Eagle Rock (north face),Map / Sites / Site 4",
    "restricted,,,Map / Sites / Untitled Placemark",
  ]
  with_tool(() => {
    write_file("map.kml", drawn_map())
    write_file("sheet.csv", rows.join("\r\n") + "\r\n")
    stdout = "Places: 2 public, 3 restricted, 0 withheld. 1 item to review.\n"
    expect run_command(share_with_sheet) == CommandResult { exit_code: 3, stdout }
    expect copied_descriptions() == ["", "Open weekdays"]
    expect not contents("copy.kml").contains("Eagle Rock")
    expect contents("review.txt").ends_with("has the name of Map / Sites / Site 4\n")
  })
}

test "a sheet's levels count along with the map's" with scenarios {
  body = placemark("Museum", "", description("Also called the Longhouse") + point("-120.43,46.23"))
    + placemark("Heron Spring", "restricted", point("-120.511,46.253"))
    + placemark("Ford", "", point("-120.551,46.283"))
    + folder("Graves", "", placemark("Marker", "public", point("-120.611,46.353")))
    + folder("Camps", "", placemark("Elk Camp", "", point("-120.711,46.453")))
  rows = """
    Map / Museum,public,Longhouse
    Map / Heron Spring,public
    Map / Ford,restricted,
    Map / Ford,public,
    Map / Graves,withheld,
    Map / Camps,restricted,
    Map / Deleted place,,
    """
  with_tool(() => {
    write_file("map.kml", document(body))
    write_file("sheet.csv", "{heading}{rows}\n")
    stdout = "Places: 1 public, 2 restricted, 2 withheld. 1 item to review.\n"
    expect run_command(share_with_sheet) == CommandResult { exit_code: 3, stdout }
    expect copied_descriptions() == ["Also called the Longhouse"]
    expect contents("review.txt").ends_with("\n- Map / Camps / Elk Camp\n")
  })
}

test "other names on separate lines are each searched for" with scenarios {
  body = site("Site 4", "restricted")
    + public_place("Overlook", "Near Eagle Rock")
    + public_place("Kiosk", "Road to Tsama")
    + public_place("Museum", "A rock garden")
  cell = "45KI123\nEagle Rock; Tsama\r\n\r\nBig Rock"
  with_tool(() => {
    write_file("map.kml", document(body))
    write_file("sheet.csv", "{heading}Map / Site 4,,\"{cell}\"\r\n")
    stdout = "Places: 3 public, 1 restricted, 0 withheld. 2 items to review.\n"
    expect run_command(share_with_sheet) == CommandResult { exit_code: 3, stdout }
    expect copied_descriptions() == ["", "", "A rock garden"]
    expect contents("review.txt").count("has the name of Map / Site 4\n") == 2
  })
}

test "the review points once to a path that places share, for any of its rows" with scenarios {
  body = [1, 11, 21].map(at => placemark("Site", "", point("-100.5{at},40.253"))).join("")
    + public_place("Overlook", "See 45KI2")
    + public_place("Kiosk", "See 45KI3")
  rows = [0, 1, 2].map(at => "Map / Site,restricted,45KI{at}\n").join("")
  with_tool(() => {
    write_file("map.kml", document(body))
    write_file("sheet.csv", heading + rows)
    stdout = "Places: 2 public, 3 restricted, 0 withheld. 1 item to review.\n"
    expect run_command(share_with_sheet) == CommandResult { exit_code: 3, stdout }
    expect copied_descriptions() == ["", "See 45KI3"]
    expect contents("review.txt").ends_with("> See 45KI2\n    has the name of Map / Site\n")
  })
}

test "other names are secret if anything with their path is protected, and not otherwise"
    with scenarios {
  body = public_place("Spring", "")
    + site("Spring", "withheld")
    + public_place("Overlook", "Above Heron Pool")
    + placemark("Museum", "", description("The Longhouse") + point("-100.3,40.1"))
  with_tool(() => {
    write_file("map.kml", document(body))
    write_file("sheet.csv", "{heading}Map / Spring,,Heron Pool\nMap / Museum,public,Longhouse\n")
    stdout = "Places: 3 public, 0 restricted, 1 withheld. 2 items to review.\n"
    expect run_command(share_with_sheet) == CommandResult { exit_code: 3, stdout }
    expect not contents("copy.kml").contains("Spring")
    expect copied_descriptions() == ["", "", "The Longhouse"]
    expect contents("review.txt").count("has the name of Map / Spring\n") == 2
  })
}
