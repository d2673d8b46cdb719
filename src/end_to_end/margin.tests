// What --margin does to the areas and the review.
import server/scenarios { CommandResult, run_command, write_file }
import ../main { with_tool }
import ../samples { description, document, folder, placemark, point, polygon }
import ./command { contents, copied_areas, copied_descriptions, heading, share, share_with_sheet }

// The trail is 56 m south of a grid line, and the overlook is just north of that line.
fn trail_map() -> Text {
  trail = "<LineString><coordinates>-100.515,40.2595 -100.505,40.2595</coordinates></LineString>"
  document(
    placemark("Elk Trail", "restricted", trail)
      + placemark("Overlook", "public", description("Open all year") + point("-100.51,40.2602"))
  )
}

const trail_summary = "Places: 1 public, 1 restricted, 0 withheld. Nothing to review.\n"

test "a margin takes an area over a grid line, and a public place in it is copied" with scenarios {
  with_tool(() => {
    write_file("map.kml", trail_map())
    expect run_command("{share} --margin 100") == CommandResult { stdout: trail_summary }
    expect copied_areas()
      == ["-100.54,40.22 -100.48,40.22 -100.48,40.28 -100.54,40.28 -100.54,40.22"]
    expect copied_descriptions() == ["Open all year"]
    expect contents("review.txt").ends_with("\n{trail_summary}Margin: 100 m.\n")
  })
}

test "a place that a sheet's folder restricts has a margin across the 180th meridian"
    with scenarios {
  village = polygon("179.99,51.95 179.9995,51.95 179.9995,51.958 179.99,51.958 179.99,51.95")
  body = folder("Sites", "", placemark("Otter Village", "", village))
    + placemark("Landing", "", description("West of Otter Village") + point("179.7,51.91"))
  rows = "Map / Sites,restricted,\nMap / Sites / Otter Village,public,\nMap / Landing,public,\n"
  with_tool(() => {
    write_file("map.kml", document(body))
    write_file("sheet.csv", "{heading}{rows}")
    stdout = "Places: 1 public, 1 restricted, 0 withheld. 1 item to review.\n"
    expect run_command("{share_with_sheet} --margin 100") == CommandResult { exit_code: 3, stdout }
    expect copied_areas() == [
      "-180,51.92 -179.98,51.92 -179.98,51.98 -180,51.98 -180,51.92",
      "179.96,51.92 180,51.92 180,51.98 179.96,51.98 179.96,51.92",
    ]
  })
}

test "withheld and public places get no margin" with scenarios {
  ground = polygon("-100.515,40.25 -100.505,40.25 -100.505,40.2595 -100.515,40.25")
  body = placemark("Burial ground", "withheld", ground)
    + placemark("Museum", "public", point("-100.43,40.23"))
  with_tool(() => {
    write_file("map.kml", document(body))
    stdout = "Places: 1 public, 0 restricted, 1 withheld. Nothing to review.\n"
    expect run_command("{share} --margin 3000") == CommandResult { stdout }
    expect copied_areas().is_empty()
  })
}

test "a margin of 0 changes nothing" with scenarios {
  with_tool(() => {
    write_file("map.kml", trail_map())
    expect run_command(share) == CommandResult { stdout: trail_summary }
    without_margin = (contents("copy.kml"), contents("review.txt"))

    expect run_command("{share} --margin 0") == CommandResult { stdout: trail_summary }
    expect (contents("copy.kml"), contents("review.txt")) == without_margin
    expect copied_areas() == ["-100.52,40.24 -100.5,40.24 -100.5,40.26 -100.52,40.26 -100.52,40.24"]
  })
}
