// These tests run the real main on a simulated machine.
import server/scenarios { CommandResult, read_file, run_command, write_file }
import ./samples { folder, kml, placemark, point }

fn office_map() -> Text {
  kml(
    placemark("Museum", "public", point("-120.3,46.37"))
      + placemark("Eagle Rock", "restricted", point("-120.511,46.253"))
  )
}

fn with_tool(scene: fn()) {
  scenarios.run(main, autostart: false, files: [("map.kml", office_map())], scene)
}

fn contents(path: Str) -> Text { read_file(path) else panic("{path} wasn't written") }

const share = "map.kml --copy copy.kml"

test "the copy has the public place and an area" with scenarios {
  with_tool(() => {
    expect run_command(share).exit_code == 0
    shared = contents("copy.kml")
    expect shared.contains("Museum") and shared.contains("Consultation area 1")
    expect not shared.contains("Eagle") and not shared.contains("46.253")
  })
}

test "a map that's refused leaves the last copy as it was" with scenarios {
  with_tool(() => {
    write_file("copy.kml", "last year's")
    write_file("map.kml", kml(folder("Sites", "secret", "")))
    problem = `"Sites" has the sharing level "secret"; use public, restricted or withheld`
    expect run_command(share)
      == CommandResult { exit_code: 1, stderr: "heritage-map: nothing was written: {problem}\n" }
    expect contents("copy.kml") == "last year's"
  })
}

test "the office's map is never overwritten" with scenarios {
  with_tool(() => {
    expect run_command("map.kml --copy ./map.kml").exit_code == 2
    expect contents("map.kml") == office_map()
  })
}

test "a missing map is reported" with scenarios {
  with_tool(() => {
    expect run_command("x --copy copy.kml")
      == CommandResult { exit_code: 2, stderr: "heritage-map: \"x\": no such file or folder\n" }
  })
}
