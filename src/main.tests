// Runs the real main on a simulated machine. The tests in end_to_end/ do too, a topic to a file.
import server/scenarios { CommandResult, run_command }
import ./end_to_end/command { contents, share }
import ./samples { office_map }

pub fn with_tool(scene: fn()) {
  scenarios.run(main, autostart: false, files: [("map.kml", office_map())], scene)
}

test "the copy has the public place and an area" with scenarios {
  with_tool(() => {
    expect run_command(share) == CommandResult {
      stdout: "Places: 1 public, 1 restricted, 0 withheld. Nothing to review.\n",
    }

    expect contents("review.txt").starts_with("PRIVATE")
    shared = contents("copy.kml")
    expect shared.contains("Museum") and shared.contains("Consultation area 1")
    expect not shared.contains("Eagle") and not shared.contains("46.253")
  })
}
