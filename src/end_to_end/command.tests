// What the tests in this folder share: command lines, and ways to check what a run did.
import server/scenarios { CommandResult, read_file, run_command, write_file }
import ../kml_reader
import ../samples { kml }
import ../shapes

pub const share = "map.kml --copy copy.kml --review review.txt"
pub const share_with_sheet = "{share} --sheet sheet.csv"
pub const new_sheet = "map.kml --new-sheet sheet.csv"
pub const heading = "place,sharing,other names\n"

pub fn contents(path: Str) -> Text { read_file(path) else panic("{path} wasn't written") }

pub fn copied_descriptions() -> List<Text> {
  kml_reader.read(contents("copy.kml")).places
    .filter(place => place.shapes is [:point(_)])
    .map(place => place.label.description)
}

// Returns the coordinates of each area's outer ring.
pub fn copied_areas() -> List<Text> {
  kml_reader.read(contents("copy.kml")).places
    .filter_map(place => if place.shapes is [:polygon(area)] {
      shapes.format_coordinates(area.outer)
    } else {
      none
    })
}

pub fn expect_review(places: [Text], summary: Str) {
  write_file("map.kml", kml(places.join("")))
  expect run_command(share) == CommandResult { exit_code: 3, stdout: "Places: {summary}\n" }
}

fn output_files() -> List<List<u8>?> {
  ["copy.kml", "review.txt", "sheet.csv"].map(name => scenarios.read_file_bytes(name))
}

// The run ends with this code and message, and every output is as it was, or is still absent.
pub fn expect_stop(arguments: Str, exit_code: u8, message: Str) {
  before = output_files()
  expect run_command(arguments) == CommandResult { exit_code, stderr: "heritage-map: {message}\n" }
  expect output_files() == before
}

pub fn expect_refusal(arguments: Str, problem: Str) {
  expect_stop(arguments, 1, "nothing was written: {problem}")
}

pub fn expect_wrong_option(arguments: Str, problem: Str) {
  expect_stop(arguments, 2, "{problem} (see --help)")
}
