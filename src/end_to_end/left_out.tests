// Places that planners hear nothing of, though staff didn't withhold them.
import server/scenarios
import ../main { with_tool }
import ../samples { placemark, site }
import ./command { contents, expect_review }

test "each is listed under its reason, and one that staff withheld isn't" with scenarios {
  misplaced = site("Eagle Rock", "restricted") + site("Graves", "withheld")
  places = [site("New find", ""), placemark("Sketch", "restricted"), "<Update>{misplaced}</Update>"]
  with_tool(() => {
    expect_review(places, "0 public, 1 restricted, 3 withheld. 3 items to review.")
    listed = contents("review.txt")
      .lines()
      .filter(line => line.starts_with("- ") or line.starts_with("Places "))
    expect listed == [
      "Places with no sharing level",
      "- New find",
      "Places with no shape",
      "- Sketch",
      "Places that are inside something other than a folder",
      "- Eagle Rock",
    ]
  })
}
