// Words that a description's HTML hides.
import server/scenarios { CommandResult, run_command, write_file }
import ../main { with_tool }
import ../samples { description, document, public_place, site }
import ./command { copied_descriptions, expect_review, share }

test "hidden words aren't copied, even after a tag that's out of order" with scenarios {
  hidden = [
    `<span style="visibility:collapse">Eagle Rock</span>`,
    `<div hidden="until-found">Eagle Rock</div>`,
    `<span style="display:none"><p>Note</span> Eagle Rock</p>`,
    `<div style="display:none"><table><tr><td>Note</div></td><td>Eagle Rock</td></tr></table></div>`,
  ]
  places = hidden.map(html => public_place("Overlook", "Open daily{html}")).join("")
  with_tool(() => {
    write_file("map.kml", document(site(each("Eagle Rock", "Site 4"), "withheld") + places))
    stdout = "Places: 4 public, 0 restricted, 1 withheld. Nothing to review.\n"
    expect run_command(share) == CommandResult { stdout }
    expect copied_descriptions() == List<Text>.filled(4, "Open daily")
  })
}

test "words after a hidden element are searched, unless a tag in it is left open" with scenarios {
  places = [
    site("Eagle Rock", "withheld"),
    public_place("Overlook", "Open daily<div hidden><p>Note<br>More</p></div>Near Eagle Rock"),
    public_place("Kiosk", "Open daily<div hidden><p>Note</div>Near Eagle Rock"),
  ]
  with_tool(() => {
    expect_review(places, "2 public, 0 restricted, 1 withheld. 1 item to review.")
    expect copied_descriptions() == ["", "Open daily"]
  })
}

test "a protected description includes the words that any viewer shows" with scenarios {
  places = [
    site("Site 4", "withheld", description(`Old <span hidden="until-found">fasting</span> ground`)),
    site("Site 5", "withheld", description(`Cold <span style="display:none">north</span> well`)),
    public_place("Overlook", "By the old ground"),
    public_place("Kiosk", "By the old fasting ground"),
    public_place("Bench", "By the cold well"),
    public_place("Museum", `By the cold north well<script>show("Site 4")</script>`),
  ]
  with_tool(() => {
    expect_review(places, "4 public, 0 restricted, 2 withheld. 3 items to review.")
    expect copied_descriptions() == ["", "", "", "By the cold north well"]
  })
}
