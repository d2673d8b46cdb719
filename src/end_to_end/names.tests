// Public text that gives a protected name or description.
import server/scenarios { CommandResult, run_command, write_file }
import ../kml_reader
import ../main { with_tool }
import ../samples { description, folder, kml, placemark, point, public_place, site }
import ../sharing { Level }
import ./command { contents, copied_descriptions, expect_review, share }

test "a withheld name goes to the review, and not to the copy or the screen" with scenarios {
  with_tool(() => {
    overlook = placemark("Overlook", "public", description("Faces Eagle Rock") + point("1,2"))
    write_file("map.kml", kml(overlook + placemark("Eagle Rock", "withheld", point("3,4"))))
    summary = "Places: 1 public, 0 restricted, 1 withheld. 1 item to review.\n"
    expect run_command(share) == CommandResult { exit_code: 3, stdout: summary }
    expect contents("review.txt").contains("Faces Eagle Rock")
    expect contents("copy.kml").contains("Overlook") and not contents("copy.kml").contains("Faces")
  })
}

test "a protected place's second name is searched for" with scenarios {
  places = [
    site("Site 4", "restricted", "<name>Eagle Rock</name>"),
    public_place("Overlook", "Near Eagle Rock"),
    public_place("Kiosk", "Eagle Rock is at 46.2530, -120.5110"),
  ]
  with_tool(() => {
    expect_review(places, "2 public, 1 restricted, 0 withheld. 3 items to review.")
    expect copied_descriptions() == ["", ""]
    expect contents("review.txt").count("has the name of Site 4\n") == 2
  })
}

test "text that gives a piece of a protected name is left out" with scenarios {
  places = [
    site("Eagle Rock (45KI123)", "restricted"),
    public_place("Overlook", "Near Eagle Rock"),
    public_place("Kiosk", "See 45-KI-123"),
    public_place("Bench", "An eagle nests here"),
  ]
  with_tool(() => {
    expect_review(places, "3 public, 1 restricted, 0 withheld. 2 items to review.")
    expect copied_descriptions() == ["", "", "An eagle nests here"]
    expect contents("review.txt").count("has the name of Eagle Rock (45KI123)\n") == 2
  })
}

test "a short piece of a name isn't searched for, and a description isn't cut" with scenarios {
  places = [
    site("45KI124 - Heron Spring, north", "withheld", description("Fishing camp, visited yearly")),
    public_place("Overlook", "Looks to heron spring"),
    public_place("Kiosk", "Park on the north side"),
    public_place("Museum", "Has a model of a fishing camp"),
  ]
  with_tool(() => {
    expect_review(places, "3 public, 0 restricted, 1 withheld. 1 item to review.")
    expect copied_descriptions() == ["", "Park on the north side", "Has a model of a fishing camp"]
  })
}

test "a site number is left out whether ours or theirs is padded with zeros" with scenarios {
  places = [
    site("45KI123", "restricted"),
    site("Heron Spring (45-KI-00124)", "withheld"),
    public_place("Overlook", "See 45KI00123"),
    public_place("Kiosk", "Form for 45KI124"),
    public_place("Museum", "Unlike 45KI1230 or 45KI1023"),
  ]
  with_tool(() => {
    expect_review(places, "3 public, 1 restricted, 1 withheld. 2 items to review.")
    expect copied_descriptions() == ["", "", "Unlike 45KI1230 or 45KI1023"]
  })
}

test "zeros also match as they're written, and count toward a piece's six" with scenarios {
  places = [
    site("Camp 1005", "withheld"),
    site("Cairn (KI0007)", "withheld"),
    public_place("Overlook", "Near Camp 1,005"),
    public_place("Kiosk", "Near Camp 105"),
    public_place("Museum", "Tag KI7"),
  ]
  with_tool(() => {
    expect_review(places, "3 public, 0 restricted, 2 withheld. 2 items to review.")
    expect copied_descriptions() == ["", "Near Camp 105", ""]
  })
}

test "of names that differ only in padding, the review gives the one that's written"
    with scenarios {
  places = [
    site("Site 01", "withheld"),
    site("Site 1", "withheld"),
    public_place("Overlook", "See Site 1"),
    public_place("Kiosk", "See Site 01"),
  ]
  with_tool(() => {
    expect_review(places, "2 public, 0 restricted, 2 withheld. 2 items to review.")
    expect contents("review.txt").ends_with("""
      - The description of Overlook
          > See Site 1
          has the name of Site 1
      - The description of Kiosk
          > See Site 01
          has the name of Site 01
          has the name of Site 1

      """)
  })
}

test "a name in a pasted link is left out, and a real link keeps its words" with scenarios {
  places = [
    site("Eagle Rock", "withheld"),
    public_place("Overlook", "Report: &lt;https://example.org/Eagle%20Rock.pdf&gt;"),
    public_place(
      "Kiosk",
      "https://scan.example/?url=https%3A%2F%2Fexample.org%2FEagle%2520Rock.pdf",
    ),
    public_place("Museum", `<a href="Eagle%20Rock.pdf">Our report</a>, 100% free`),
    public_place(`<![CDATA[<a href="Eagle%20Rock.pdf">Library</a>]]>`, ""),
  ]
  with_tool(() => {
    expect_review(places, "4 public, 0 restricted, 1 withheld. 3 items to review.")
    expect copied_descriptions() == ["", "", "Our report, 100% free", ""]
    expect not contents("copy.kml").contains("Eagle")
  })
}

// With so few words, names and descriptions often give each other.
type Word = ash | birch | cedar | dogwood
type Words = List<Word> where it.size <= 3
data Site { own: Level?, around: Level?, name: Words, description: Words }
type Sites = List<Site> where it.size <= 6

fn spelled(words: [Word]) -> Text { words.map(word => word.name).join(" ") }

fn Site.is_public(self) -> Bool { @own == :public and (@around else :public) == :public }

fn Site.kml(self, number: Int) -> Text {
  body = description(spelled(@description).upper_ascii()) + point("{number},0")
  place = placemark(spelled(@name), @own?.name else "", body)
  folder("{number}", @around?.name else "", place)
}

test "the copy and the review agree with a plain search of the map" (sites: Sites) with scenarios {
  protected = sites
    .filter(site => not site.is_public())
    .flat_map(site => [spelled(site.name), spelled(site.description)])
  secrets = Set.of(protected.filter(phrase => not phrase.is_empty())).keys()

  var expected = List<Text>(), mention_count = 0, secret_count = 0
  for site in sites.filter(site => site.is_public()) {
    for text in [spelled(site.name), spelled(site.description)] {
      given = secrets.count(phrase => " {text} ".contains(" {phrase} "))
      expected.push(if given == 0 { text } else { "" })
      mention_count += min(given, 1)
      secret_count += given
    }
  }

  with_tool(() => {
    write_file("map.kml", kml(List.filled_by(sites.size, at => sites[at].kml(at)).join("")))
    is_ready = mention_count == 0 and sites.all(site => site.own is not none)
    expect run_command(share).exit_code == if is_ready { 0 } else { 3 }

    copied =
      kml_reader.read(contents("copy.kml")).places.filter(place => place.shapes is [:point(_)])
    expect copied.flat_map(place => [place.label.name, place.label.description.lower_ascii()])
      == expected
    expect contents("review.txt").count("\n- The ") == mention_count
    expect contents("review.txt").count("\n    has the ") == secret_count
  })
}
