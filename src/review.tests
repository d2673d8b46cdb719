import ./disclosure
import ./kml_reader
import ./kml_writer
import ./samples { description, folder, kml, placemark, point }

fn review_of(body: Str) -> Review { Review.of(kml_reader.read(kml(body))) }

test "a map with nothing amiss has a short review" {
  review =
    review_of(placemark("Museum", "public", point("1,2")) + placemark("Eagle Rock", "withheld"))
  expect review.report() == """
    PRIVATE: this review names protected places. Don't send it with the copy.

    Places: 1 public, 0 restricted, 1 withheld. Nothing to review.

    """
}

test "the review says what was found, and where" {
  overlook =
    placemark("Overlook", "public", description("Open daily.<br>See eagle rock!") + point("1,2"))
  sites =
    placemark("Eagle Rock", "restricted", point("3,4")) + placemark("New find", "", point("5,6"))
  review = review_of(folder("Parks", "", overlook + sites) + placemark("Sketch", "restricted"))
  expect review.report() == """
    PRIVATE: this review names protected places. Don't send it with the copy.

    Places: 1 public, 2 restricted, 1 withheld. 3 items to review.

    Withheld names in public text
    =============================
    Each text was left out of the copy. Reword it, or check that its place should be public.

    - The description of Parks / Overlook
        > Open daily.
        > See eagle rock!
        has the name of Parks / Eagle Rock

    Places with no sharing level
    ============================
    These were withheld, so planners get no area for them. Give each a level of its own.

    - Parks / New find

    Places with no shape
    ====================
    These are public or restricted, but were left out. Only points, lines and polygons are shared.

    - Sketch

    """
}

test "one protected place may name another" {
  grave = placemark("Grave", "restricted", description("Below Eagle Rock") + point("1,2"))
  expect review_of(grave + placemark("Eagle Rock", "withheld")).finding_count() == 0
}

test "a public place that gives a protected location is pointed out" {
  rock = placemark("Eagle Rock", "restricted", point("-120.5112,46.2537"))
  pasted = placemark("Picnic spot", "public", point("-120.5112,46.2537"))
  told = placemark("Overlook", "public", description("Look to 46.2537 N 120.5112 W") + point("1,2"))
  expect review_of(rock + pasted + told).report().ends_with("""
    2 items to review.

    Protected locations in public places
    ====================================
    Unless marked, these were NOT removed from the copy. Check each one before you send it.

    - The shape of Picnic spot gives the location of Eagle Rock
    - The description of Overlook gives the location of Eagle Rock

    """)
}

test "so is one whose name gives it, with each part that does" {
  rock = placemark("Eagle Rock", "withheld", point("-120.5112,46.2537"))
  fix = placemark("46.2537, -120.5112", "public", point("-120.5112,46.2537"))
  expect review_of(rock + fix).report().ends_with("""
    - The shape of 46.2537, -120.5112 gives the location of Eagle Rock
    - The name of 46.2537, -120.5112 gives the location of Eagle Rock

    """)
}

test "so is a public park with a hole cut out for a protected place" {
  site = "<LinearRing><coordinates>1,1 2,1 1,2</coordinates></LinearRing>"
  outer = "<outerBoundaryIs><LinearRing><coordinates>0,0 9,0 0,9</coordinates></LinearRing></outerBoundaryIs>"
  park = placemark(
    "Park",
    "public",
    "<Polygon>{outer}<innerBoundaryIs>{site}</innerBoundaryIs></Polygon>",
  )
  expect review_of(park + placemark("Graves", "withheld", site)).giveaways
    == [Giveaway { path: "Park", part: :shape, protected_path: "Graves", is_left_out: false }]
}

test "a public name is searched too, and every secret in a text is listed" {
  trail = placemark(
    "Eagle Rock to Heron Spring",
    "public",
    description("Heron Spring is used at midsummer") + point("1,2"),
  )
  sites = placemark("Eagle Rock", "withheld")
    + placemark("Heron Spring", "withheld", description("Used at midsummer."))
  review = review_of(trail + sites)
  expect review.finding_count() == 2
  expect review.report().ends_with("""
    - The name of Eagle Rock to Heron Spring
        > Eagle Rock to Heron Spring
        has the name of Eagle Rock
        has the name of Heron Spring
    - The description of Eagle Rock to Heron Spring
        > Heron Spring is used at midsummer
        has the name of Heron Spring
        has the description of Heron Spring

    """)
}

test "a place that's left out for having no shape is listed, unless it's withheld anyway" {
  places = placemark("Brochure", "public")
    + placemark("Sketch", "restricted")
    + placemark("Note", "withheld")
  review = review_of(places)
  expect review.finding_count() == 2
  expect review.report().ends_with("shared.\n\n- Brochure\n- Sketch\n")
}

test "a restricted place that's withheld for being in a pasted map is listed" {
  pasted = kml(folder("Sites", "", placemark("Eagle Rock", "restricted", point("1,2"))))
  review = review_of("<Document><name>Office</name>{pasted}</Document>")
  expect review.finding_count() == 1
  expect review.report().ends_with("- Office / Sites / Eagle Rock\n")
}

type Wrapper = folder(Level?) | other(Tag) | placemark
type Wrappers = List<Wrapper> where it.size <= 20

table Tag   | text: Str {
  kml       | "kml"
  update    | "Update"
  lowercase | "folder"
  tour      | "Playlist"
}

fn Wrapper.around(self, body: Str) -> Text {
  match self {
    :folder(level) => folder("Sites", level?.name else "", body)
    :other(tag) => "<{tag.text}>{body}</{tag.text}>"
    :placemark => placemark("Museum", "public", point("3,4") + body)
  }
}

// The claims start from the levels as they were read, so this starts from those that staff wrote.
test "wherever a place is, it's only withheld unlisted if staff said so" (
  own: Level?,
  wrappers: Wrappers,
) {
  var body = placemark("Eagle Rock", own?.name else "", point("1,2"))
  for wrapper in wrappers { body = wrapper.around(body) }

  map = kml_reader.read(kml(body))
  place = map.places.last() else panic("the innermost place is read last")
  is_listed = Review.of(map).report().contains("Eagle Rock\n")
  if place.level() != :withheld {
    expect not is_listed
  } else {
    expect is_listed or own == :withheld or wrappers.has(:folder(:withheld))
  }
}

test "a location in a text that was left out is marked, and both items are kept" {
  rock = placemark("Eagle Rock", "restricted", point("-120.511,46.253"))
  told = description("Eagle Rock is at 46.2530, -120.5110")
  expect review_of(rock + placemark("Kiosk", "public", told + point("1,2"))).report().ends_with("""
    2 items to review.

    Protected locations in public places
    ====================================
    Unless marked, these were NOT removed from the copy. Check each one before you send it.

    - The description of Kiosk gives the location of Eagle Rock (left out of the copy)

    Withheld names in public text
    =============================
    Each text was left out of the copy. Reword it, or check that its place should be public.

    - The description of Kiosk
        > Eagle Rock is at 46.2530, -120.5110
        has the name of Eagle Rock

    """)
}

table Telling | text: Str {
  harmless    | "Open daily"
  location    | "At 46.253, -120.511"
  whole_name  | "Eagle Rock (45KI123) is at 46.253, -120.511"
  piece       | `45-KI-123 is at 46°15'10"N 120°30'39"W`
}

table Spot  | shape: Str {
  nowhere   | ""
  elsewhere | "<Point><coordinates>1,2</coordinates></Point>"
  at_site   | "<Point><coordinates>-120.511,46.253</coordinates></Point>"
}

data Stop { name: Telling, description: Telling, spot: Spot }
type Stops = List<Stop> where it.size <= 6

test "a location's line is marked just when the written copy lacks its text" (stops: Stops) {
  names = List.filled_by(stops.size, at => "{stops[at].name.text} name {at}")
  descriptions = List.filled_by(stops.size, at => "{stops[at].description.text} description {at}")
  var body = placemark("Eagle Rock (45KI123)", "restricted", Spot.at_site.shape)
  for at, stop in stops {
    body += placemark(names[at], "public", description(descriptions[at]) + stop.spot.shape)
  }

  map = kml_reader.read(kml(body))
  shared = kml_writer.write(disclosure.disclose(map))
  var expected = List<Text>()
  for at, stop in stops {
    rest = "of {names[at]} gives the location of Eagle Rock (45KI123)"
    if stop.spot == :at_site { expected.push("- The shape {rest}") }
    for (part, telling) in [("name", stop.name), ("description", stop.description)] {
      mark = if shared.contains(" {part} {at}<") { "" } else { " (left out of the copy)" }
      if telling != :harmless { expected.push("- The {part} {rest}{mark}") }
    }
  }

  expect Review.of(map).lines().filter(line => line.contains("gives the location")) == expected
}

test "a margin adds one line after the counts, which isn't an item" {
  map = kml_reader.read(kml(placemark("a", each("restricted", ""), point("1,2"))))
  margin = each(1, 3000)
  (plain, with_margin) = (Review.of(map), Review.of(map, margin))
  expect with_margin.summary() == plain.summary()
  expect with_margin.report()
    == plain.report().replace("{plain.summary()}\n", "{plain.summary()}\nMargin: {margin} m.\n")
}
