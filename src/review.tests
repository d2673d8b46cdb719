import ./kml_reader
import ./samples { description, folder, kml, placemark, point }

fn review_of(body: Str) -> Review { Review.of(kml_reader.read(kml(body))) }

test "a map with nothing amiss has a short review" {
  review =
    review_of(placemark("Museum", "public", point("1,2")) + placemark("Eagle Rock", "withheld"))
  expect review.report() == """
    PRIVATE: this review names protected places. Don't send it with the copy.

    Places: 1 public, 0 restricted, 1 withheld. Nothing to review.

    """
}

test "the review says what was found, and where" {
  overlook =
    placemark("Overlook", "public", description("Open daily.<br>See eagle rock!") + point("1,2"))
  sites =
    placemark("Eagle Rock", "restricted", point("3,4")) + placemark("New find", "", point("5,6"))
  review = review_of(folder("Parks", "", overlook + sites) + placemark("Sketch", "restricted"))
  expect review.report() == """
    PRIVATE: this review names protected places. Don't send it with the copy.

    Places: 1 public, 2 restricted, 1 withheld. 3 items to review.

    Withheld names in public text
    =============================
    Each text was left out of the copy. Reword it, or check that its place should be public.

    - The description of Parks / Overlook
        > Open daily.
        > See eagle rock!
        has the name of Parks / Eagle Rock

    Places with no sharing level
    ============================
    These were withheld, so planners get no area for them. Give each a level of its own.

    - Parks / New find

    Places with no shape
    ====================
    These are public or restricted, but were left out. Only points, lines and polygons are shared.

    - Sketch

    """
}

test "one protected place may name another" {
  grave = placemark("Grave", "restricted", description("Below Eagle Rock") + point("1,2"))
  expect review_of(grave + placemark("Eagle Rock", "withheld")).finding_count() == 0
}
