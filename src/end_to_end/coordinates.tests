// Public places that give a protected location.
import server/scenarios
import ../main { with_tool }
import ../samples { placemark, point, public_place, site }
import ./command { contents, copied_descriptions, expect_review }

test "a shape is at a protected location up to 0.0003 degrees away" with scenarios {
  places = [
    site("Eagle Rock", "restricted"),
    placemark("Sign", "public", point("-120.5113,46.2533")),
    placemark("Gate", "public", point("-120.511,46.2534")),
  ]
  with_tool(() => {
    expect_review(places, "2 public, 1 restricted, 0 withheld. 1 item to review.")
    expect contents("review.txt").ends_with("The shape of Sign gives the location of Eagle Rock\n")
  })
}

test "coordinates in minutes and seconds are reported, and stay in the copy" with scenarios {
  told: List<Text> = [
    `46°15'10.80"N 120°30'39.60"W`,
    "N 46° 15.180' W 120° 30.660'",
    "46°15′10\u{2033}N, 120°30′39\u{2033}W",
    `46°15'13"N 120°30'39"W`,
  ]
  places = [site("Eagle Rock", "restricted")]
    + List.filled_by(told.size, at => public_place("Stop {at}", told[at]))
  with_tool(() => {
    expect_review(places, "4 public, 1 restricted, 0 withheld. 3 items to review.")
    expect copied_descriptions() == told
    expect not contents("review.txt").contains("Stop 3")
  })
}

test "coordinates in a pasted link are reported" with scenarios {
  rest = "%C2%B015'13.6%22N+100%C2%B030'40.4%22W&gt;"
  places = [
    placemark("Eagle Rock", "withheld", point("-100.511234,40.253789")),
    public_place("Overlook", "&lt;https://maps.example/place/40{rest}"),
    public_place("Kiosk", "&lt;https://maps.example/place/41{rest}"),
  ]
  with_tool(() => {
    expect_review(places, "2 public, 0 restricted, 1 withheld. 1 item to review.")
    expect contents("review.txt").ends_with("of Overlook gives the location of Eagle Rock\n")
  })
}
