import ./kml_reader
import ./samples { Escape, Frames, framed, kml, placemark, point }

fn place_given_by(text: Str) -> Size? {
  museum = placemark("Museum", "public", point("-120.3,46.37"))
  rock = placemark("Eagle Rock", "withheld", point("-120.511234,46.253789"))
  Locations.of(kml_reader.read(kml(museum + rock)).places).place_at_any(positions_in(text))
}

test "a protected place's coordinates are found as people write them" {
  text = each(
    "-120.511234,46.253789,0",
    "Park at 46.2538° N, 120.5112° W.",
    "Lat. 46.2537\nLong. −120.5112",
  )
  expect place_given_by(text) == 1
}

test "so are those in a table of fields, with an accuracy or in a link" {
  text = each(
    "LAT\n46.253789\nELEV\n812.4\nLON\n-120.511234",
    "46.253789 (±3.5 m), -120.511234",
    "https://example.org/?q=46.253789N%20120.511234W",
    "46.253789...120.511234",
  )
  expect place_given_by(text) == 1
}

test "other numbers aren't, and nor are a public place's coordinates" {
  text = each(
    "46.2541, -120.5112",
    "46.37, -120.3",
    "1.5 miles, $2.50",
    "v1.2.3 ... 99999999999999.5 0.1",
  )
  expect place_given_by(text) is none
}

// The claims take a text's positions as given.
type Numbers = List<(u16, u8)> where it.size <= 10

test "any position is found in a text, in either order and among other numbers" (
  at: Position,
  before: Numbers,
  between: Numbers,
  after: Numbers,
) {
  gap = each(", ", "\nfield\n", "%20", "&#32;", "...")
  (first, second) = each((at.latitude, at.longitude), (at.longitude, at.latitude))
  numbers =
    spelled(before) + [degrees(first)] + spelled(between) + [degrees(second)] + spelled(after)
  expect positions_in(numbers.join(gap)).has(at)
}

fn spelled(numbers: Numbers) -> List<Text> {
  numbers.map(((whole, fraction)) => "{whole}.{fraction}")
}

type Degrees = Decimal(7)

fn degrees(angle: Int) -> Text { Degrees.units(angle).text() }

type Nudge = Int where -2 * tolerance <= it <= 2 * tolerance

test "a position is found if it's near, whatever cell it's in" (
  a: (Nudge, Nudge),
  b: (Nudge, Nudge),
) {
  at = shapes.format_coordinates([Position { longitude: a.0, latitude: a.1 }])
  locations = Locations.of(kml_reader.read(kml(placemark("a", "restricted", point(at)))).places)
  found = locations.place_at_any([Position { longitude: b.0, latitude: b.1 }])
  expect (found == 0) == (max((a.0 - b.0).abs(), (a.1 - b.1).abs()) <= 3000)
}

table Marks | degree: Str | minute: Str | second: Str {
  typed     | "°"         | "'"         | "\""
  primes    | "°"         | "′"         | "\u{2033}"
  curled    | "º"         | "’"         | "”"
  doubled   | "º"         | "'"         | "''"
  mixed     | "°"         | "’"         | "′’"
  escaped   | "&deg;"     | "&#39;"     | "%22"
}

table Space | text: Str {
  closed    | ""
  plain     | " "
  no_break  | "\u{a0}"
  wide      | "  \n"
}

type Precision = decimal | minutes | whole_seconds | seconds
data Notation { precision: Precision, marks: Marks, before_mark: Space, after_mark: Space }

// Cuts off what the notation has no room for, as people do.
fn Notation.of(self, angle: Int) -> Text {
  [d, m, s] = [@marks.degree, @marks.minute, @marks.second].map(
    mark => "{@before_mark.text}{mark}{@after_mark.text}"
  ) else panic("there are three")
  whole = angle.abs() / 10_000_000
  minutes = angle.abs() % 10_000_000 * 60
  seconds = minutes % 10_000_000 * 60
  start = "{if angle < 0 { "-" } else { "" }}{whole}{d}"
  match @precision {
    :decimal => degrees(angle)
    :minutes => "{start}{degrees(minutes)}{m}"
    :whole_seconds => "{start}{(minutes / 10_000_000).zero_pad(2)}{m}{seconds / 10_000_000}{s}"
    :seconds => "{start}{minutes / 10_000_000}{m}{degrees(seconds)}{s}"
  }
}

type Others = List<(Latitude, Notation)> where it.size <= 10

test "a protected place is found in any notation, with up to ten numbers between" (
  at: Position,
  notations: (Notation, Notation),
  between: Others,
) {
  (first, second) = each((at.latitude, at.longitude), (at.longitude, at.latitude))
  numbers = [notations.0.of(first)]
    + between.map(((angle, notation)) => notation.of(angle))
    + [notations.1.of(second)]
  positions = positions_in(numbers.join(each(" ", "N, ", "\nfield\n")))
  if notations.0.precision != :whole_seconds and notations.1.precision != :whole_seconds {
    expect positions.has(at)
  }

  site = placemark("a", "restricted", point(shapes.format_coordinates([at])))
  expect Locations.of(kml_reader.read(kml(site)).places).place_at_any(positions) == 0
}

test "a position is found in a link, however it's escaped and whatever is around it" (
  at: Position,
  escapes: [Escape; 7],
  frames: Frames,
) {
  precision = each(Precision.decimal, Precision.minutes, Precision.seconds)
  notation = Notation { precision, marks: :typed, before_mark: :closed, after_mark: :closed }
  var link = ""
  for i, c in "{notation.of(at.latitude)}, {notation.of(at.longitude)}".char_list() {
    link.add(escapes[i % 7].of(c))
  }

  expect positions_in(framed(link, frames)).has(at)
}

test "an angle's parts are one number, and marks that make no angle are ignored" {
  (text, expected) = each(
    (`46°15'10.8"`, ["46.253"]),
    ("46°15' 120°30'", ["46.25", "120.5"]),
    (`"Lat.46°15'."`, ["46.25"]),
    ("'46° 15.18''", ["46.253"]),
    (`46°15'10.8' '`, ["46.253"]),
    (`46°14'60"`, ["46.25"]),
    ("46°15' 812.4 m", ["46.25", "812.4"]),
    (`46°15.18' 10.5"`, ["46.253", "10.5"]),
    ("46.5°15.5'", ["46.5", "15.5"]),
    ("70° 46.253", ["46.253"]),
    (`46° and 15' 10"`, []),
    (`920000000000°920000000000'920000000000"`, []),
  )
  expect positions_in("1.5 {text}") == positions_in("1.5 {expected.join(" ")}")
}
