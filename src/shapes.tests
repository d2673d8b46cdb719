fn respelled(text: Str) -> Text? { format_coordinates(try parse_coordinates(text)) }

test "coordinates are read as mapping programs write them, without their altitudes" {
  expect respelled("\n\t-120.5,46.25,312 -120,46\n") == "-120.5,46.25 -120,46"
  expect respelled("-120.5, 46.25 , 0\n10 ,20") == "-120.5,46.25 10,20"
  expect respelled("1e-05,+4.5E1") == "0.00001,45"
  expect respelled("-180,-90 180,90") == "-180,-90 180,90"
  expect respelled(" ") == ""
}

test "extra digits are rounded down on both sides of zero" {
  expect respelled("-120.020000000001,46.019999999999") == "-120.0200001,46.0199999"
  expect respelled("0.06,-0.06") == "0.06,-0.06"
}

test "what isn't a position on Earth is refused" {
  text = each("1", "1 2", "1,", "1,2,3,4", "1,2,x", "181,0", "46,-120", "nan,0", "0,inf", "1e99,0")
  expect parse_coordinates(text) is none
}

test "what's written reads back the same" (positions: List<Position>) {
  expect parse_coordinates(format_coordinates(positions)) == positions
}

test "a ring is closed once" (first: Position, rest: List<Position>) {
  ring = closed_ring([first] + rest)
  expect ring.last() == first
  expect closed_ring(ring) == ring
}
