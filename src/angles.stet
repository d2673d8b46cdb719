// Picks out the numbers in a text that may be a longitude or a latitude.
import unicode
import ./shapes

// Returns each decimal number, and each angle such as 46°15.18' or 46°15'10.8", with no sign.
pub fn written_in(text: Str) -> List<Int> {
  spaced = text.replace("..", " ")
  var angles = List<Int>(), rest: Str = spaced
  loop {
    (_, from_digit) = unicode.split_prefix_where(rest, c => c is not '0'..='9')
    if from_digit.is_empty() { return angles }
    (angle, after) = with_minutes(from_digit) else decimal(from_digit)
    if angle is some(units) { angles.push(units) }
    rest = after
  }
}

// Each of these reads from the start of the text, and also returns what follows. The angle is none
// if the number can't be one.
fn decimal(text: Str) -> (Int?, Str) {
  (run, rest) = split_number(text)
  number = run.trim_chars(".")
  (if number.has('.') { shapes.parse_angle(number) } else { none }, rest)
}

fn with_minutes(text: Str) -> (Int?, Str)? {
  (degrees, after_degrees) = try marked_number(text, :degrees)
  if degrees.has('.') { return none }
  (minutes, after_minutes) = try marked_number(after_degrees, :minutes)
  if not minutes.has('.') and marked_number(after_minutes, :seconds) is some((seconds, rest)) {
    return (total(degrees, minutes, seconds), rest)
  }

  (total(degrees, minutes, "0"), after_minutes)
}

fn total(degrees: Str, minutes: Str, seconds: Str) -> Int? {
  in_seconds = i128(try shapes.parse_angle(degrees)) * 3600
    + i128(try shapes.parse_angle(minutes)) * 60
    + i128(try shapes.parse_angle(seconds))
  Int.of(in_seconds / 3600)
}

type Unit = degrees | minutes | seconds

table unit_of(mark: Char) -> Unit? {
  '°' or 'º'               => :degrees
  '\'' or '′' or '’'       => :minutes
  '"' or '\u{2033}' or '”' => :seconds
  else                     => none
}

fn marked_number(text: Str, unit: Unit) -> (Str, Str)? {
  (number, rest) = split_number(without_leading_space(text))
  if number.to_float() is none { return none }
  if after_mark(rest, unit) is some(after) { return (number, after) }
  if unit != :seconds { return none }
  (number, try after_mark(try after_mark(rest, :minutes), :minutes))
}

fn after_mark(text: Str, unit: Unit) -> Str? {
  rest = without_leading_space(text)
  mark = try rest.chars.first()
  if unit_of(mark) == unit { rest[mark.utf8_size()..] } else { none }
}

fn split_number(text: Str) -> (Str, Str) {
  unicode.split_prefix_where(text, c => c is '0'..='9' | '.')
}

fn without_leading_space(text: Str) -> Str { unicode.split_prefix_where(text, c => c.is_space()).1 }
