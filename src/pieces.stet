// Cuts a protected name, such as "Eagle Rock (45KI123)", into the pieces that people use by
// themselves.
import unicode
import ./readings

// A shorter piece, such as "north", would take out much harmless text.
const min_letters = 6

// Returns the pieces that are long enough to search for, from each reading of the name.
pub fn of(name: Str) -> List<Text> {
  readings.of(name)
    .flat_map(reading => cut(reading))
    .filter(piece => letter_count(piece) >= min_letters)
}

pub spec fn is_piece_of(name: Str, piece: Str) -> Bool {
  known_pieces(name) is some(all) and all.has(piece)
}

// To a proof, this is none if the call runs out of memory, so the claims always have a value.
fn known_pieces(name: Str) -> List<Text>? { of(name) }

// Returns nothing if there's nowhere to cut, since the whole name is searched for anyway.
fn cut(reading: Str) -> List<Text> {
  with_commas = unicode.words(reading).map(word => if word is "-" | "–" | "—" { "," } else { word })
  joined = with_commas.join(" ")
  parts = unicode.split_where(joined, c => c is '(' | ')' | '[' | ']' | ',' | ':')
  if parts.size == 1 { [] } else { parts.map(part => readings.with_one_reading(part)) }
}

// NFKC spells out a ligature, and an accent that it can't join to a letter isn't one itself.
fn letter_count(piece: Str) -> Int {
  unicode.nfkc(piece).chars.list().count(c => unicode.is_letter(c) or unicode.is_digit(c))
}
