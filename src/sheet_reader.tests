const heading = "place,sharing,other names\n"

test "columns are found in any order and case, and others are ignored" {
  (mark, end) = (each("", "\u{feff}"), each("\n", "\r\n"))
  source = "{mark}\" Sharing\",notes,Other Names ,notes,PLACE{end}public,a,b,c,\"Hall, main\"{end}"
  expect read(source)
    == [Row { number: 2, path: "Hall, main", level: "public", other_names: ["b"] }]
}

test "spaces around a cell are ignored, but not those inside a path" {
  row = each(" a  b , public ,", "\u{a0}a  b\t,\u{a0}public", ` " a  b " , "public" `)
  expect read(heading + row) == [Row { number: 2, path: "a  b", level: "public" }]
}

test "other names are parted by semicolons and line breaks" {
  expect read(heading + "a,,\" 45KI123;; Eagle\nRock, north ; \"")[0].other_names
    == ["45KI123", "Eagle", "Rock, north"]
  expect read(heading + "a,, ; ;")[0].other_names.is_empty()
}

test "blank rows are counted, and line breaks in a cell aren't" {
  expect read(heading + "a,,\"one\ntwo\"\n\n,,\r\n\r\n \nb").map(row => (row.number, row.path))
    == [(2, "a"), (3, ""), (4, ""), (5, ""), (6, ""), (7, "b")]
}

test "a row may have fewer cells than the first, and is marked if it has more" {
  expect read(heading + "a\na,,\na,,,\n").map(row => row.has_extra_cells) == [false, false, true]
}

test "a sheet that isn't UTF-8, or isn't CSV, is refused" {
  expect read(concat([heading, "Ts", [0xe9], ",public"])) fails :not_utf8
  expect read([0xff, 0xfe, 'p', 0]) fails :not_utf8
  broken = each("\"a,public\nb,withheld\n", `"a"b,public`, `a "b",public`, "a,public\rb,withheld")
  expect read(heading + broken) fails :not_csv(2)
}

test "the first row must have each of the three columns once" {
  expect read(each("", "\n{heading}", "place;sharing;other names")) fails :bad_heading("place")
  expect read("place,sharing level,other names") fails :bad_heading("sharing")
  expect read("place,sharing,other names,Sharing") fails :bad_heading("sharing")
  expect read("place,sharing") fails :bad_heading("other names")
}

type Character = u8 where it is 'a' | ',' | '"' | ' ' | '\n' | '\r' | ';'

fn spelled(characters: [Character]) -> Text { characters.map(c => "{Char(c)}").join("") }

test "no row is lost or moved, whatever its cells hold" (
  cells: List<(List<Character>, List<Character>)>,
) {
  var writer = csv.Writer.for_programs(',')
  writer.write_row(["notes", "other names", "place", "sharing"])
  for (notes, path) in cells {
    writer.write_row([spelled(notes), "", spelled(path), "withheld"])
  }

  expect read(writer.take_text()) == List.filled_by(cells.size, at => Row {
    number: at + 2,
    path: spelled(cells[at].1).trim(),
    level: "withheld",
  })
}

table Break | text: Str {
  semicolon | ";"
  lf        | "\n"
  cr        | "\r"
  cr_lf     | "\r\n"
  spaced    | " \n\t"
}

type Breaks = List<Break> where it.size <= 3

fn joined(breaks: Breaks) -> Text { breaks.map(each => each.text).join("") }

test "a cell gives each of its names, whatever semicolons and line breaks are around them" (
  before: Breaks,
  after_each: List<(Break, Breaks)>,
) {
  names = List.filled_by(after_each.size, at => "Eagle Rock, camp {at}")
  var text = joined(before)
  for at, (first, more) in after_each { text.add("{names[at]}{first.text}{joined(more)}") }

  expect read("{heading}a,,\"{text}\"{each("", "\n", "\r\n")}")
    == [Row { number: 2, path: "a", other_names: names }]
}
