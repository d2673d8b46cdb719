// Reads the rows of a sheet that was saved as CSV. Whether they fit the map is decided in
// sheet.stet.
import csv
import unicode
import ./plain_text
import ./sheet { Row }

pub type Refusal = not_utf8 | not_csv(line: Int) | bad_heading(column: Text)

pub fn Refusal.message(self) -> Text {
  match self {
    :not_utf8 => "the sheet isn't UTF-8; save it as \"CSV UTF-8\""
    :not_csv(line) => "the sheet isn't CSV, at line {line}; save it as \"CSV UTF-8\""
    :bad_heading(column) => "the sheet's first row must have the column \"{column}\" just once; "
      + "head it place,sharing,other names"
  }
}

// Returns every row below the heading, even a blank one.
pub fn read(source: [u8]) -> List<Row> {
  text = source.utf8() else fail Refusal.not_utf8
  records = records_in(text) catch e { fail Refusal.not_csv(e.line) }
  heading = records.first() else fail Refusal.bad_heading("place")
  place = find_column(heading, "place")
  sharing = find_column(heading, "sharing")
  other_names = find_column(heading, "other names")

  var rows = List<Row>()
  for at, cells in records[1..] {
    rows.push(Row {
      number: at + 2,
      path: cell(cells, place),
      level: cell(cells, sharing),
      other_names: names_in(cell(cells, other_names)),
      has_extra_cells: cells.size > heading.size,
    })
  }

  rows
}

fn records_in(text: Str) -> List<List<Text>> {
  strict = csv.repair(text.trim_prefix("\u{feff}"), ',', csv.Leniency { trim_around_quotes: true })
  var reader = csv.reader_with_blank_lines(strict, ',')
  reader.read_all()
}

fn find_column(heading: [Text], name: Str) -> Size {
  titles = heading.map(title => unicode.trim(title).lower_ascii())
  if titles.find(name) is some(at) and titles.count(title => title == name) == 1 { return at }
  fail Refusal.bad_heading(name)
}

// Cells that are missing from the end of a row are blank.
fn cell(cells: [Text], column: Size) -> Text {
  if column < cells.size { unicode.trim(cells[column]) } else { "" }
}

fn names_in(names: Str) -> List<Text> {
  unicode
    .split_where(names, c => c is ';' | '\n' | '\r')
    .map(name => plain_text.one_line(name))
    .filter(name => not name.is_empty())
}
