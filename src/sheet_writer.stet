// Starts a sheet for staff to fill in, with a row for each path in the map.
import csv
import ./heritage_map { HeritageMap }

pub type Kind = folder | place | several
pub data BlankRow { path: Text, kind: Kind }

pub fn rows(map: HeritageMap) -> List<BlankRow> {
  folder_paths = Set.of(map.folders.map(folder => folder.label.path))
  var kinds = Map<Text, Kind>()
  for path in map.paths {
    kinds[path] = if kinds.has(path) {
      :several
    } else if folder_paths.has(path) {
      :folder
    } else {
      :place
    }
  }

  kinds.map((path, kind) => BlankRow { path, kind })
}

pub fn write(rows: [BlankRow]) -> Text {
  // A writer for people would put a ' in some cells, which would then no longer be their paths.
  var writer = csv.Writer.for_programs(',')
  writer.write_row(["place", "sharing", "other names", "kind"])
  for row in rows {
    writer.write_row([never_a_formula(row.path), "", "", row.kind.name])
  }

  // Without the byte-order mark, Excel doesn't read the file as UTF-8.
  "\u{feff}{writer.take_text()}"
}

// A space before a cell is ignored when the sheet is read.
fn never_a_formula(path: Str) -> Text {
  if path.get(0) is some('=' | '+' | '-' | '@') { " {path}" } else { path }
}
