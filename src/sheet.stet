// The levels and other names that staff keep in a spreadsheet, beside the map.
import ./heritage_map { HeritageMap }
import ./sharing { Level }

pub data Row {
  number: Int,  // as a spreadsheet shows it
  path: Text,
  level: Text = "",  // as it was typed
  other_names: List<Text> = [],
  has_extra_cells: Bool = false,
}

// `levels` and `names` have what all the rows give to each path.
pub type Sheet {
  pub readonly rows: List<Row>,
  levels: Map<Text, List<Level>>,
  names: Map<Text, List<Text>>,
}

pub fn Sheet.of(take rows: List<Row>) -> Sheet {
  var levels = Map<Text, List<Level>>(), names = Map<Text, List<Text>>()
  for row in rows {
    if sharing.parse_level(row.level) is some(level) {
      levels.get_or_insert(row.path, []).push_unique(level)
    }

    if not row.other_names.is_empty() { names.get_or_insert(row.path, []).extend(row.other_names) }
  }

  Sheet { rows, levels, names }
}

pub fn Sheet.levels_for(self, path: Str) -> List<Level> { @levels.get(path) else [] }

pub fn Sheet.names_for(self, path: Str) -> List<Text> { @names.get(path) else [] }

pub type Fault = extra_cells | unknown_level | no_match | several_public_places
pub data BadRow { row: Row, fault: Fault }

pub fn BadRow.message(self) -> Text {
  problem = match @fault {
    :extra_cells =>
      "has more cells than the heading; remove them, or put quotes around any cell that has a comma"
    :unknown_level => "has the sharing level \"{@row.level}\"; use public, restricted or withheld"
    :no_match =>
      "matches no place or folder; correct its path, or delete it if that's gone from the map"
    :several_public_places =>
      "is public, but matches more than one place; give each its own name in the map"
  }

  "row {@row.number} of the sheet, \"{@row.path}\", {problem}"
}

pub fn Sheet.first_bad_row(self, map: HeritageMap) -> BadRow? {
  if @rows.is_empty() { return none }
  counts = place_counts(map)
  for row in @rows {
    if row.fault(counts.get(row.path)) is some(fault) { return BadRow { row, fault } }
  }

  none
}

// Returns how many places have each path, which is 0 for a path that only folders have.
fn place_counts(map: HeritageMap) -> Map<Text, Int> {
  var counts = Map<Text, Int>()
  for folder in map.folders { counts[folder.label.path] = 0 }
  for place in map.places { counts.increment(place.label.path) }
  counts
}

// `place_count` is none if nothing in the map has the row's path.
fn Row.fault(self, place_count: Int?) -> Fault? {
  // A stray comma may have pushed a level out of its column, so this row can't be ignored.
  if @has_extra_cells { return :extra_cells }
  if @level.is_empty() and @other_names.is_empty() { return none }
  level = sharing.parse_level(@level)
  if level is none and not @level.is_empty() { return :unknown_level }
  count = place_count else return :no_match
  if level == :public and count > 1 { :several_public_places } else { none }
}
