// The levels and other names that staff keep in a spreadsheet, beside the map.
import ./heritage_map { HeritageMap, Label }
import ./sharing { Level }

pub data Row {
  number: Int,  // as a spreadsheet shows it
  path: Text,
  level: Text = "",  // as it was typed
  other_names: List<Text> = [],
  has_extra_cells: Bool = false,
}

// `levels` and `names` have what all the rows give to each path.
pub type Sheet {
  pub readonly rows: List<Row>,
  levels: Map<Text, List<Level>>,
  pub readonly names: Map<Text, List<Text>>,
}
  claim are_levels_of(@rows, @levels)
  claim are_names_of(@rows, @names)

spec fn are_levels_of(rows: [Row], levels: Map<Text, List<Level>>) -> Bool {
  every path: Text, level: Level {
    (levels.get(path) is some(found) and found.has(level)) == sets_level(rows, path, level)
  }
}

spec fn are_names_of(rows: [Row], names: Map<Text, List<Text>>) -> Bool {
  every path: Text, name: Text {
    (names.get(path) is some(found) and found.has(name)) == adds_name(rows, path, name)
  }
}

spec fn sets_level(rows: [Row], path: Str, level: Level) -> Bool {
  any row in rows { row.path == path and sharing.parse_level(row.level) == level }
}

spec fn adds_name(rows: [Row], path: Str, name: Str) -> Bool {
  any row in rows { row.path == path and row.other_names.has(name) }
}

// A place or a folder has the level of every row for its path.
pub spec fn Sheet.is_applied_to(self, label: Label, levels: [Level]) -> Bool {
  every row in @rows {
    if row.path == label.path and sharing.parse_level(row.level) is some(level) {
      levels.has(level)
    }
  }
}

pub fn Sheet.of(take rows: List<Row>) -> Sheet {
  claim result.rows == old rows

  var levels = Map<Text, List<Level>>(), names = Map<Text, List<Text>>()
  for at, row in rows {
    invariant are_levels_of(rows[..at], levels)
    invariant are_names_of(rows[..at], names)

    if sharing.parse_level(row.level) is some(level) {
      levels.get_or_insert(row.path, []).push_unique(level)
    }

    if not row.other_names.is_empty() { names.get_or_insert(row.path, []).extend(row.other_names) }
  }

  Sheet { rows, levels, names }
}

pub fn Sheet.levels_for(self, path: Str) -> List<Level> {
  claim every level: Level { result.has(level) == sets_level(@rows, path, level) }

  @levels.get(path) else []
}

pub type Fault = extra_cells | unknown_level | no_match | several_public_places
pub data BadRow { row: Row, fault: Fault }

pub fn BadRow.message(self) -> Text {
  problem = match @fault {
    :extra_cells =>
      "has more cells than the heading; remove them, or put quotes around any cell that has a comma"
    :unknown_level => "has the sharing level \"{@row.level}\"; use public, restricted or withheld"
    :no_match =>
      "matches no place or folder; correct its path, or delete it if that's gone from the map"
    :several_public_places =>
      "is public, but matches more than one place; give each its own name in the map"
  }

  "row {@row.number} of the sheet, \"{@row.path}\", {problem}"
}

spec fn places_at(map: HeritageMap, path: Str) -> Int {
  map.places.count(place => place.label.path == path)
}

spec fn has_path(map: HeritageMap, path: Str) -> Bool {
  (any place in map.places { place.label.path == path })
    or any folder in map.folders { folder.label.path == path }
}

pub spec fn Row.fits(self, map: HeritageMap) -> Bool {
  not @has_extra_cells
    and (@level == "" or sharing.parse_level(@level) is not none)
    and ((@level == "" and @other_names.is_empty()) or has_path(map, @path))
    and (sharing.parse_level(@level) != :public or places_at(map, @path) <= 1)
}

pub fn Sheet.first_bad_row(self, map: HeritageMap) -> BadRow? {
  claim (result is none) == every row in @rows { row.fits(map) }
  claim if result is some(bad) {
    any at, row in @rows {
      row == bad.row and not row.fits(map) and every earlier in @rows[..at] { earlier.fits(map) }
    }
  }

  if @rows.is_empty() { return none }
  counts = place_counts(map)
  for row in @rows {
    if row.fault(counts.get(row.path)) is some(fault) { return BadRow { row, fault } }
  }

  none
}

// Returns how many places have each path, which is 0 for a path that only folders have.
fn place_counts(map: HeritageMap) -> Map<Text, Int> {
  claim every path: Text { result.has(path) == has_path(map, path) }
  claim every path: Text { (result.get(path) else 0) == places_at(map, path) }

  var counts = Map<Text, Int>()
  for folder in map.folders { counts[folder.label.path] = 0 }
  for place in map.places { counts.increment(place.label.path) }
  counts
}

// `place_count` is none if nothing in the map has the row's path.
fn Row.fault(self, place_count: Int?) -> Fault? {
  // A stray comma may have pushed a level out of its column, so this row can't be ignored.
  if @has_extra_cells { return :extra_cells }
  if @level.is_empty() and @other_names.is_empty() { return none }
  level = sharing.parse_level(@level)
  if level is none and not @level.is_empty() { return :unknown_level }
  count = place_count else return :no_match
  if level == :public and count > 1 { :several_public_places } else { none }
}
