// The levels and other names that staff keep in a spreadsheet, beside the map.
import ./sharing { Level }

pub data Row {
  number: Int,  // as a spreadsheet shows it
  path: Text,
  level: Text = "",  // as it was typed
  other_names: List<Text> = [],
  has_extra_cells: Bool = false,
}

// `levels` and `names` have what all the rows give to each path.
pub type Sheet {
  pub readonly rows: List<Row>,
  levels: Map<Text, List<Level>>,
  names: Map<Text, List<Text>>,
}

pub fn Sheet.of(take rows: List<Row>) -> Sheet {
  var levels = Map<Text, List<Level>>(), names = Map<Text, List<Text>>()
  for row in rows {
    if sharing.parse_level(row.level) is some(level) {
      levels.get_or_insert(row.path, []).push_unique(level)
    }

    if not row.other_names.is_empty() { names.get_or_insert(row.path, []).extend(row.other_names) }
  }

  Sheet { rows, levels, names }
}

pub fn Sheet.levels_for(self, path: Str) -> List<Level> { @levels.get(path) else [] }

pub fn Sheet.names_for(self, path: Str) -> List<Text> { @names.get(path) else [] }
