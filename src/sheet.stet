// The levels and other names that staff keep in a spreadsheet, beside the map.

pub data Row {
  number: Int,  // as a spreadsheet shows it
  path: Text,
  level: Text = "",  // as it was typed
  other_names: List<Text> = [],
  has_extra_cells: Bool = false,
}
