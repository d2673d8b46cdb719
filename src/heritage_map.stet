// The office's map, as far as it's read. Camera views, styles, times, links and data fields have no
// place in these types, so nothing later can copy them.
import ./shapes { Position, Shape }
import ./sharing { Level }

pub data HeritageMap {
  places: List<Place> = [],
  folders: List<Folder> = [],
  paths: List<Text> = [],  // one for each place and folder, in the map's order
}

// What staff wrote on a place or a folder, as plain text.
pub data Label {
  path: Text = "",  // its name after its folders' names, by which staff can find it
  name: Text = "",
  description: Text = "",

  // KML allows only one of each, so any more are never shared. Nor are the sheet's names, or a
  // description with the words that only some viewers show. But they're just as secret.
  other_names: List<Text> = [],
  other_descriptions: List<Text> = [],
}

pub type Field = name | description

pub fn Label.text(self, field: Field) -> Str {
  claim result == if field == :name { @name } else { @description }

  match field {
    :name => @name
    :description => @description
  }
}

pub spec fn Label.has_text(self, field: Field, text: Str) -> Bool {
  match field {
    :name => @name == text or @other_names.has(text)
    :description => @description == text or @other_descriptions.has(text)
  }
}

pub fn Label.texts(self, field: Field) -> List<Text> {
  claim every text: Text { result.has(text) == @has_text(field, text) }

  match field {
    :name => [@name] + @other_names
    :description => [@description] + @other_descriptions
  }
}

pub data Place {
  label: Label,
  own_levels: List<Level>,
  enclosing_levels: List<Level> = [],
  shapes: List<Shape>,
  is_misplaced: Bool = false,  // it's in something other than folders, which withholds it
}

pub fn Place.level(self) -> Level {
  claim if @own_levels.is_empty() { result == :withheld }
  claim every level in @own_levels { level.strictness <= result.strictness }
  claim every level in @enclosing_levels { level.strictness <= result.strictness }
  claim @own_levels.is_empty() or @own_levels.has(result) or @enclosing_levels.has(result)

  sharing.level_of_place(@own_levels, @enclosing_levels)
}

pub spec fn Place.has_vertex(self, position: Position) -> Bool {
  any shape in @shapes { shape.has_vertex(position) }
}

pub fn Place.vertices(self) -> List<Position> {
  claim every position: Position { result.has(position) == @has_vertex(position) }

  @shapes.flat_map(shape => shape.vertices())
}

pub fn Place.protected_label(self) -> Label? {
  if @level() != :public { @label } else { none }
}

// `levels` has the folder's own, and those of the folders around it.
pub data Folder { label: Label, levels: List<Level> }

// A folder with no level isn't protected, since its name, such as "Trails", is only for filing.
pub spec fn Folder.is_protected(self) -> Bool { @levels.has(:restricted) or @levels.has(:withheld) }

pub fn Folder.protected_label(self) -> Label? {
  claim (result is not none) == @is_protected()

  if sharing.strictest(@levels) != :public { @label } else { none }
}

pub fn HeritageMap.protected_labels(self) -> List<Label> {
  claim every place in @places { place.level() == :public or result.has(place.label) }
  claim every folder in @folders {
    folder.levels.all(level => level == :public) or result.has(folder.label)
  }

  claim every folder in @folders {
    if folder.is_protected() { result.has(folder.label) }
  }

  claim every label in result {
    (any place in @places { place.level() != :public and place.label == label })
      or any folder in @folders { folder.is_protected() and folder.label == label }
  }

  claim identical(result, labels_of_places(@places) + labels_of_folders(@folders))

  labels_of_places(@places) + labels_of_folders(@folders)
}

pub fn labels_of_places(places: [Place]) -> List<Label> {
  places.filter_map(place => place.protected_label())
}

pub fn labels_of_folders(folders: [Folder]) -> List<Label> {
  folders.filter_map(folder => folder.protected_label())
}
