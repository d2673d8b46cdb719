// The office's map, as far as it's read. Camera views, styles, times, links and data fields have no
// place in these types, so nothing later can copy them.
import ./shapes { Position, Shape }
import ./sharing { Level }

pub data HeritageMap {
  places: List<Place> = [],
  folders: List<Folder> = [],
  paths: List<Text> = [],  // one for each place and folder, in the map's order

  // The sheet's other names for each path. They aren't in the labels, since thousands of places
  // may share both a path and its thousands of names.
  sheet_names: Map<Text, List<Text>> = Map(),
}

// What staff wrote on a place or a folder, as plain text.
pub data Label {
  path: Text = "",  // its name after its folders' names, by which staff can find it
  name: Text = "",
  description: Text = "",

  // KML allows only one of each, so any more are never shared. But they're just as secret.
  extra_names: List<Text> = [],
  extra_descriptions: List<Text> = [],

  // So is a description as some viewers show it, with words that others hide.
  with_hidden_words: List<Text> = [],
}

pub type Field = name | description

pub fn Label.text(self, field: Field) -> Str {
  claim result == if field == :name { @name } else { @description }

  match field {
    :name => @name
    :description => @description
  }
}

pub spec fn Label.has_text(self, field: Field, text: Str) -> Bool {
  match field {
    :name => @name == text or @extra_names.has(text)
    :description =>
      @description == text or @extra_descriptions.has(text) or @with_hidden_words.has(text)
  }
}

pub fn Label.texts(self, field: Field) -> List<Text> {
  claim every text: Text { result.has(text) == @has_text(field, text) }

  match field {
    :name => [@name] + @extra_names
    :description => [@description] + @extra_descriptions + @with_hidden_words
  }
}

pub data Place {
  label: Label,
  own_levels: List<Level>,
  enclosing_levels: List<Level> = [],
  shapes: List<Shape>,
  is_misplaced: Bool = false,  // it's in something other than folders, which withholds it
}

pub fn Place.level(self) -> Level {
  claim if @own_levels.is_empty() { result == :withheld }
  claim every level in @own_levels { level.strictness <= result.strictness }
  claim every level in @enclosing_levels { level.strictness <= result.strictness }
  claim @own_levels.is_empty() or @own_levels.has(result) or @enclosing_levels.has(result)

  sharing.level_of_place(@own_levels, @enclosing_levels)
}

pub spec fn Place.has_vertex(self, position: Position) -> Bool {
  any shape in @shapes { shape.has_vertex(position) }
}

pub fn Place.vertices(self) -> List<Position> {
  claim every position: Position { result.has(position) == @has_vertex(position) }

  @shapes.flat_map(shape => shape.vertices())
}

pub fn Place.protected_label(self) -> Label? {
  if @level() != :public { @label } else { none }
}

// `levels` has the folder's own, and those of the folders around it.
pub data Folder { label: Label, levels: List<Level> }

// A folder with no level isn't protected, since its name, such as "Trails", is only for filing.
pub spec fn Folder.is_protected(self) -> Bool { @levels.has(:restricted) or @levels.has(:withheld) }

pub fn Folder.protected_label(self) -> Label? {
  claim (result is not none) == @is_protected()

  if sharing.strictest(@levels) != :public { @label } else { none }
}

pub spec fn HeritageMap.sheet_names_for(self, path: Str) -> [Text] {
  @sheet_names.get(path) else []
}

// The text is the label's own, or is a name that the sheet has for its path.
pub spec fn HeritageMap.has_text(self, label: Label, field: Field, text: Str) -> Bool {
  label.has_text(field, text) or (field == :name and @sheet_names_for(label.path).has(text))
}

pub spec fn HeritageMap.protects(self, label: Label) -> Bool {
  (any place in @places { place.level() != :public and place.label == label })
    or any folder in @folders { folder.is_protected() and folder.label == label }
}

pub fn HeritageMap.protected_labels(self) -> List<Label> {
  claim every label: Label { result.has(label) == @protects(label) }

  labels_of_places(@places) + labels_of_folders(@folders)
}

fn labels_of_places(places: [Place]) -> List<Label> {
  places.filter_map(place => place.protected_label())
}

fn labels_of_folders(folders: [Folder]) -> List<Label> {
  folders.filter_map(folder => folder.protected_label())
}
