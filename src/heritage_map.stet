// The office's map, as far as it's read. Camera views, styles, times, links and data fields have no
// place in these types, so nothing later can copy them.
import ./shapes { Shape }
import ./sharing { Level }

pub data HeritageMap { places: List<Place> = [], folders: List<Folder> = [] }

// What staff wrote on a place or a folder, as plain text.
pub data Label {
  path: Text = "",  // its name after its folders' names, by which staff can find it
  name: Text = "",
  description: Text = "",
}

pub type Field = name | description

pub fn Label.text(self, field: Field) -> Str {
  match field {
    :name => @name
    :description => @description
  }
}

pub data Place {
  label: Label,
  own_levels: List<Level>,
  enclosing_levels: List<Level> = [],
  shapes: List<Shape>,
}

pub fn Place.level(self) -> Level { sharing.level_of_place(@own_levels, @enclosing_levels) }

// `levels` has the folder's own, and those of the folders around it.
pub data Folder { label: Label, levels: List<Level> }
