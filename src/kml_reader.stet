// Reads the office's KML map into places and folders, with the levels and names from its sheet.
import ./element_tree { Element, ElementTree }
import ./geometry
import ./heritage_map { Folder, HeritageMap, Place }
import ./kml_labels
import ./kml_levels
import ./kml_shapes
import ./kml_tags { kml_tag, role }
import ./sharing { Level }
import ./sheet { BadRow, Sheet }
import ./unread_fields

pub type Refusal =
  | zipped
  | not_xml(reason: Text)
  | not_kml
  | unknown_level(path: Text, level: Text)
  | unread_field(path: Text, field: Text)
  | bad_coordinates(path: Text)
  | stray_coordinates(path: Text)
  | crosses_meridian(path: Text)
  | bad_row(BadRow)

pub fn Refusal.message(self) -> Text {
  match self {
    :zipped => "this is a KMZ or another zip file; save the map as KML"
    :not_xml(reason) => "the XML can't be read: {reason}"
    :not_kml => "this isn't a KML map"
    :unknown_level(path, level) =>
      "\"{path}\" has the sharing level \"{level}\"; use public, restricted or withheld"
    :unread_field(path, field) =>
      "\"{path}\" has a field \"{field}\" that isn't read as its level; "
        + "a level must be named \"sharing\" and be a value in ExtendedData"
    :bad_coordinates(path) => "\"{path}\" has coordinates that aren't a longitude and a latitude"
    :stray_coordinates(path) =>
      "\"{path}\" has coordinates that aren't in a proper point, line or polygon; redraw it"
    :crosses_meridian(path) => "\"{path}\" crosses the 180th meridian; split it in two there"
    :bad_row(bad) => bad.message()
  }
}

pub fn read(source: [u8], sheet: Sheet = Sheet.of([])) -> HeritageMap {
  claim if succeeds {
    every place in result.places { stays_on_the_grid(place) }
  }

  // Each row is applied to all that has its path, and none is left with nothing to apply to.
  claim if succeeds {
    has_its_rows(result, sheet) and every row in sheet.rows { row.fits(result) }
  }

  claim if succeeds {
    every row in sheet.rows {
      every name in row.other_names { result.sheet_names_for(row.path).has(name) }
    }
  }

  // The harm: a place is exposed, though staff have protected it in the sheet.
  claim if succeeds {
    every place in result.places {
      every row in sheet.rows {
        if row.path == place.label.path and sharing.parse_level(row.level) is some(level) {
          place.level().strictness >= level.strictness
        }
      }
    }
  }

  if source.starts_with("PK") { fail Refusal.zipped }
  root = ElementTree.parse(source) catch e { fail Refusal.not_xml(e.reason) }
  if kml_tag(root) != "kml" { fail Refusal.not_kml }

  var map = HeritageMap {}
  read_children(edit map, root, sheet, "", :folders([]))
  map.sheet_names = sheet.names
  if sheet.first_bad_row(map) is some(bad) { fail Refusal.bad_row(bad) }
  map
}

// No stretch of a restricted shape spans more than half the globe.
spec fn stays_on_the_grid(place: Place) -> Bool {
  place.level() != :restricted
    or every shape in place.shapes { not geometry.has_long_stretch(shape) }
}

spec fn has_its_rows(map: HeritageMap, sheet: Sheet) -> Bool {
  (every place in map.places { sheet.is_applied_to(place.label, place.own_levels) })
    and every folder in map.folders { sheet.is_applied_to(folder.label, folder.levels) }
}

// An element is either in nothing but folders, which have these levels, or is misplaced.
type Surroundings = folders(List<Level>) | misplaced

// What's in anything but a folder, such as a tour's update, isn't on the map that staff see.
fn Surroundings.levels(self) -> List<Level> {
  match self {
    :folders(levels) => levels
    :misplaced => [:withheld]
  }
}

fn read_children(
  edit map: HeritageMap,
  parent: Element,
  sheet: Sheet,
  parent_path: Str,
  around: Surroundings,
) {
  claim if every place in (old map).places { stays_on_the_grid(place) } {
    every place in map.places { stays_on_the_grid(place) }
  }

  claim if has_its_rows(old map, sheet) { has_its_rows(map, sheet) }

  for element in parent.children {
    match role(kml_tag(element)) {
      :folder => {
        label = kml_labels.label_of(element, parent_path)
        if unread_fields.first_in(element) is some(field) {
          fail Refusal.unread_field(label.path, field)
        }

        levels = around.levels() + own_levels_of(element, sheet, label.path)
        prove sheet.is_applied_to(label, levels)
        map.paths.push(label.path)
        map.folders.push(Folder { label, levels })
        inside: Surroundings = if around == :misplaced { :misplaced } else { :folders(levels) }
        read_children(edit map, element, sheet, label.path, inside)
      }
      :place => {
        place = read_place(element, sheet, parent_path, around)
        map.paths.push(place.label.path)
        map.places.push(place)
        read_children(edit map, element, sheet, parent_path, :misplaced)
      }
      :other => read_children(edit map, element, sheet, parent_path, :misplaced)
    }
  }
}

fn read_place(element: Element, sheet: Sheet, parent_path: Str, around: Surroundings) -> Place {
  claim if succeeds { stays_on_the_grid(result) }
  claim if succeeds { sheet.is_applied_to(result.label, result.own_levels) }

  label = kml_labels.label_of(element, parent_path)
  shapes = kml_shapes.shapes_in(element) catch _ { fail Refusal.bad_coordinates(label.path) }
  own_levels = own_levels_of(element, sheet, label.path)
  place = Place {
    label,
    own_levels,
    enclosing_levels: around.levels(),
    shapes,
    is_misplaced: around == :misplaced,
  }

  // The review lists a place with no shape, but part of one would go missing unnoticed.
  if place.level() == :restricted
      and not place.shapes.is_empty()
      and kml_shapes.has_stray_coordinates(element, place.vertices()) {
    fail Refusal.stray_coordinates(place.label.path)
  }

  // The grid doesn't wrap, so such a shape's squares would go the long way around and miss it.
  if place.level() == :restricted and place.shapes.any(shape => shape.crosses_180th_meridian()) {
    fail Refusal.crosses_meridian(place.label.path)
  }

  place
}

// Returns the levels that the sheet and the map set on the place or folder itself.
fn own_levels_of(feature: Element, sheet: Sheet, path: Str) -> List<Level> {
  claim if succeeds {
    every level in sheet.levels_for(path) { result.has(level) }
  }

  in_map = kml_levels.levels_of(feature) catch e { fail Refusal.unknown_level(path, e.text) }
  sheet.levels_for(path) + in_map
}
