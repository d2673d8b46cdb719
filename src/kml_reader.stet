// Reads the office's KML map into places and folders, with the levels and names from its sheet.
import html
import html/editing
import ./element_tree { Element, ElementTree }
import ./geometry
import ./heritage_map { Folder, HeritageMap, Label, Place }
import ./kml_shapes { kml_tag }
import ./plain_text { Prose, Words }
import ./sharing { Level }
import ./sheet { BadRow, Sheet }

pub type Refusal =
  | zipped
  | not_xml(reason: Text)
  | not_kml
  | unknown_level(path: Text, level: Text)
  | unread_field(path: Text, field: Text)
  | bad_coordinates(path: Text)
  | stray_coordinates(path: Text)
  | crosses_meridian(path: Text)
  | bad_row(BadRow)

pub fn Refusal.message(self) -> Text {
  match self {
    :zipped => "this is a KMZ or another zip file; save the map as KML"
    :not_xml(reason) => "the XML can't be read: {reason}"
    :not_kml => "this isn't a KML map"
    :unknown_level(path, level) =>
      "\"{path}\" has the sharing level \"{level}\"; use public, restricted or withheld"
    :unread_field(path, field) =>
      "\"{path}\" has a field \"{field}\" that isn't read as its level; "
        + "a level must be named \"sharing\" and be a value in ExtendedData"
    :bad_coordinates(path) => "\"{path}\" has coordinates that aren't a longitude and a latitude"
    :stray_coordinates(path) =>
      "\"{path}\" has coordinates that aren't in a proper point, line or polygon; redraw it"
    :crosses_meridian(path) => "\"{path}\" crosses the 180th meridian; split it in two there"
    :bad_row(bad) => bad.message()
  }
}

pub fn read(source: [u8], sheet: Sheet = Sheet.of([])) -> HeritageMap {
  claim if succeeds {
    every place in result.places { stays_on_the_grid(place) }
  }

  // Each row is applied to all that has its path, and none is left with nothing to apply to.
  claim if succeeds {
    has_its_rows(result, sheet) and every row in sheet.rows { row.fits(result) }
  }

  claim if succeeds {
    every row in sheet.rows {
      every name in row.other_names { result.sheet_names_for(row.path).has(name) }
    }
  }

  // The harm: a place is exposed, though staff have protected it in the sheet.
  claim if succeeds {
    every place in result.places {
      every row in sheet.rows {
        if row.path == place.label.path and sharing.parse_level(row.level) is some(level) {
          place.level().strictness >= level.strictness
        }
      }
    }
  }

  if source.starts_with("PK") { fail Refusal.zipped }
  root = ElementTree.parse(source) catch e { fail Refusal.not_xml(e.reason) }
  if kml_tag(root) != "kml" { fail Refusal.not_kml }

  var map = HeritageMap {}
  read_children(edit map, root, sheet, "", [], is_misplaced: false)
  map.sheet_names = sheet.names
  if sheet.first_bad_row(map) is some(bad) { fail Refusal.bad_row(bad) }
  map
}

// No stretch of a restricted shape spans more than half the globe.
spec fn stays_on_the_grid(place: Place) -> Bool {
  place.level() != :restricted
    or every shape in place.shapes { not geometry.has_long_stretch(shape) }
}

spec fn has_its_rows(map: HeritageMap, sheet: Sheet) -> Bool {
  (every place in map.places { sheet.is_applied_to(place.label, place.own_levels) })
    and every folder in map.folders { sheet.is_applied_to(folder.label, folder.levels) }
}

type Role = folder | place | other

// Overlays, links and tours count as places, so that their names are protected too.
table role(tag: Str) -> Role {
  "Document" or "Folder"               => :folder
  "Placemark" or "GroundOverlay" or "PhotoOverlay" or "ScreenOverlay" => :place
  "NetworkLink" or "gx:Tour" or "Tour" => :place
  else                                 => :other
}

// `enclosing` has the levels of the parent and of all that's around it.
fn read_children(
  edit map: HeritageMap,
  parent: Element,
  sheet: Sheet,
  parent_path: Str,
  enclosing: [Level],
  is_misplaced: Bool,
) {
  claim if every place in (old map).places { stays_on_the_grid(place) } {
    every place in map.places { stays_on_the_grid(place) }
  }

  claim if has_its_rows(old map, sheet) { has_its_rows(map, sheet) }

  for element in parent.children {
    match role(kml_tag(element)) {
      :folder => {
        label = read_label(element, parent_path)
        refuse_unread_fields(element, label.path, :folder)
        levels = enclosing + read_levels(element, sheet, label.path)
        prove sheet.is_applied_to(label, levels)
        map.paths.push(label.path)
        map.folders.push(Folder { label, levels })
        read_children(edit map, element, sheet, label.path, levels, is_misplaced)
      }
      :place => {
        place = read_place(element, sheet, parent_path, enclosing, is_misplaced)
        map.paths.push(place.label.path)
        map.places.push(place)
        read_children(edit map, element, sheet, parent_path, [:withheld], is_misplaced: true)
      }

      // A place in anything but a folder, such as a tour's update, isn't on the map that staff see.
      :other =>
        read_children(edit map, element, sheet, parent_path, [:withheld], is_misplaced: true)
    }
  }
}

fn read_place(
  element: Element,
  sheet: Sheet,
  parent_path: Str,
  enclosing: [Level],
  is_misplaced: Bool,
) -> Place {
  claim if succeeds { stays_on_the_grid(result) }
  claim if succeeds { sheet.is_applied_to(result.label, result.own_levels) }

  label = read_label(element, parent_path)
  shapes = kml_shapes.shapes_in(element) catch _ { fail Refusal.bad_coordinates(label.path) }
  own_levels = read_levels(element, sheet, label.path)
  place = Place { label, own_levels, enclosing_levels: enclosing, shapes, is_misplaced }

  // The review lists a place with no shape, but part of one would go missing unnoticed.
  if place.level() == :restricted
      and not place.shapes.is_empty()
      and kml_shapes.has_stray_coordinates(element, place.vertices()) {
    fail Refusal.stray_coordinates(place.label.path)
  }

  // The grid doesn't wrap, so such a shape's squares would go the long way around and miss it.
  if place.level() == :restricted and place.shapes.any(shape => shape.crosses_180th_meridian()) {
    fail Refusal.crosses_meridian(place.label.path)
  }

  place
}

fn read_label(element: Element, parent_path: Str) -> Label {
  var names = List<Text>(), descriptions = List<Text>(), with_hidden_words = List<Text>()
  for child in element.children {
    match kml_tag(child) {
      "name" => names.push(plain_text.one_line(inner_text(child)))
      "description" => {
        Words { shown, with_hidden } = plain_text.from_html(inner_html(child))
        descriptions.push(shown)
        if take with_hidden is some(more) { with_hidden_words.push(more) }
      }
      else => {}
    }
  }

  name = if names.is_empty() { "" } else { names.remove(0) }
  description = if descriptions.is_empty() { "" } else { descriptions.remove(0) }
  shown = if name.is_empty() { "(no name)" } else { name }
  path = if parent_path.is_empty() { shown } else { "{parent_path} / {shown}" }
  Label {
    path,
    name,
    description,
    extra_names: names,
    extra_descriptions: descriptions,
    with_hidden_words,
  }
}

// All the text, at any depth, since the search would miss a name that was only partly read.
fn inner_text(element: Element) -> Text {
  var prose = Prose()
  add_inner_text(edit prose, element)
  prose.text
}

fn add_inner_text(edit prose: Prose, element: Element) {
  prose.add(element.text)
  for child in element.children {
    is_apart = plain_text.may_stand_apart(child.tag, child.attributes)
    if is_apart { prose.end_word() }
    add_inner_text(edit prose, child)
    if is_apart { prose.end_word() }
    prose.add(child.tail)
  }
}

// Some programs write a description's HTML as elements, without escaping it.
fn inner_html(element: Element) -> Text {
  var source = element.text
  for child in element.children {
    attributes = child.attributes.filter(((name, _)) => plain_text.sets_appearance(name))
    start_tag = editing.written(html.Tag { name: child.tag, attributes })
    source.add("{start_tag}{inner_html(child)}</{child.tag}>{child.tail}")
  }

  source
}

// A misspelled level is refused, since ignoring one on a folder could expose what's in it.
fn read_levels(feature: Element, sheet: Sheet, path: Str) -> List<Level> {
  claim if succeeds {
    every level in sheet.levels_for(path) { result.has(level) }
  }

  var levels = sheet.levels_for(path)
  for fields in feature.children {
    if kml_tag(fields) != "ExtendedData" { continue }
    for value in sharing_values(fields) {
      if value.is_blank() { continue }
      levels.push(sharing.parse_level(value) else fail Refusal.unknown_level(path, value.trim()))
    }
  }

  levels
}

// KML has three ways to write a field: <Data name="sharing"><value>, <SimpleData name="sharing">
// inside <SchemaData>, and an element of one's own, such as <office:sharing>.
fn sharing_values(element: Element) -> List<Text> {
  if not is_level_field(element) {
    return element.children.flat_map(child => sharing_values(child))
  }

  var values: List<Text> = [element.text]
  for child in element.children {
    if child.tag != "displayName" { values.push(inner_html(child)) }
    values.push(child.tail)
  }

  values
}

fn field_names(element: Element) -> [Str; 2] { [element.attribute("name") else "", element.tag] }

fn is_level_field(element: Element) -> Bool {
  field_names(element).any(name => name.trim().equals_no_case_ascii("sharing"))
}

// Where an element is in a folder. A schema's columns and a description's HTML have names too, but
// they aren't data fields.
type Within = folder | extended_data | schema_or_html | other

table Within.after(self, tag: Str) -> Within {
  :folder | "ExtendedData"            => :extended_data
  _       | "Schema" or "description" => :schema_or_html
  :folder | _                         => :other
  _       | _                         => self
}

// Staff may have meant such a field as the folder's level, and ignoring it could expose what's in
// the folder. A place needs no such care, since it's withheld if no level is read.
fn refuse_unread_fields(parent: Element, path: Str, parent_within: Within) {
  for element in parent.children {
    tag = kml_tag(element)
    if role(tag) != :other { continue }
    within = parent_within.after(tag)
    is_field = within != :schema_or_html or element.tag is "Data" | "SimpleData"
    if is_field
        and field_names(element).first_where(name => name.lower_ascii().contains("sharing"))
          is some(name)
        and not (within == :extended_data and is_read_as_level(element)) {
      fail Refusal.unread_field(path, name)
    }

    refuse_unread_fields(element, path, within)
  }
}

// A blank field is no level, but <Data name="sharing" value="withheld"/> only looks blank.
fn is_read_as_level(field: Element) -> Bool {
  is_level_field(field)
    and (sharing_values(field).any(value => not value.is_blank())
      or field.attributes.all(((name, _)) => name is "name" | "id"))
}
