// Reads the sharing levels in the data fields of a place or a folder.
import ./element_tree { Element }
import ./kml_labels
import ./kml_tags { kml_tag }
import ./sharing { Level }

pub data UnknownLevel { text: Text }

// A misspelled level fails, since ignoring one on a folder could expose what's in it.
pub fn levels_of(feature: Element) -> List<Level> {
  var levels = List<Level>()
  for fields in feature.children {
    if kml_tag(fields) != "ExtendedData" { continue }
    for value in sharing_values(fields) {
      if value.is_blank() { continue }
      levels.push(sharing.parse_level(value) else fail UnknownLevel { text: value.trim() })
    }
  }

  levels
}

// KML has three ways to write a field: <Data name="sharing"><value>, <SimpleData name="sharing">
// inside <SchemaData>, and an element of one's own, such as <office:sharing>.
fn sharing_values(element: Element) -> List<Text> {
  if not is_level_field(element) {
    return element.children.flat_map(child => sharing_values(child))
  }

  var values: List<Text> = [element.text]
  for child in element.children {
    if child.tag != "displayName" { values.push(kml_labels.inner_html(child)) }
    values.push(child.tail)
  }

  values
}

pub fn field_names(element: Element) -> [Str; 2] {
  [element.attribute("name") else "", element.tag]
}

fn is_level_field(element: Element) -> Bool {
  field_names(element).any(name => name.trim().equals_no_case_ascii("sharing"))
}

// A blank field is no level, but <Data name="sharing" value="withheld"/> only looks blank.
pub fn is_read_as_level(field: Element) -> Bool {
  is_level_field(field)
    and (sharing_values(field).any(value => not value.is_blank())
      or field.attributes.all(((name, _)) => name is "name" | "id"))
}
