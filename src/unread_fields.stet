// Finds a folder's fields that have "sharing" in their names, but aren't read as its level.
//
// Staff may have meant such a field as the level, and ignoring it could expose what's in the
// folder. A place needs no such care, since it's withheld if no level is read.
import ./element_tree { Element }
import ./kml_levels { field_names, is_read_as_level }
import ./kml_tags { kml_tag, role }

// Returns the name of the first such field.
pub fn first_in(folder: Element) -> Text? { first_below(folder, :folder) }

// Where an element is in a folder. A schema's columns and a description's HTML have names too, but
// they aren't data fields.
type Within = folder | extended_data | schema_or_html | other

table Within.after(self, tag: Str) -> Within {
  :folder | "ExtendedData"            => :extended_data
  _       | "Schema" or "description" => :schema_or_html
  :folder | _                         => :other
  _       | _                         => self
}

fn first_below(parent: Element, parent_within: Within) -> Text? {
  for element in parent.children {
    tag = kml_tag(element)
    if role(tag) != :other { continue }
    within = parent_within.after(tag)
    is_field = within != :schema_or_html or element.tag is "Data" | "SimpleData"
    if is_field
        and field_names(element).first_where(name => name.lower_ascii().contains("sharing"))
          is some(name)
        and not (within == :extended_data and is_read_as_level(element)) {
      return name
    }

    if first_below(element, within) is some(name) { return name }
  }

  none
}
