// Parses XML with Python's xml.etree.ElementTree. element_tree.py answers the port, in a sandbox
// with no files or network. It knows nothing of KML, so every decision about sharing is made here.

// Comments and processing instructions are gone.
pub data Element {
  namespace: Text,
  tag: Text,
  attributes: List<(Text, Text)>,  // each one's name and value
  text: Text,                      // what comes before its first child
  tail: Text,                      // what comes after it, before its next sibling
  children: List<Element>,
}

pub fn Element.attribute(self, name: Str) -> Str? {
  found = try @attributes.first_where(attribute => attribute.0 == name)
  found.1
}

pub data Malformed { reason: Text }

pub port ElementTree {
  parse(source: [u8]) readonly -> Element fails Malformed
}
