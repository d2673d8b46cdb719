// Parses XML with Python's xml.etree.ElementTree. element_tree.py answers the port, in a sandbox
// with no files or network. It knows nothing of KML, so every decision about sharing is made here.

// Comments and processing instructions are gone, and so are all attributes but `name`.
pub data Element {
  namespace: Text,
  tag: Text,
  name_attribute: Text,
  text: Text,  // what comes before its first child
  tail: Text,  // what comes after it, before its next sibling
  children: List<Element>,
}

pub data Malformed { reason: Text }

pub port ElementTree {
  parse(source: [u8]) readonly -> Element fails Malformed
}
