// Tells what an XML element is in KML.
import ./element_tree { Element }

// Returns the tag if it's KML's, or "gx:" and the tag if it's one of Google's extensions. Any other
// vocabulary's tag is "", so that its <name>, say, isn't taken for KML's.
pub fn kml_tag(element: Element) -> Text {
  vocabulary = element.namespace.trim_prefix("http://").trim_prefix("https://")
  if vocabulary.starts_with("www.google.com/kml/ext/") { return "gx:{element.tag}" }
  is_kml = vocabulary.is_empty()
    or vocabulary.starts_with("www.opengis.net/kml/")
    or vocabulary.starts_with("earth.google.com/kml/")
  if is_kml { element.tag } else { "" }
}

pub type Role = folder | place | other

// Overlays, links and tours count as places, so that their names are protected too.
pub table role(tag: Str) -> Role {
  "Document" or "Folder"               => :folder
  "Placemark" or "GroundOverlay" or "PhotoOverlay" or "ScreenOverlay" => :place
  "NetworkLink" or "gx:Tour" or "Tour" => :place
  else                                 => :other
}
