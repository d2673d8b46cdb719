// Writes the shared file. It has none of the office's folders, whose names and order tell too much.
part proofs/consultation, proofs/secrecy

import markup
import ./areas
import ./disclosure { Disclosure, PublicPlace }
import ./shapes { Polygon, Position, Shape }

const area_notice = "Consult the Tribal Historic Preservation Office before planning work here."

// See-through orange. KML gives a color as alpha, blue, green and red.
const area_line = "<LineStyle><color>ff0a5ad9</color><width>2</width></LineStyle>"
const area_fill = "<PolyStyle><color>550a5ad9</color></PolyStyle>"

pub fn write(disclosure: Disclosure) -> Text {
  var consultation_areas = ""
  for at, area in areas.outline(disclosure.squares) {
    consultation_areas.add(area_placemark(at + 1, area))
  }

  public_places = disclosure.places.map(place => public_placemark(place)).join("")
  """
    <?xml version="1.0" encoding="UTF-8"?>
    <kml xmlns="http://www.opengis.net/kml/2.2">
    <Document>
      <name>Consultation map</name>
      <Style id="area">{area_line}{area_fill}</Style>
      <Folder>
        <name>Consultation areas</name>{consultation_areas}
      </Folder>
      <Folder>
        <name>Public places</name>{public_places}
      </Folder>
    </Document>
    </kml>

    """
}

fn area_placemark(number: Int, area: Polygon) -> Text {
  placemark_element([
    "<name>Consultation area {number}</name>",
    "<description>{area_notice}</description>",
    "<styleUrl>#area</styleUrl>",
    polygon_element(area),
  ])
}

fn public_placemark(place: PublicPlace) -> Text {
  var elements = List<Text>()
  if not place.name.is_empty() { elements.push("<name>{escape(place.name)}</name>") }
  if not place.description.is_empty() {
    // A viewer reads a description as HTML, so it's escaped once for that, and again for the XML.
    html = place.description.lines().map(line => escape(line)).join("<br>")
    elements.push("<description>{escape(html)}</description>")
  }

  geometry = place.shapes.map(shape => shape_element(shape)).join("")
  elements.push(
    if place.shapes.size == 1 { geometry } else { "<MultiGeometry>{geometry}</MultiGeometry>" }
  )
  placemark_element(elements)
}

fn placemark_element(elements: [Text]) -> Text {
  lines = elements.map(element => "\n      {element}").join("")
  "\n    <Placemark>{lines}\n    </Placemark>"
}

fn escape(text: Str) -> Text {
  escaped: Html = "{text}"
  escaped.xml()
}

// Makes a line follow the ground, where it would otherwise cut through hills.
const tessellate = "<tessellate>1</tessellate>"

fn shape_element(shape: Shape) -> Text {
  match shape {
    :point(position) => "<Point>{coordinates([position])}</Point>"
    :line(positions) => "<LineString>{tessellate}{coordinates(positions)}</LineString>"
    :polygon(polygon) => polygon_element(polygon)
  }
}

fn polygon_element(polygon: Polygon) -> Text {
  holes = polygon.holes.map(hole => boundary("innerBoundaryIs", hole)).join("")
  "<Polygon>{tessellate}{boundary("outerBoundaryIs", polygon.outer)}{holes}</Polygon>"
}

fn boundary(tag: Str, ring: [Position]) -> Text {
  "<{tag}><LinearRing>{coordinates(ring)}</LinearRing></{tag}>"
}

fn coordinates(positions: [Position]) -> Text {
  "<coordinates>{shapes.format_coordinates(positions)}</coordinates>"
}
