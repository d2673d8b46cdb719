<?xml version="1.0" encoding="UTF-8"?>
<!-- A map as Google Earth saves it, with no data fields. Every place in it is made up. -->
<kml xmlns="http://www.opengis.net/kml/2.2">
<Document>
  <name>Map</name>
  <Folder>
    <name>Visitors</name>
    <Placemark>
      <name>Overlook</name>
      <description>Near Eagle Rock</description>
      <Point><coordinates>-100.45,40.21,0</coordinates></Point>
    </Placemark>
    <Placemark>
      <name>Museum, main hall</name>
      <description>Open weekdays</description>
      <Point><coordinates>-100.43,40.23,0</coordinates></Point>
    </Placemark>
  </Folder>
  <Folder>
    <name>Sites</name>
    <Placemark>
      <name>Site 4</name>
      <Point><coordinates>-100.511,40.253,0</coordinates></Point>
    </Placemark>
    <Placemark>
      <name>Untitled Placemark</name>
      <Point><coordinates>-100.611,40.353,0</coordinates></Point>
    </Placemark>
    <Placemark>
      <name>Untitled Placemark</name>
      <Point><coordinates>-100.711,40.453,0</coordinates></Point>
    </Placemark>
  </Folder>
</Document>
</kml>
