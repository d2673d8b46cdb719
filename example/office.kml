<?xml version="1.0" encoding="UTF-8"?>
<!-- Every place in this map is made up. -->
<kml xmlns="http://www.opengis.net/kml/2.2">
<Document>
  <name>Office map</name>
  <Folder>
    <name>Visitors</name>
    <Placemark>
      <name>Cultural center</name>
      <description><![CDATA[Open <b>weekdays</b>, 9 to 5.<img src="photos/staff.jpg">]]></description>
      <ExtendedData><Data name="sharing"><value>public</value></Data></ExtendedData>
      <Point><coordinates>-100.43,40.215,0</coordinates></Point>
    </Placemark>
    <Placemark>
      <name>River overlook</name>
      <description>Looks north to heron spring.</description>
      <ExtendedData><Data name="sharing"><value>public</value></Data></ExtendedData>
      <Point><coordinates>-100.515,40.225,0</coordinates></Point>
    </Placemark>
  </Folder>
  <Folder>
    <name>Ceremonial sites</name>
    <ExtendedData><Data name="sharing"><value>restricted</value></Data></ExtendedData>
    <Placemark>
      <name>Heron Spring</name>
      <description>Used each year at midsummer.</description>
      <LookAt><longitude>-100.511234</longitude><latitude>40.253789</latitude><range>90</range></LookAt>
      <ExtendedData><Data name="sharing"><value>restricted</value></Data></ExtendedData>
      <Point><coordinates>-100.511234,40.253789,812</coordinates></Point>
    </Placemark>
    <Placemark>
      <name>Old ridge trail</name>
      <!-- The folder is stricter, so this is restricted. -->
      <ExtendedData><Data name="sharing"><value>public</value></Data></ExtendedData>
      <LineString><coordinates>-100.4731,40.2712 -100.4422,40.2935 -100.3917,40.3051</coordinates></LineString>
    </Placemark>
    <Placemark>
      <name>Gathering grounds</name>
      <ExtendedData><Data name="sharing"><value>restricted</value></Data></ExtendedData>
      <Polygon><outerBoundaryIs><LinearRing><coordinates>
        -100.3712,40.2233 -100.3155,40.2281 -100.3068,40.2694 -100.3509,40.2577 -100.3712,40.2233
      </coordinates></LinearRing></outerBoundaryIs></Polygon>
    </Placemark>
    <Placemark>
      <name>Family graves</name>
      <ExtendedData><Data name="sharing"><value>withheld</value></Data></ExtendedData>
      <Point><coordinates>-100.5623,40.3147,0</coordinates></Point>
    </Placemark>
  </Folder>
  <Placemark>
    <name>New survey find</name>
    <Point><coordinates>-100.4051,40.2468,0</coordinates></Point>
  </Placemark>
</Document>
</kml>
