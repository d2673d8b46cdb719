import ./kml_reader { levels }
import ./samples { placemark }

test "a level is read from each kind of data field" {
  field = each(
    `<Data name="Sharing"><displayName>Who sees it</displayName><value> Restricted </value></Data>`,
    `<Data name="sharing">restricted</Data>`,
    `<SchemaData schemaUrl="#s"><SimpleData name="SHARING">restricted</SimpleData></SchemaData>`,
    `<o:sharing xmlns:o="urn:office">restricted</o:sharing>`,
    `<Data name="sharing"><value>public</value></Data><Data name="sharing"><value>restricted</value></Data>`,
  )
  expect levels(placemark("a", "", "<ExtendedData>{field}</ExtendedData>")) == [:restricted]
}

test "a blank level, or another field's value, is no level" {
  other = `<ExtendedData><Data name="access"><value>public</value></Data></ExtendedData>`
  expect levels(placemark("a", " ") + placemark("b", "", other)) == [:withheld, :withheld]
}
