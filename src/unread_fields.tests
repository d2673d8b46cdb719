import ./kml_reader { levels, read }
import ./samples { folder, kml, placemark, sharing_field }

// A way to write a data field.
type FieldForm = with_value | simple | array | own_tag | own_name | in_attribute

fn FieldForm.of(self, name: Str, value: Str) -> Text {
  match self {
    :with_value => "<Data name=\"{name}\"><value>{value}</value></Data>"
    :simple => "<SimpleData name=\"{name}\">{value}</SimpleData>"
    :array => "<SimpleArrayData name=\"{name}\"><value>{value}</value></SimpleArrayData>"
    :own_tag => "<{name}>{value}</{name}>"
    :own_name => "<o:field xmlns:o=\"urn:office\" name=\"{name}\">{value}</o:field>"
    :in_attribute => "<Data name=\"{name}\" value=\"{value}\"/>"
  }
}

table Holder | tag: Str {
  extended   | "ExtendedData"
  misspelled | "extendeddata"
  schema     | "SchemaData"
  old        | "Metadata"
  style      | "Style"
}

type Holders = List<Holder> where it.size <= 3
type Letter = u8 where it is 'a'..='z' | 'A'..='Z' | '_'

fn spelled(letters: [Letter]) -> Text { letters.map(letter => "{Char(letter)}").join("") }

// The claims start from the levels as they were read, so this starts from the fields in the file.
test "a folder's field with sharing in its name sets its level, or is named in a refusal" (
  form: FieldForm,
  holders: Holders,
  affixes: (List<Letter>, List<Letter>),
  capitals: [Bool; 7],
  has_other_level: Bool,
) {
  word = spelled(List.filled_by(7, at => if capitals[at] { "SHARING"[at] } else { "sharing"[at] }))
  name = each(word, spelled(affixes.0) + word + spelled(affixes.1))
  var field = form.of(name, "withheld")
  for holder in holders { field = "<{holder.tag}>{field}</{holder.tag}>" }

  tag = each("Folder", "Document")
  other = sharing_field(if has_other_level { "public" } else { "" })
  graves = "<{tag}><name>Graves</name>{other}{placemark("a", "public")}{field}</{tag}>"
  is_level = name == word and holders.last() == :extended and form != :in_attribute
  found = levels(folder("Sites", "", graves)) catch e {
    expect not is_level
    expect e.message().starts_with("\"Sites / Graves\" has a field \"{name}\"")
    return
  }

  expect is_level and found == [:withheld]
}

test "a field is found in a folder's description or schema too" {
  tag = each("description", "Schema")
  field = each(FieldForm.with_value, FieldForm.simple).of("sharing", "withheld")
  expect read(kml(folder("Graves", "", "<{tag}>{field}</{tag}>"))) fails _
}

test "what isn't a folder's own unread field doesn't refuse the map" {
  notes = `<ExtendedData><Data name="sharing notes"><value>withheld</value></Data></ExtendedData>`
  other = each(
    `<Schema name="sharing"><SimpleField name="sharing level" type="string"/></Schema>`,
    `<description><p><a name="sharing">Sharing</a> is by request</p></description>`,
    `<Style id="sharing"/>`,
    `<ExtendedData><Data name="notes"><value>sharing</value></Data></ExtendedData>`,
    `<ExtendedData><Data name="sharing" id="a"><value> </value></Data></ExtendedData>`,
    "<Update><Placemark>{notes}</Placemark><GroundOverlay>{notes}</GroundOverlay></Update>",
  )
  expect levels(folder("Sites", "", placemark("a", "public", notes) + other))[0] == :public
}
