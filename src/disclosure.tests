import ./heritage_map
import ./kml_reader
import ./samples { Escape, Frames, description, framed, kml, placemark, point, sharing_field }

// Returns the name and the description of each place in the map's copy.
fn copied_text(body: Str) -> List<(Text, Text)> {
  disclose(kml_reader.read(kml(body))).places.map(place => (place.name, place.description))
}

// The same, for a map with a withheld place named `secret`, and a public one.
fn copied_beside(secret: Str, name: Str, html: Str) -> List<(Text, Text)> {
  public = placemark(name, "public", description(html) + point("1,2"))
  copied_text(public + placemark(secret, "withheld", point("3,4")))
}

test "a public description that names a protected place is left out" {
  html =
    each("Just north of Eagle Rock.", "Eagle <b>Ro</b>ck", "&#69;agle&nbsp;Rock", "Eagle<br>Rock")
  expect copied_beside("Eagle Rock", "Overlook", html) == [("Overlook", "")]
}

test "so is a public name, while other text stays" {
  expect copied_beside("Eagle Rock", "Eagle Rock trail", "Open in summer")
    == [("", "Open in summer")]
  expect copied_beside("Eagle Rock", "Eagle Creek", "A rock garden")
    == [("Eagle Creek", "A rock garden")]
}

test "a protected name is left out though it's written with tags or escapes" {
  (secret, name, html) = each(
    ("<![CDATA[<b>Eagle Rock</b>]]>", "", "Near Eagle Rock"),
    ("<![CDATA[Coyote&#39;s Den]]>", "", "Near Coyote's Den"),
    ("Eagle Rock", "<![CDATA[Eagle <i>Rock</i> trail]]>", ""),
    ("Eagle Rock", "", "See https://example.org/sites/Eagle%20Rock.pdf"),
    ("Eagle Rock", "", "Near Eagle&amp;nbsp;Rock"),
  )
  expect copied_beside(secret, name, html) == [("", "")]
}

test "a protected name is left out where only markup parts it from its neighbors" {
  (secret, name, html) = each(
    ("Eagle Rock", "", `<span style="display:block">Eagle Rock</span><span>open daily</span>`),
    ("Eagle Rock", "", `near<img src="pin.png">eagle rock`),
    ("Eagle Rock", "path to<br/>eagle rock", ""),
    ("45KI123", "", "See 45KI123<sup>1</sup>"),
    ("45KI123", "", "See 45KI123¹"),
    ("Eagle Rock", "EAGLE ROCK™", ""),
  )
  expect copied_beside(secret, name, html) == [("", "")]
}

// The claims take a text's words as given. So this spells each character of a name in any way that
// a viewer or a browser would show as that character.
data Encoding { escape: Escape, is_bold: Bool }
type Character = u8 where it is 'A'..='Z' | 'a'..='z' | '0'..='9' | ' '
type Encoded = List<(Character, Encoding, Encoding)>

fn Encoding.of(self, c: Char) -> Text {
  if @is_bold { "<b>{@escape.of(c)}</b>" } else { @escape.of(c) }
}

fn element(field: heritage_map.Field, text: Str) -> Text {
  "<{field.name}><![CDATA[{text}]]></{field.name}>"
}

test "no encoding of a protected text is copied, however the protected one is encoded" (
  first: (Encoding, Encoding),
  rest: Encoded,
  protected_field: heritage_map.Field,
  public_field: heritage_map.Field,
) {
  secret = first.0.of('É') + rest.map(((c, encoding, _)) => encoding.of(Char(c))).join("")
  written = first.1.of('É') + rest.map(((c, _, encoding)) => encoding.of(Char(c))).join("")
  public = element(public_field, "Past {written} and on") + sharing_field("public") + point("1,2")
  body = "<Placemark>{element(protected_field, secret)}</Placemark><Placemark>{public}</Placemark>"
  expect copied_text(body) == [("", "")]
}

test "no protected name is copied in a link, however it's escaped and whatever is around it" (
  first: Escape,
  rest: List<(Character, Escape)>,
  frames: Frames,
) {
  secret = "É" + rest.map(((c, _)) => "{Char(c)}").join("")
  link = framed(first.of('É') + rest.map(((c, escape)) => escape.of(Char(c))).join(""), frames)
  escaped = link.replace("&", "&amp;").replace("<", "&lt;").replace(">", "&gt;")
  (name, html) = each((escaped, ""), ("", escaped))
  expect copied_beside(secret, name, html) == [("", "")]
  expect copied_beside("Other {secret}", name, html) != [("", "")]
}

test "words that only some viewers show are searched for, and searched in a name" {
  html = each(
    `<span style="visibility:collapse">Eagle <b>Ro</b>ck</span>`,
    `<div hidden="until-found">Eagle <b>Ro</b>ck</div>`,
    "<div hidden><p>Note</div>Eagle <b>Ro</b>ck",
  )
  expect copied_beside("Eagle Rock", "<![CDATA[{html}]]>", "") == [("", "")]

  protected = each("<name><![CDATA[{html}]]></name>", description(html))
  public = placemark("", "public", description("Near Eagle Rock") + point("1,2"))
  expect copied_text("<Placemark>{protected}</Placemark>{public}") == [("", "")]
}

// A style sheet can set any element apart, so only bold and the like are known to leave no gap.
test "no element that's set apart runs a protected name into the words around it" (
  letters: List<Letter>,
  is_in_name: Bool,
) {
  (tag, attributes) = each(
    ("x{letters.map(letter => "{Char(letter)}").join("")}x", ""),
    ("span", ""),
    ("a", ""),
    ("sup", ""),
    ("q", ""),
    ("b", ` style="float:left"`),
    ("i", ` class="icon"`),
  )
  (open, close) = ("<{tag}{attributes}>", "</{tag}>")
  html = each("by{open}site 12{close}3", "{open}by{close}site 12{open}3{close}")
  copied = if is_in_name {
    copied_beside("Site 12", each(html, "<![CDATA[{html}]]>"), "")
  } else {
    copied_beside("Site 12", "", html)
  }

  expect copied == [("", "")]
}

type Letter = u8 where 'a' <= it <= 'z'

test "a public place shares only its first name and description, and the others aren't secret" {
  more = description("Open daily") + "<name>Open</name>" + description("Museum") + point("1,2")
  expect copied_text(placemark("Museum", "public", more)) == [("Museum", "Open daily")]
}
