import ./kml_reader { read }
import ./samples { description, kml, placemark }

fn words_of(description_element: Str) -> Text {
  read(kml(placemark("a", "public", description_element))).places[0].label.description
}

test "a description's HTML needn't be escaped" {
  place = placemark("a", "", "<description>A <b>tall</b> rock<p>Steep</p></description>")
  expect read(kml(place)).places[0].label.description == "A tall rock\nSteep"
}

test "hidden words are dropped from HTML that isn't escaped" {
  hidden = each(`<div style="display:none">graves behind</div>`, `<p hidden="">graves behind</p>`)
  expect words_of("<description>Museum{hidden}</description>") == "Museum"
}

table Markup | tag: Str | attributes: Str {
  bold       | "b"      | ""
  floated    | "b"      | ` style="float: left"`
  classed    | "i"      | ` class="icon"`
  link       | "a"      | ` href="graves.html" title="&quot;&gt;graves"`
  paragraph  | "p"      | ""
  hidden     | "p"      | ` hidden=""`
  not_shown  | "div"    | ` style='font-family: "A>B"; display: none'`
  invisible  | "SPAN"   | ` STYLE="visibility: hidden"`
}

type Piece = word(u8) | open(Markup) | close
type Pieces = List<Piece> where it.size <= 190

test "a description reads the same as elements as it does in CDATA" (pieces: Pieces) {
  var html = "", open = List<Markup>()
  for piece in pieces {
    match piece {
      :word(number) => html.add("{number}")
      :open(markup) => {
        html.add("<{markup.tag}{markup.attributes}>")
        open.push(markup)
      }
      :close => if open.pop() is some(markup) { html.add("</{markup.tag}>") }
    }
  }

  html += open.reversed().map(markup => "</{markup.tag}>").join("")
  expect words_of("<description>{html}</description>") == words_of(description(html))
}
