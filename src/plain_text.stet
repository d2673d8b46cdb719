// A KML description is HTML, whose links, pictures and comments can point at protected places. So
// only its words are ever kept.
import html
import unicode
import html/appearance

// Returns the words on the page, with a line for each line, paragraph or table cell.
pub fn from_html(source: Str) -> Text {
  var text = "", is_code = false
  for token in html.tokenizer(source) {
    match token {
      :start(tag) => {
        is_code = holds_code(tag.name)
        if appearance.separates_words(tag.name) { text.push('\n') }
      }
      :end(name) => {
        is_code = false
        if appearance.separates_words(name) { text.push('\n') }
      }
      :text(words) => if not is_code { text.add(words) }
      :comment(_) => {}
    }
  }

  text.lines().map(line => one_line(line)).filter(line => not line.is_empty()).join("\n")
}

// The tokenizer passes on all that's in these elements as text, with any markup still in it.
table holds_code(tag: Str) -> Bool {
  "script" or "style" or "iframe" or "noscript" or "noembed" or "noframes" => true
  "title" or "textarea" or "xmp" or "plaintext" => true
  else => false
}

pub fn one_line(text: Str) -> Text { unicode.words(text).join(" ") }
