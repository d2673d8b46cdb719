// The ways that the search reads a text.
//
// Plain text may still have tags in it, or escapes such as &#39; and %20, and people read through
// those. But it may only look that way, as "<north side>" and "100%Eagle" do, so the text is also
// searched with its tags left in, and with its escapes left as they are.
import codec
import html
import unicode
import ./plain_text

pub fn of(text: Str) -> List<Text> {
  if not text.has('<') and not text.has('&') and not text.has('%') { return [text] }

  words = plain_text.from_html(text)
  var forms: List<Text> = [words.shown]
  if words.with_hidden is some(more) { forms.push(more) }

  var found: List<Text> = [text]
  for form in forms + [html.unescape(text), text] {
    // A mail scanner escapes a link again, to put it inside its own.
    once = without_percent_escapes(form)
    for reading in [once, without_percent_escapes(once), form] { found.push_unique(reading) }
  }

  found
}

// Returns the same words, with nothing that `of` would take for a tag or an escape.
pub fn with_one_reading(text: Str) -> Text {
  unicode.split_where(text, c => c is '<' | '&' | '%').join(" ")
}

// Unlike `percent_decode`, this allows for a % that doesn't begin an escape.
fn without_percent_escapes(text: Str) -> Text {
  parts = text.split('%').list()
  var bytes = copy parts[0].bytes
  for part in parts[1..] {
    if part.size >= 2 and codec.from_hex(part.bytes[..2]) is some(escaped) {
      bytes += escaped + part.bytes[2..]
    } else {
      bytes.extend("%{part}")
    }
  }

  bytes.utf8_lossy()
}
