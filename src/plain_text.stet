// A KML description is HTML, whose links, pictures and comments can point at protected places. So
// only its words are ever kept.
import html
import unicode
import html/appearance
import ./hiding

// Returns the words that every reader sees, which are the only ones to copy. If some readers see
// more, a second text has those too, since a name in them is still worth searching for.
pub fn html_readings(source: Str) -> List<Text> {
  tokens = html.tokens(source)
  hidden = hiding.hidden_texts(tokens)
  var found: List<Text> = [words_in(tokens, except: hidden)]
  if not hidden.is_empty() { found.push_unique(words_in(tokens, except: Set())) }
  found
}

// Returns the words that a reader may see, with a line for each line, paragraph or table cell.
fn words_in(tokens: [html.Token], except: Set<Size>) -> Text {
  // Text is skipped while any of the elements in `unseen` is open. They all have the same tag.
  var prose = Prose(), unseen = List<Text>()

  // An end tag has no attributes, so it ends a word if any start tag of its name has.
  var apart = Set<Text>()
  for at, token in tokens {
    match token {
      :start(tag) => {
        is_skipped = if unseen.last() is some(name) { name == tag.name } else { is_unseen(tag) }
        if is_skipped { unseen.push(tag.name) }
        if appearance.separates_words(tag.name) { prose.add("\n") }
        if may_stand_apart(tag.name, tag.attributes) {
          apart.add(tag.name)
          prose.end_word()
        }
      }
      :end(name) => {
        if unseen.last() == name { _ = unseen.pop() }
        if appearance.separates_words(name) { prose.add("\n") }
        if apart.has(name) { prose.end_word() }
      }
      :text(words) => if unseen.is_empty() and not except.has(at) { prose.add(words) }
      :comment(_) => {}
    }
  }

  prose.text.lines().map(line => one_line(line)).filter(line => not line.is_empty()).join("\n")
}

// The search misses a name that's run into the next word, but not one with a space too many. So an
// element counts as apart from its neighbors unless it can only change how their letters look.
pub fn may_stand_apart(tag: Str, attributes: [(Text, Text)]) -> Bool {
  is_lettering = tag is "b" | "strong" | "i" | "em" | "u" | "s" | "font"
  not is_lettering or attributes.any(((name, _)) => sets_appearance(name))
}

pub fn sets_appearance(attribute: Str) -> Bool {
  attribute.lower_ascii() is "style" | "class" | "id" | "hidden"
}

// Text that's put together from the pieces between tags.
pub type Prose { pub readonly text: Text = "", is_word_ended: Bool = false }

pub fn Prose.new() -> Prose { Prose {} }

pub fn Prose.end_word(edit self) { @is_word_ended = true }

pub fn Prose.add(edit self, piece: Str) {
  if piece.is_empty() { return }
  if @is_word_ended and would_join(@text, piece) { @text.push(' ') }
  @text.add(piece)
  @is_word_ended = false
}

// The search parts a digit from a letter by itself, so "19<sup>th</sup>" needs no space.
fn would_join(before: Str, after: Str) -> Bool {
  last = before.last_bytes(4).chars.last() else return false
  first = after.chars.first() else return false
  (unicode.is_digit(last) and unicode.is_digit(first))
    or (is_letter_or_accent(last) and is_letter_or_accent(first))
}

fn is_letter_or_accent(c: Char) -> Bool {
  unicode.is_letter(c) or unicode.category(c) is :nonspacing_mark | :spacing_mark | :enclosing_mark
}

// No viewer shows what's in such an element.
fn is_unseen(tag: html.Tag) -> Bool {
  if html.is_void(tag.name) { return false }
  style = appearance.read_style(tag.get("style") else "", tag.get("hidden"))
  holds_code(tag.name) or style.is_displayed == false or style.is_invisible
}

// The tokenizer passes on all that's in these elements as text, with any markup still in it.
table holds_code(tag: Str) -> Bool {
  "script" or "style" or "iframe" or "noscript" or "noembed" or "noframes" => true
  "title" or "textarea" or "xmp" or "plaintext" => true
  else => false
}

pub fn one_line(text: Str) -> Text { unicode.words(text).join(" ") }
