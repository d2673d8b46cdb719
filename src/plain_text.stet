// A KML description is HTML, whose links, pictures and comments can point at protected places. So
// only its words are ever kept.
import html
import unicode
import html/appearance
import ./hiding

pub data Words {
  shown: Text,         // what everyone sees, which is all that may be copied
  with_hidden: Text?,  // what some viewers show, if that's more, which is only for the search
}

pub fn from_html(source: Str) -> Words {
  tokens = html.tokens(source)
  audiences = hiding.audiences(tokens)
  shown = words_in(tokens, at => audiences[at] == :everyone)
  if not audiences.has(:some_viewers) { return Words { shown, with_hidden: none } }

  more = words_in(tokens, at => audiences[at] != :nobody)
  Words { with_hidden: if more != shown { more } else { none }, shown }
}

// Returns the words of the texts that are kept, with a line for each line, paragraph or table cell.
fn words_in(tokens: [html.Token], is_kept: fn(Size) -> Bool) -> Text {
  var prose = Prose()

  // An end tag has no attributes, so it ends a word if any start tag of its name has.
  var apart = Set<Text>()
  for at, token in tokens {
    match token {
      :start(tag) => {
        if appearance.separates_words(tag.name) { prose.add("\n") }
        if may_stand_apart(tag.name, tag.attributes) {
          apart.add(tag.name)
          prose.end_word()
        }
      }
      :end(name) => {
        if appearance.separates_words(name) { prose.add("\n") }
        if apart.has(name) { prose.end_word() }
      }
      :text(words) => if is_kept(at) { prose.add(words) }
      :comment(_) => {}
    }
  }

  prose.text.lines().map(line => one_line(line)).filter(line => not line.is_empty()).join("\n")
}

// The search misses a name that's run into the next word, but not one with a space too many. So an
// element counts as apart from its neighbors unless it can only change how their letters look.
pub fn may_stand_apart(tag: Str, attributes: [(Text, Text)]) -> Bool {
  is_lettering = tag is "b" | "strong" | "i" | "em" | "u" | "s" | "font"
  not is_lettering or attributes.any(((name, _)) => sets_appearance(name))
}

pub fn sets_appearance(attribute: Str) -> Bool {
  attribute.lower_ascii() is "style" | "class" | "id" | "hidden"
}

// Text that's put together from the pieces between tags.
pub type Prose { pub readonly text: Text = "", is_word_ended: Bool = false }

pub fn Prose.new() -> Prose { Prose {} }

pub fn Prose.end_word(edit self) { @is_word_ended = true }

pub fn Prose.add(edit self, piece: Str) {
  if piece.is_empty() { return }
  if @is_word_ended and would_join(@text, piece) { @text.push(' ') }
  @text.add(piece)
  @is_word_ended = false
}

// The search parts a digit from a letter by itself, so "19<sup>th</sup>" needs no space.
fn would_join(before: Str, after: Str) -> Bool {
  last = before.last_bytes(4).chars.last() else return false
  first = after.chars.first() else return false
  (unicode.is_digit(last) and unicode.is_digit(first))
    or (is_letter_or_accent(last) and is_letter_or_accent(first))
}

fn is_letter_or_accent(c: Char) -> Bool {
  unicode.is_letter(c) or unicode.category(c) is :nonspacing_mark | :spacing_mark | :enclosing_mark
}

pub fn one_line(text: Str) -> Text { unicode.words(text).join(" ") }
