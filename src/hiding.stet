// Decides who sees each part of a description, since viewers differ in what they hide.
import html
import html/appearance

pub type Audience =
  | everyone
  | some_viewers  // A viewer may hide it from staff, who then can't have approved it.
  | nobody

// Returns the audience of each token.
pub fn audiences(tokens: [html.Token]) -> List<Audience> {
  var found = List<Audience>(), nesting = Nesting {}
  for token in tokens {
    match token {
      :start(tag) => if not html.is_void(tag.name) { nesting.start(tag) }
      :end(name) => nesting.end(name)
      :text(_) | :comment(_) => {}
    }

    found.push(nesting.audience())
  }

  found
}

// What an element does to the words in it.
data Effect {
  hides: Bool,      // its attributes tell at least some viewers to hide them
  is_unseen: Bool,  // no viewer shows them
}

fn Effect.of(tag: html.Tag) -> Effect {
  (style, hidden) = (tag.get("style") else "", tag.get("hidden"))

  // `read_style` knows only what every viewer hides, which leaves out `collapse` and some uses of
  // `hidden`, such as "until-found".
  Effect {
    hides: hidden is not none
      or is_hidden_by(style.lower_ascii().replace("collapse", "hidden"), none),
    is_unseen: holds_code(tag.name) or is_hidden_by(style, hidden),
  }
}

fn is_hidden_by(declarations: Str, hidden: Str?) -> Bool {
  if declarations.is_empty() and hidden is none { return false }
  style = appearance.read_style(declarations, hidden)
  style.is_displayed == false or style.is_invisible
}

// The tokenizer passes on all that's in these elements as text, with any markup still in it.
table holds_code(tag: Str) -> Bool {
  "script" or "style" or "iframe" or "noscript" or "noembed" or "noframes" => true
  "title" or "textarea" or "xmp" or "plaintext" => true
  else => false
}

type State = plain | hiding | ended

// The elements around a token. An end tag belongs to the latest open element of its name.
type Nesting {
  elements: List<State> = [],           // from the outermost one that has an effect
  open: Map<Text, List<Size>> = Map(),  // the indexes of those with each name and no end tag yet
  hiding_count: Int = 0,                // how many elements may still be hiding words
  outermost_unseen: Size? = none,
}

fn Nesting.audience(self) -> Audience {
  if @outermost_unseen is not none { return :nobody }
  if @hiding_count > 0 { :some_viewers } else { :everyone }
}

fn Nesting.start(edit self, tag: html.Tag) {
  effect = Effect.of(tag)
  if @elements.is_empty() and not effect.hides and not effect.is_unseen { return }
  if effect.hides { @hiding_count += 1 }
  if effect.is_unseen and @outermost_unseen is none { @outermost_unseen = @elements.size }
  @open.get_or_insert(tag.name, []).push(@elements.size)
  @elements.push(if effect.hides { :hiding } else { :plain })
}

fn Nesting.end(edit self, name: Str) {
  edit indexes = @open.get(name) else return
  at = indexes.pop() else return
  if @outermost_unseen == at { @outermost_unseen = none }

  // A browser may ignore an end tag that comes while an inner element is open. So an element that
  // ends that way may be hiding all that follows.
  if @elements[at] == :hiding and at == @elements.size - 1 { @hiding_count -= 1 }
  @elements[at] = :ended
  while @elements.last() == :ended { _ = @elements.pop() }
}
