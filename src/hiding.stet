// Finds the words in a description that a viewer may hide from staff, who then can't have approved
// them.
import html
import html/appearance

// Returns the index of each such text among the tokens.
pub fn hidden_texts(tokens: [html.Token]) -> Set<Size> {
  var hidden = Set<Size>(), nesting = Nesting {}
  for at, token in tokens {
    match token {
      :start(tag) => if not html.is_void(tag.name) { nesting.start(tag) }
      :end(name) => nesting.end(name)
      :text(_) => if nesting.is_hiding() { hidden.add(at) }
      :comment(_) => {}
    }
  }

  hidden
}

type State = plain | hiding | ended

// `elements` goes from the outermost hidden element to the innermost that's still open, and `open`
// has the indexes of those with each name that have had no end tag.
type Nesting {
  elements: List<State> = [],
  open: Map<Text, List<Size>> = Map(),
  is_tangled: Bool = false,
}

fn Nesting.is_hiding(self) -> Bool { @is_tangled or not @elements.is_empty() }

fn Nesting.start(edit self, tag: html.Tag) {
  state = if hides(tag) { State.hiding } else { State.plain }
  if state == :plain and @elements.is_empty() { return }
  @open.get_or_insert(tag.name, []).push(@elements.size)
  @elements.push(state)
}

fn Nesting.end(edit self, name: Str) {
  edit indexes = @open.get(name) else return
  at = indexes.pop() else return

  // A browser may ignore an end tag that comes too early, so there's no telling what it shows next.
  if @elements[at] == :hiding and at < @elements.size - 1 { @is_tangled = true }
  @elements[at] = :ended
  while @elements.last() == :ended { _ = @elements.pop() }
}

fn hides(tag: html.Tag) -> Bool {
  if tag.get("hidden") is not none { return true }
  declarations = tag.get("style") else return false

  // `read_style` only knows the other value that makes words invisible.
  style = appearance.read_style(declarations.lower_ascii().replace("collapse", "hidden"), none)
  style.is_displayed == false or style.is_invisible
}
